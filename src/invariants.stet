// The tests behind the invariants that rules.stet lists. Each looks only at what a change touched.
part of state

fn slots_are_apart(before: State, after: State) -> Bool {
  after.slots.all_changes(before.slots, (id, _, _) => after.is_slot_apart(id))
}

fn speakers_are_booked_once(before: State, after: State) -> Bool {
  all_moved(before, after, (id, placed) => not after.has_placed((other_id, other) => {
    other_id != id and other.slot_id == placed.slot_id and other.speaker_id == placed.speaker_id
  }))
}

fn rooms_are_booked_once(before: State, after: State) -> Bool {
  all_moved(before, after, (id, placed) => not after.has_placed((other_id, other) => {
    other_id != id and other.slot_id == placed.slot_id and other.room_id == placed.room_id
  }))
}

// This could be broken by placing a talk, by ruling out a slot or a time, or by retiming a slot.
fn speakers_can_come(before: State, after: State) -> Bool {
  placed_in_free_time =
    all_moved(before, after, (_, placed) => not after.is_away(placed.speaker_id, placed.slot_id))

  none_left_behind = after.speakers.all_changes(before.speakers, (id, _, _) => {
    not after.has_placed(
      (_, placed) => placed.speaker_id == id and is_newly_away(before, after, placed)
    )
  })

  shifted_to_free_time = after.slots.all_changes(before.slots, (id, old_span, new_span) => {
    old_span is none
      or new_span is none
      or not after.has_placed(
        (_, placed) => placed.slot_id == id and is_newly_away(before, after, placed)
      )
  })

  placed_in_free_time and none_left_behind and shifted_to_free_time
}

// Plain `is_away` couldn't be proved here. A proof starts from any rows at all, where a talk may
// already be in a slot that's ruled out. None really is, since a start tests every placement.
fn is_newly_away(before: State, after: State, placed: Placement) -> Bool {
  after.is_away(placed.speaker_id, placed.slot_id)
    and not before.is_away(placed.speaker_id, placed.slot_id)
}

fn placements_are_real(before: State, after: State) -> Bool {
  all_moved(before, after, (id, placed) => {
    after.talks.get(id)?.speaker_id == placed.speaker_id
      and after.rooms.has(placed.room_id)
      and after.slots.has(placed.slot_id)
  })
}

// Otherwise a talk could be neither in the timetable nor listed as unplaced.
fn none_are_stranded(before: State, after: State) -> Bool {
  by_talks = after.talks.all_changes(before.talks, (id, old_talk, new_talk) => {
    old_talk is none or old_talk?.speaker_id == new_talk?.speaker_id or not after.placements.has(id)
  })

  by_rooms = after.rooms.all_changes(before.rooms, (id, _, _) => {
    after.rooms.has(id) or not after.has_placed((_, placed) => placed.room_id == id)
  })

  by_slots = after.slots.all_changes(before.slots, (id, _, _) => {
    after.slots.has(id) or not after.has_placed((_, placed) => placed.slot_id == id)
  })

  by_talks and by_rooms and by_slots
}

// Compares every two placements, so it's only for when they're all new, as they are at a start.
fn State.has_no_double_booking(self) -> Bool {
  claim result == @books_nothing_twice()

  placed = @placements.all().to_map()
  placed.all((id, one) => placed.all((other_id, other) => {
    id == other_id
      or one.slot_id != other.slot_id
      or (one.speaker_id != other.speaker_id and one.room_id != other.room_id)
  }))
}

// No speaker and no room has two talks in one slot.
pub spec fn State.books_nothing_twice(self) -> Bool {
  every id: Text {
    every other_id: Text {
      if @placements.row(id) is some(one) and @placements.row(other_id) is some(other) {
        id == other_id
          or one.slot_id != other.slot_id
          or (one.speaker_id != other.speaker_id and one.room_id != other.room_id)
      }
    }
  }
}

// Each placement's talk, room and slot are real, and its speaker hasn't ruled that slot out.
pub spec fn State.has_real_places(self) -> Bool {
  every id: Text {
    if @placements.row(id) is some(placed) {
      @talks.row(id)?.speaker_id == placed.speaker_id
        and @slots.has(placed.slot_id)
        and @rooms.has(placed.room_id)
        and not @is_away(placed.speaker_id, placed.slot_id)
    }
  }
}

// This could be broken by saving a talk, or by removing a speaker.
fn speakers_are_recorded(before: State, after: State) -> Bool {
  after.talks.all_new_values(before.talks, talk => talk.speaker_id, id => after.speakers.has(id))
    and after.speakers.all_changes(before.speakers, (id, _, _) => after.speakers.has(id))
}

pub spec fn State.records_every_speaker(self) -> Bool {
  every id: Text {
    if @talks.row(id) is some(talk) { @speakers.has(talk.speaker_id) }
  }
}

pub proof fn new_state_is_valid() {
  spec db = State {}
  claim db.books_nothing_twice() and db.has_real_places() and db.records_every_speaker()
}

// Tests each placement that's new, or has changed in more than its pin.
fn all_moved(before: State, after: State, rule: fn(Text, Placement) -> Bool) -> Bool {
  after.placements.all_changes(before.placements, (id, old_place, new_place) => {
    placed = new_place else return true
    old_place == (Placement { ..placed, is_pinned: not placed.is_pinned }) or rule(id, placed)
  })
}

// Whether no other slot overlaps this one.
pub fn State.is_slot_apart(self, id: Str) -> Bool {
  claim result == has_own_time(@slots, id)

  span = @slots.get(id) else return true
  not @slots.all().to_map().any((other_id, other) => other_id != id and other.overlaps(span))
}

pub spec fn has_own_time(slots: store.Table<Text, Span>, id: Str) -> Bool {
  span = slots.row(id) else return true
  every other_id: Text {
    if other_id != id and slots.row(other_id) is some(other) { not other.overlaps(span) }
  }
}
