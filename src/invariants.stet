// The tests behind the invariants that rules.stet lists. Each looks only at what a change touched.
part of state

fn slots_are_apart(before: State, after: State) -> Bool {
  after.slots.all_changes(before.slots, (id, _, _) => after.is_slot_apart(id))
}

fn speakers_are_booked_once(before: State, after: State) -> Bool {
  after.placements.all_new_values(
    before.placements,
    placed => (placed.speaker_id, placed.slot_id),
    booking => after.placements.count_by(it => it.speaker_in_slot, booking) <= 1,
  )
}

fn rooms_are_booked_once(before: State, after: State) -> Bool {
  after.placements.all_new_values(
    before.placements,
    placed => (placed.room_id, placed.slot_id),
    booking => after.placements.count_by(it => it.room_in_slot, booking) <= 1,
  )
}

// This could be broken by placing a talk, by ruling out a time, or by retiming a slot.
fn speakers_can_come(before: State, after: State) -> Bool {
  placed_in_free_time = after.placements.all_new_values(
    before.placements,
    placed => (placed.speaker_id, placed.slot_id),
    ((speaker_id, slot_id)) => not after.is_away(speaker_id, slot_id),
  )

  none_left_behind = after.speakers.all_changes(before.speakers, (id, _, _) => {
    not after.has_placed(placed => placed.speaker_id == id and after.is_away(id, placed.slot_id))
  })

  none_retimed = after.slots.all_changes(before.slots, (_, old_span, new_span) => {
    old_span is none or new_span is none
  })

  placed_in_free_time and none_left_behind and none_retimed
}

fn placements_are_real(before: State, after: State) -> Bool {
  after.placements.all_changes(before.placements, (id, _, new_place) => {
    placed = new_place else return true
    after.talks.get(id)?.speaker_id == placed.speaker_id
      and after.rooms.has(placed.room_id)
      and after.slots.has(placed.slot_id)
  })
}

// Otherwise a talk could be neither in the timetable nor listed as unplaced.
fn none_are_stranded(before: State, after: State) -> Bool {
  by_talks = after.talks.all_changes(before.talks, (id, old_talk, new_talk) => {
    old_talk is none or old_talk?.speaker_id == new_talk?.speaker_id or not after.placements.has(id)
  })

  by_rooms = after.rooms.all_changes(before.rooms, (id, _, _) => {
    after.rooms.has(id) or not after.has_placed(placed => placed.room_id == id)
  })

  by_slots = after.slots.all_changes(before.slots, (id, _, _) => {
    after.slots.has(id) or not after.has_placed(placed => placed.slot_id == id)
  })

  by_talks and by_rooms and by_slots
}

fn State.has_placed(self, is_match: fn(Placement) -> Bool) -> Bool {
  claim result == any id: Text { @placements.row(id) is some(placed) and is_match(placed) }

  @placements.all().to_map().any((_, placed) => is_match(placed))
}

// Whether no other slot overlaps this one.
fn State.is_slot_apart(self, id: Str) -> Bool {
  claim result == @has_own_time(id)

  span = @slots.get(id) else return true
  not @slots.all().to_map().any((other_id, other) => other_id != id and other.overlaps(span))
}

pub spec fn State.has_own_time(self, id: Str) -> Bool {
  span = @slots.row(id) else return true
  every other_id: Text {
    if other_id != id and @slots.row(other_id) is some(other) { not other.overlaps(span) }
  }
}
