// Puts talks in the timetable and takes them out. Every placement goes through `place`, whether the
// planner or an organizer chose it.
import calls
import server/store
import ./state { Placement, State }

pub data Place { slot_id: Text, room_id: Text }

pub fn place_of(db: State, talk_id: Str) -> Place? {
  // The claims about the timetable call this too, so only this one would notice a mistake in it.
  claim result?.slot_id == db.placements.row(talk_id)?.slot_id
  claim result?.room_id == db.placements.row(talk_id)?.room_id

  placement = try db.placements.get(talk_id)
  Place { slot_id: placement.slot_id, room_id: placement.room_id }
}

pub fn talk_at(db: State, at: Place) -> Text? {
  db.placements.all().keys().first_where(talk_id => place_of(db, talk_id) == at)
}

// The talk that a speaker gives in a slot.
pub fn talk_by(db: State, speaker_id: Str, slot_id: Str) -> Text? {
  placed = db.placements.all().to_list()
  placed.first_where(((_, at)) => at.speaker_id == speaker_id and at.slot_id == slot_id)?.0
}

// Places a talk that's unplaced, or says why it can't go there.
pub fn place(edit db: State, talk_id: Str, at: Place, is_pinned: Bool) {
  speaker_id =
    db.talks.get(talk_id)?.speaker_id else fail calls.not_found("That talk has been withdrawn.")
  Place { slot_id, room_id } = at
  if not db.slots.has(slot_id) or not db.rooms.has(room_id) {
    fail calls.not_found("That room or slot has been removed.")
  }

  if db.is_away(speaker_id, slot_id) { fail calls.invalid("The speaker has ruled out that slot.") }
  if db.has_placed((_, other) => other.slot_id == slot_id and other.speaker_id == speaker_id) {
    fail calls.invalid("The speaker has another talk in that slot.")
  }

  if db.has_placed((_, other) => other.slot_id == slot_id and other.room_id == room_id) {
    fail calls.invalid("There's already a talk there.")
  }

  db.placements.insert(talk_id, Placement { speaker_id, slot_id, room_id, is_pinned })
}

pub fn unplace(edit db: State, talk_id: Str) { db.placements.remove(talk_id) }

pub fn unplace_where(edit db: State, is_affected: fn(Placement) -> Bool) {
  claim every id: Text {
    if db.placements.row(id) is some(left) {
      (old db).placements.row(id) == left and not is_affected(left)
    }
  }

  claim every id: Text {
    if (old db).placements.row(id) is some(was) and not is_affected(was) {
      db.placements.row(id) == was
    }
  }

  affected =
    db.placements.all().keys().filter(id => db.placements.get(id) is some(at) and is_affected(at))
  remove_each(edit db.placements, affected)
}

// This is given only the table, so that privacy.stet's proof can see that it reads no other.
fn remove_each(edit placements: store.Table<Text, Placement>, talk_ids: [Text]) {
  claim every id: Text {
    placements.row(id) == if talk_ids.has(id) { none } else { (old placements).row(id) }
  }

  for talk_id in talk_ids { placements.remove(talk_id) }
}

// Takes out every talk that isn't pinned, and places these.
pub fn replace_unpinned(edit db: State, places: [(Text, Place)]) {
  claim if succeeds { only_adds_sound(old db, db) }
  claim if succeeds { keeps_pins(old db, db) and has_just(db, places) }

  unplace_where(edit db, placement => not placement.is_pinned)
  for (talk_id, at) in places { place(edit db, talk_id, at, is_pinned: false) }
}

// Gives these talks these places. A repair's search isn't trusted to leave alone the pinned talks,
// and the slots before `first_slot_id`.
pub fn move_unpinned(edit db: State, places: [(Text, Place)], first_slot_id: Str) {
  claim if succeeds {
    only_adds_sound(old db, db) and only_repairs(old db, db, first_slot_id)
  }

  for (talk_id, to) in places {
    was_fixed = db.placements.get(talk_id) is some(was)
      and (was.is_pinned or is_earlier(db, was.slot_id, first_slot_id))
    if was_fixed or is_earlier(db, to.slot_id, first_slot_id) {
      panic("a repair leaves pinned talks and earlier slots alone")
    }
  }

  remove_each(edit db.placements, places.map(((talk_id, _)) => talk_id))
  for done, (talk_id, to) in places {
    invariant only_adds_sound(old db, db)
    invariant every (id, at) in places[..done] {
      db.placements.row(id) is some(placed)
        and placed.slot_id == at.slot_id
        and placed.room_id == at.room_id
        and not placed.is_pinned
    }

    invariant every id: Text {
      db.placements.row(id) == (old db).placements.row(id)
        or any listed in places { listed.0 == id }
    }

    place(edit db, talk_id, to, is_pinned: false)
  }
}

// No talk is unplaced, the same ones are pinned where they were, and the slots before
// `first_slot_id` have the same talks in the same rooms.
pub spec fn only_repairs(before: State, after: State, first_slot_id: Str) -> Bool {
  keeps_pins(before, after) and every id: Text {
    (was, now) = (before.placements.row(id), after.placements.row(id))
    was == now
      or (now is some(to)
        and not is_earlier(before, to.slot_id, first_slot_id)
        and if was is some(from) { not is_earlier(before, from.slot_id, first_slot_id) })
  }
}

fn is_earlier(db: State, slot_id: Str, other_id: Str) -> Bool {
  // The claim and the check both call this, so only this claim would notice a mistake in it.
  claim if db.slots.row(slot_id) is some(one) and db.slots.row(other_id) is some(two) {
    result == (one.day < two.day or (one.day == two.day and one.starts < two.starts))
  }

  (some(slot), some(other)) = (db.slots.get(slot_id), db.slots.get(other_id)) else return false
  (slot.day, slot.starts) < (other.day, other.starts)
}

// The same talks are pinned, in the same places.
pub spec fn keeps_pins(before: State, after: State) -> Bool {
  every id: Text {
    if before.placements.row(id)?.is_pinned == true or after.placements.row(id)?.is_pinned == true {
      after.placements.row(id) == before.placements.row(id)
    }
  }
}

// The talks that are placed and aren't pinned are these, in these places.
pub spec fn has_just(db: State, places: [(Text, Place)]) -> Bool {
  has_all = every (id, at) in places {
    db.placements.row(id) is some(placed)
      and placed.slot_id == at.slot_id
      and placed.room_id == at.room_id
  }

  has_all and every id: Text {
    if db.placements.row(id)?.is_pinned == false {
      any listed in places { listed.0 == id }
    }
  }
}

// Every placement is either as it was, or passes all of `place`'s checks.
pub spec fn only_adds_sound(before: State, after: State) -> Bool {
  every id: Text {
    if after.placements.row(id) is some(placed) {
      before.placements.row(id) == placed or is_sound(after, id, placed)
    }
  }
}

spec fn is_sound(db: State, talk_id: Str, placed: Placement) -> Bool {
  db.talks.row(talk_id)?.speaker_id == placed.speaker_id
    and db.slots.has(placed.slot_id)
    and db.rooms.has(placed.room_id)
    and not db.is_away(placed.speaker_id, placed.slot_id)
    and every other_id: Text {
      if other_id != talk_id
          and db.placements.row(other_id) is some(other)
          and other.slot_id == placed.slot_id {
        other.speaker_id != placed.speaker_id and other.room_id != placed.room_id
      }
    }
}
