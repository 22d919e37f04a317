// Puts talks in the timetable and takes them out. Every placement goes through `place`, whether the
// planner or an organizer chose it.
import calls
import ./state { Placement, State }

pub data Place { slot_id: Text, room_id: Text }

pub fn place_of(db: State, talk_id: Str) -> Place? {
  placement = try db.placements.get(talk_id)
  Place { slot_id: placement.slot_id, room_id: placement.room_id }
}

pub fn talk_at(db: State, slot_id: Str, room_id: Str) -> Text? {
  db.placements.all_with_key(it => it.room_in_slot, (room_id, slot_id)).keys().first()
}

// Places a talk that's unplaced, or says why it can't go there.
pub fn place(edit db: State, talk_id: Str, at: Place, is_pinned: Bool) {
  speaker_id =
    db.talks.get(talk_id)?.speaker_id else fail calls.not_found("That talk has been withdrawn.")
  Place { slot_id, room_id } = at
  if not db.slots.has(slot_id) or not db.rooms.has(room_id) {
    fail calls.not_found("That room or slot has been removed.")
  }

  if db.is_away(speaker_id, slot_id) { fail calls.invalid("The speaker has ruled out that slot.") }
  if db.placements.count_by(it => it.speaker_in_slot, (speaker_id, slot_id)) > 0 {
    fail calls.invalid("The speaker has another talk in that slot.")
  }

  if db.placements.count_by(it => it.room_in_slot, (room_id, slot_id)) > 0 {
    fail calls.invalid("There's already a talk there.")
  }

  db.placements.insert(talk_id, Placement { speaker_id, slot_id, room_id, is_pinned })
  db.report = none
}

pub fn unplace(edit db: State, talk_id: Str) {
  if db.placements.has(talk_id) { db.report = none }
  db.placements.remove(talk_id)
}

pub fn unplace_where(edit db: State, is_affected: fn(Placement) -> Bool) {
  claim every id: Text {
    if db.placements.row(id) is some(left) { not is_affected(left) }
  }

  placed = db.placements.all().to_map()
  for talk_id, placement in placed {
    invariant every id: Text {
      if db.placements.row(id) is some(left) {
        (old db).placements.row(id) == left and (_rest.has(id) or not is_affected(left))
      }
    }

    if is_affected(placement) { unplace(edit db, talk_id) }
  }
}
