// Organizers adjust the timetable by hand.
import calls { Seen }
import server/backend { Staff }
import ./placing
import ./placing { Place }
import ./state { State }

// A talk goes to a place. The talk that's there, if any, gets its old one, or else is unplaced.
pub data Move { talk_id: Text, from: Place?, to: Place, displaced_id: Text? }

pub data Choice { move: Move, refusal: Text? }

// A talk, and where an organizer saw it.
pub data Sighting { talk_id: Text, place: Place? }

// Tries the talk in every place, so that the page offers just the moves that would be allowed.
export query choices(_: Staff, db: State, talk_id: Text) -> List<Choice> {
  try_every_place(db.without_wishes(), talk_id)
}

fn try_every_place(db: State, talk_id: Str) -> List<Choice> {
  var found = List<Choice>()
  if not db.talks.has(talk_id) { return found }
  for slot_id in db.slots.all().keys() {
    for room_id in db.rooms.all().keys() {
      move = move_to(db, talk_id, Place { slot_id, room_id })
      found.push(Choice { move, refusal: refusal_of(db, move) })
    }
  }

  found
}

fn move_to(db: State, talk_id: Str, to: Place) -> Move {
  displaced_id = placing.talk_at(db, to)
  Move { talk_id, from: placing.place_of(db, talk_id), to, displaced_id }
}

fn refusal_of(db: State, move: Move) -> Text? {
  var trial = copy db

  // allow(lost-edit): This is a dry run.
  make_move(edit trial, move) catch refusal { return refusal.message }
  none
}

export mutation move(_: Staff, edit db: State, seen: Seen<Move>) {
  wanted = move_to(db, seen.value.talk_id, seen.value.to)
  seen.check_unchanged(wanted)
  make_move(edit db, wanted)
}

// The talk is pinned, so that a rebuild doesn't undo the organizer's choice.
fn make_move(edit db: State, wanted: Move) {
  check_stage(db)
  if wanted.from == wanted.to { fail calls.invalid("The talk is already there.") }
  placing.unplace(edit db, wanted.talk_id)
  if wanted.displaced_id is some(other_id) { placing.unplace(edit db, other_id) }
  placing.place(edit db, wanted.talk_id, wanted.to, is_pinned: true)
  if wanted.displaced_id is some(other_id) and wanted.from is some(vacated) {
    placing.place(edit db, other_id, vacated, is_pinned: false) catch _ {
      fail calls.invalid("This talk's speaker can't take the other's slot.")
    }
  }
}

export mutation take_out(_: Staff, edit db: State, seen: Seen<Sighting>) {
  check_sighting(db, seen)
  placing.unplace(edit db, seen.value.talk_id)
}

export mutation set_pinned(_: Staff, edit db: State, seen: Seen<Sighting>, is_pinned: Bool) {
  check_sighting(db, seen)
  talk_id = seen.value.talk_id
  placement = db.placements.get(talk_id) else fail calls.invalid("That talk is unplaced.")
  if placement.is_pinned != is_pinned {
    db.placements.put(talk_id, state.Placement { ..placement, is_pinned })
  }
}

fn check_sighting(db: State, seen: Seen<Sighting>) {
  check_stage(db)
  talk_id = seen.value.talk_id
  seen.check_unchanged(Sighting { talk_id, place: placing.place_of(db, talk_id) })
}

pub fn check_stage(db: State) {
  if not db.stage.allows_moves() { fail calls.invalid("Close the wish lists first.") }
}
