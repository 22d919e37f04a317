// Speakers rule out the slots that they can't make.
import calls
import server/backend { User }
import ./access
import ./away
import ./slots
import ./slots { Slot }
import ./state { State }

pub data Availability { all_slots: List<Slot>, ruled_out: List<Text> }  // by slot id

export query mine(user: User, db: State) -> Availability {
  Availability { all_slots: slots.all(db), ruled_out: ruled_out(db, user.id) }
}

// The ids of the slots that someone has ruled out.
pub fn ruled_out(db: State, speaker_id: Str) -> List<Text> {
  db.slots.all().keys().filter(slot_id => db.is_away(speaker_id, slot_id))
}

export mutation set_away(user: User, edit db: State, slot_id: Text, is_away: Bool) {
  var speaker = access.own_speaker_row(db, user)
  span = db.slots.get(slot_id) else fail calls.not_found("That slot has been removed.")
  speaker.away = away.without(speaker.away, span)
  if is_away { speaker.away.push(span) }
  db.speakers.put(user.id, speaker)
}
