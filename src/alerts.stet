// Tells the organizers when a speaker takes their talk out of the published timetable.
import server/backend { Tx }
import ./mail_texts
import ./mailing
import ./state { State, Topic }

pub table Cause | news: Str {
  ruled_out     | "is unplaced, since its speaker has ruled out its slot"
  withdrawn     | "has been withdrawn by its speaker"
}

// Call this while the talk still has its place. There's no alert if it has none, or only in a
// draft.
pub fn raise(edit db: State, edit tx: Tx, talk_id: Str, cause: Cause) {
  if db.stage is not :published { return }
  (some(talk), some(place)) = (db.talks.get(talk_id), db.whereabouts(talk_id)) else return
  topic = Topic.alert(mail_texts.departure(talk.title, cause.news, place))
  mailing.send_later(edit db.outbox, edit tx, topic)
}
