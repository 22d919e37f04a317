// Mails the organizers when a speaker takes their talk out of the published timetable.
import json { Json }
import server/backend { Tx }
import server/jobs
import ./access
import ./account_mail
import ./mail_settings { Mailer }
import ./mailing { one_line, place_name }
import ./state { State, database }

// The text is saved, since the talk or its place may be gone by the time that it's sent.
data Alert { organizer_id: Text, text: Text }

Alert is Json { is_saved = true }

data Alerts {}

Alerts is jobs.Queue {
  name = "alerts"
  Value = Alert
}

pub table Cause | words: Str {
  ruled_out     | "is unplaced, since its speaker has ruled out its slot"
  withdrawn     | "has been withdrawn by its speaker"
}

// Call this while the talk still has its place. There's no alert if it has none, or only in a
// draft.
pub fn queue(db: State, edit tx: Tx, talk_id: Str, cause: Cause) {
  if db.stage is not :published { return }
  (some(talk), some(place)) = (db.talks.get(talk_id), db.whereabouts(talk_id)) else return
  send_later(
    edit tx,
    "“{one_line(talk.title)}” {cause.words}.\n\nIts place was {place_name(place)}.",
  )
}

fn send_later(edit tx: Tx, text: Str) {
  for member in tx.members.list().items.filter(access.gets_alerts) {
    Alerts {}.add(edit tx, "organizers", Alert { organizer_id: member.id, text })
  }
}

// Runs until the server stops. If the settings are wrong, alerts wait for a start with good ones.
pub fn send_all() {
  (mailer, site_url) = account_mail.read_settings() catch _ { return }
  Alerts {}.run_calls(
    database,
    :one_peer,
    job => send(mailer, site_url, job),
    options: mailing.until_sent,
  )
}

fn send(mailer: Mailer, site_url: Href, job: jobs.Job<Alert>) {
  member = database.members().get(job.value.organizer_id) else return

  // Someone who has since been demoted mustn't learn of a ruled-out time.
  if not access.gets_alerts(member) { return }
  link: Href = "{site_url}/organize/timetable"
  text: Text = "{job.value.text}\n\nThe timetable is at {link}\n"
  mailing.send(mailer, member, job.idempotency_key, "A talk has left the timetable", text)
}
