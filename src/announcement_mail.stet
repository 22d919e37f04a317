// Mails each announcement to every member.
import json { Json }
import server/backend { Tx }
import server/jobs
import ./access
import ./account_mail
import ./mail_settings { Mailer }
import ./mailing { one_line, place_name }
import ./state { Change, database }

data Letter { member_id: Text, announcement: Int }

Letter is Json { is_saved = true }

data Letters {}

Letters is jobs.Queue {
  name = "announcements"
  Value = Letter
}

pub fn queue(edit tx: Tx, announcement: Int) {
  for member in tx.members.list().items.filter(access.gets_announcements) {
    Letters {}.add(edit tx, "members", Letter { member_id: member.id, announcement })
  }
}

// Runs until the server stops. If the settings are wrong, the mail waits for a start with good
// ones.
pub fn send_all() {
  (mailer, site_url) = account_mail.read_settings() catch _ { return }
  Letters {}.run_calls(
    database,
    :one_peer,
    job => send(mailer, site_url, job),
    options: mailing.until_sent,
  )
}

fn send(mailer: Mailer, site_url: Href, job: jobs.Job<Letter>) {
  member = database.members().get(job.value.member_id) else return
  if not access.gets_announcements(member) { return }
  announcement = database.state().announcements.get(job.value.announcement)
    else panic("announcements are never erased")
  text = text_for(member.id, announcement.changes, site_url)
  mailing.send(mailer, member, job.idempotency_key, "Changes to the timetable", text)
}

fn text_for(reader_id: Str, changes: [Change], site_url: Href) -> Text {
  own_first = changes.sorted_by(change => change.speaker_id != reader_id)
  link: Href = "{site_url}/changes"
  "The timetable has changed.\n\n{own_first.map(paragraph).join("")}Every announcement is at {link}\n"
}

fn paragraph(change: Change) -> Text {
  from = change.from.map(place_name) else "no place"
  to: Text = match change.to {
    :placed(place) => place_name(place)
    :unplaced => "no place"
    :withdrawn => "withdrawn"
  }

  "“{one_line(change.title)}” by {one_line(change.speaker)}\n  From: {from}\n  To: {to}\n\n"
}
