// Sends the mail about the timetable. A mutation puts a row in the outbox, along with the change
// that it tells of. That then becomes a job for each reader, so neither is lost in a restart.
//
// A mutation doesn't add the jobs itself, since private_changes.stet couldn't then prove that
// nobody's points decide what's mailed.
import error
import json { Json }
import smtp
import server/backend { Tx }
import server/jobs
import server/mail
import ./access
import ./account_mail
import ./mail_settings { Mailer }
import ./mail_texts
import ./state { Mailing, Outbox, State, Topic, database }

pub fn send_later(edit outbox: Outbox, edit tx: Tx, topic: Topic) {
  outbox.insert(tx.new_id(), Mailing { at: tx.now, topic })
}

data Letter { member_id: Text, topic: Topic }

Letter is Json { is_saved = true }

data Letters {}

Letters is jobs.Queue {
  name = "letters"
  Value = Letter
}

// Runs until the server stops.
pub fn empty_outbox() {
  jobs.when_due(database, db => db.outbox.times(it => it.due), address)
}

fn address(edit db: State, edit tx: Tx, id: Str) {
  topic = db.outbox.get(id)?.topic else panic("a row that's due is there")
  db.outbox.remove(id)

  // Owners take turns, so an alert doesn't wait behind an announcement.
  owner = if topic is :alert(_) { "alerts" } else { "announcements" }
  for member in tx.members.list().items.filter(it => access.is_mailed(it, topic)) {
    Letters {}.add(edit tx, owner, Letter { member_id: member.id, topic })
  }
}

// Runs until the server stops. However long the relay is down or the settings are wrong, the mail
// goes afterward.
pub fn send_letters() {
  (mailer, site_url) = account_mail.read_settings() catch _ { return }
  Letters {}.run_calls(
    database,
    :one_peer,
    job => send(mailer, site_url, job),
    options: jobs.Options { give_up: :not_ever },
  )
}

// Each mail has just one reader, so it shows nobody else's address.
fn send(mailer: Mailer, site_url: Href, job: jobs.Job<Letter>) {
  Letter { member_id, topic } = job.value
  member = database.members().get(member_id) else return

  // They may have been disabled since, or demoted, and an alert can show a ruled-out time.
  if not access.is_mailed(member, topic) { return }
  reader = smtp.Address.parse_international(member.name)
    else fail jobs.give_up(error.other("a member's address can't be mailed"))
  (subject, text): (Text, Text) = match topic {
    :alert(news) => ("A talk has left the timetable", mail_texts.alert(news, site_url))
    :announcement(key) => {
      told = database.state().announcements.get(key) else panic("announcements aren't erased")
      number = state.announcement_number(key)
      (
        "Announcement {number}: changes to the timetable",
        mail_texts.announcement(member_id, number, told.changes, site_url),
      )
    }
  }

  message = smtp.Mail {
    sender: smtp.Mailbox { name: "", address: mailer.sender },
    to: [smtp.Mailbox { name: "", address: reader }],
    subject,
    text,
  }

  jobs.require_sent(mail.try_send_smtp(mailer.relay, job.idempotency_key, message))
}
