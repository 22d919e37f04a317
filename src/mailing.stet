// What the mail about the timetable has in common. Each mail is a job, which is saved along with
// the change that it tells of, so it outlasts a restart.
import error
import smtp
import zone
import server/jobs
import server/mail
import server/members { Member }
import ../share/whereabouts { Whereabouts }
import ./mail_settings { Mailer }

// However long the relay is down, the mail goes afterward.
pub const until_sent = jobs.Options { give_up: :not_ever }

// Each mail has just one reader, so it shows nobody else's address.
pub fn send(mailer: Mailer, reader: Member, key: Str, subject: Str, text: Str) {
  address = smtp.Address.parse_international(reader.name)
    else fail jobs.give_up(error.other("a member's address can't be mailed"))
  message = smtp.Mail {
    sender: smtp.Mailbox { name: "", address: mailer.sender },
    to: [smtp.Mailbox { name: "", address }],
    subject,
    text,
  }

  jobs.require_sent(mail.try_send_smtp(mailer.relay, key, message))
}

// As in "Monday, Mar 8, 09:00–09:30, Noether Hall".
pub fn place_name(place: Whereabouts) -> Text {
  day = zone.format("%A, %b %-d", place.span.day.start_of_day())
  "{day}, {place.span.hours()}, {one_line(place.room)}"
}

// A title or a name could otherwise add lines that look like another change.
pub fn one_line(written: Str) -> Text {
  var line = ""
  for c in written.chars {
    is_break = Int(c) is 0..=0x1f | 0x7f..=0x9f | 0x2028 | 0x2029
    line.push_char(if is_break { ' ' } else { c })
  }

  line
}
