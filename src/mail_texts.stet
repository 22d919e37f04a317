// What the mail about the timetable says.
import zone
import ../share/whereabouts { Whereabouts, in_words }
import ./state { Change }

// `news` says what has become of the talk.
pub fn departure(title: Str, news: Str, old_place: Whereabouts) -> Text {
  "“{one_line(title)}” {news}.\n\nIts place was {whereabouts_name(old_place)}."
}

pub fn alert(departed: Str, site_url: Href) -> Text {
  link: Href = "{site_url}/organize/timetable"
  "{departed}\n\nThe timetable is at {link}\n"
}

// Mail can arrive out of order, so it says how to tell which is newer.
pub fn announcement(reader_id: Str, number: Int, changes: [Change], site_url: Href) -> Text {
  own_first = changes.sorted_by(change => change.speaker_id != reader_id).map(paragraph)
  link: Href = "{site_url}/changes"
  "The timetable has changed. This is announcement {number}.\n"
    + "Where two announcements disagree, the higher number holds.\n\n"
    + "{own_first.join("")}Every announcement is at {link}\n"
}

fn paragraph(change: Change) -> Text {
  from = in_words(change.from, whereabouts_name)
  to = change.to.in_words(whereabouts_name)
  "“{one_line(change.title)}” by {one_line(change.speaker)}\n  From: {from}\n  To: {to}\n\n"
}

// As in "Monday, Mar 8, 09:00–09:30, Noether Hall".
fn whereabouts_name(place: Whereabouts) -> Text {
  day = zone.format("%A, %b %-d", place.span.day.start_of_day())
  "{day}, {place.span.hours()}, {one_line(place.room)}"
}

// A title or a name could otherwise add lines that look like another change.
fn one_line(written: Str) -> Text {
  var line = ""
  for c in written.chars {
    is_break = Int(c) is 0..=0x1f | 0x7f..=0x9f | 0x2028 | 0x2029
    line.push_char(if is_break { ' ' } else { c })
  }

  line
}

expect one_line("Erdős\r\n  To: withdrawn\u{0}\u{2028}") == "Erdős    To: withdrawn  "
