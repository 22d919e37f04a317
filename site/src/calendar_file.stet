// Writes events as an iCalendar file (RFC 5545), which any calendar can import.
import time
import ../../share/span { Minute, Span }

pub data Event { id: Text, title: Text, description: Text, location: Text, span: Span }

// The times have no zone, so a calendar shows them as they're printed, wherever the device is.
pub fn write(events: [Event], now: Moment) -> Text {
  var lines: List<Text> = ["BEGIN:VCALENDAR", "VERSION:2.0", "PRODID:-//Talks Without Clashes//EN"]
  for event in events {
    lines.append([
      "BEGIN:VEVENT",
      "UID:{event.id}",
      "DTSTAMP:{stamp(now)}Z",
      "DTSTART:{stamp(wall_time(event.span.day, event.span.starts))}",
      "DTEND:{stamp(wall_time(event.span.day, event.span.ends))}",
      "SUMMARY:{escape(event.title)}",
      "DESCRIPTION:{escape(event.description)}",
      "LOCATION:{escape(event.location)}",
      "END:VEVENT",
    ])
  }

  lines.push("END:VCALENDAR")
  lines.map(line => fold(line)).join("")
}

fn wall_time(day: time.Date, minute: Minute) -> Moment { day.start_of_day() + 1m * minute }

// As in 20270308T090000.
fn stamp(at: Moment) -> Text {
  time.format(at).replace("-", "").replace(":", "").first_bytes(15)
}

fn escape(text: Str) -> Text {
  marked = text.replace("\\", "\\\\").replace(";", "\\;").replace(",", "\\,")
  marked.replace("\r", "").replace("\n", "\\n")
}

// A line may have 75 bytes, and goes on in one that starts with a space.
fn fold(line: Str) -> Text {
  var folded = "", rest = line
  while rest.size > 74 {
    piece = rest.first_bytes(74)
    folded.add("{piece}\r\n ")
    rest = rest.strip_prefix(piece) else panic("it was cut from there")
  }

  "{folded}{rest}\r\n"
}

expect escape("a,b;c\\d\r\nEND:VEVENT") == `a\,b\;c\\d\nEND:VEVENT`
expect fold("ℚ".repeat(25)) == "{"ℚ".repeat(24)}\r\n ℚ\r\n"
