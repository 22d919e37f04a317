// How the screens group slots into days, and name them.
import locale
import time
import ../../share/span { Span }
import ../../src/slots { Slot }

pub data Day { key date: time.Date, slots: List<Slot> }

// The server sends slots in order of time.
pub fn by_day(all_slots: [Slot]) -> List<Day> {
  var days = Map<time.Date, List<Slot>>()
  for slot in all_slots { days.get_or_insert(slot.span.day, []).push(slot) }
  days.map((date, slots) => Day { date, slots })
}

// As in "Monday, Mar 8".
pub fn day_name(date: time.Date) -> Text {
  "{locale.weekday_name(date.weekday())}, {locale.date(date, :month_and_day)}"
}

// As in "Monday, Mar 8, 09:00–09:30".
pub fn slot_name(span: Span) -> Text { "{day_name(span.day)}, {span.hours()}" }
