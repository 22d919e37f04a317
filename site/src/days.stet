// How the screens group slots into days, and name them.
import locale
import time
import ../../share/span { Span }
import ../../share/whereabouts { Whereabouts }
import ../../src/placing { Place }
import ../../src/slots { Slot }
import ../../src/timetable { Timetable }

pub data Day { key date: time.Date, slots: List<Slot> }

// The server sends slots in order of time.
pub fn by_day(all_slots: [Slot]) -> List<Day> {
  var days = Map<time.Date, List<Slot>>()
  for slot in all_slots { days.get_or_insert(slot.span.day, []).push(slot) }
  days.map((date, slots) => Day { date, slots })
}

// As in "Monday, Mar 8".
pub fn day_name(date: time.Date) -> Text {
  "{locale.weekday_name(date.weekday())}, {locale.date(date, :month_and_day)}"
}

// As in "Monday, Mar 8, 09:00–09:30".
pub fn slot_name(span: Span) -> Text { "{day_name(span.day)}, {span.hours()}" }

// As in "Monday, Mar 8, 09:00–09:30, Noether Hall".
pub fn whereabouts_name(place: Whereabouts) -> Text { "{slot_name(place.span)}, {place.room}" }

// The same for a Place, which has only ids, or else "Unplaced".
pub fn place_name(shown: Timetable, place: Place?) -> Text {
  slot = shown.all_slots.first_where(it => it.id == place?.slot_id) else return "Unplaced"
  room = shown.all_rooms.first_where(it => it.id == place?.room_id) else return "Unplaced"
  whereabouts_name(Whereabouts { span: slot.span, room: room.name })
}
