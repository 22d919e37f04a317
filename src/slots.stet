// The time slots, which organizers add and remove. Every room is open in every slot.
import calls { Seen }
import time
import server/backend { Staff, Tx }
import server/store
import ../share/span { Minute, Span }
import ./placing
import ./state { State }

pub data Slot { key id: Text, span: Span }

pub type TalkMinutes = Int where 5 <= it <= 240, "Choose from 5 to 240 minutes."
pub type GapMinutes = Int where 0 <= it <= 240, "Choose from 0 to 240 minutes."
pub type SlotCount = Int where 1 <= it <= 20, "Choose from 1 to 20 slots."

// A run of equal slots, such as a morning's.
pub data Session {
  day: time.Date,
  starts: time.TimeOfDay,
  count: SlotCount,
  minutes: TalkMinutes,
  gap: GapMinutes,
}

// This is enough for a full week, and keeps a build quick.
const max_slots = 80

// In order of time.
pub fn all(db: State) -> List<Slot> {
  claim every i in 1..result.size {
    (earlier, later) = (result[i - 1].span, result[i].span)
    (earlier.day.day_number(), earlier.starts) <= (later.day.day_number(), later.starts)
  }

  // Each slot is listed once.
  claim result.all_distinct(slot => slot.id)
  claim every slot in result { db.slots.row(slot.id) == slot.span }
  claim every id: Text {
    if db.slots.has(id) {
      any slot in result { slot.id == id }
    }
  }

  listed = db.slots.all().to_list().map(((id, span)) => Slot { id, span })
  listed.sorted_by(slot => (slot.span.day.day_number(), slot.span.starts))
}

pub fn ids(db: State) -> List<Text> { all(db).map(slot => slot.id) }

export query list(_: Staff, db: State) -> List<Slot> { all(db) }

export mutation add(_: Staff, edit db: State, edit tx: Tx, session: Session) {
  // The venue's time zone isn't known, so a day has only passed once it's over everywhere.
  if session.day < time.date(tx.now - 12h) {
    fail calls.invalid("That day has already passed.", field: "day")
  }

  if db.slots.size() + session.count > max_slots {
    fail calls.invalid("A meeting can have {max_slots} slots.")
  }

  add_session(edit db.slots, edit tx, session)
}

// This is given only the table, so that privacy.stet's proof can see that it reads no other.
fn add_session(edit saved: store.Table<Text, Span>, edit tx: Tx, session: Session) {
  for number in 0..session.count {
    invariant every id: Text {
      was = (old saved).row(id)
      saved.row(id) == was or (was is none and state.has_own_time(saved, id))
    }

    span = nth_span(session, number) else fail calls.invalid("Those slots would run past midnight.")
    add_slot(edit saved, tx.new_id(), span)
  }
}

fn nth_span(session: Session, number: Int) -> Span? {
  first_start = Int(session.starts.hour) * 60 + session.starts.minute
  starts = try Minute.of(first_start + number * (session.minutes + session.gap))
  Span { day: session.day, starts, ends: try Minute.of(starts + session.minutes) }
}

fn add_slot(edit saved: store.Table<Text, Span>, id: Str, span: Span) {
  if saved.all().values().first_where(other => other.overlaps(span)) is some(other) {
    fail calls.invalid("{span.hours()} would overlap the slot at {other.hours()}.")
  }

  saved.insert(id, span)
}

// allow(mass-assignment): What was seen is only compared.
export mutation remove(_: Staff, edit db: State, seen: Seen<Slot>) {
  id = seen.value.id
  span = db.slots.get(id) else return
  seen.check_unchanged(Slot { id, span })
  placing.unplace_where(edit db, placement => placement.slot_id == id)
  db.slots.remove(id)
}
