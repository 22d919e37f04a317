// Speakers rule out the slots that they can't make, and free their time again.
import calls { Seen }
import time
import server/backend { Tx, User }
import ../share/span { Span }
import ./access
import ./alerts
import ./away
import ./placing
import ./slots
import ./slots { Slot }
import ./state { State }

// `ruled_out` has slots' ids. `stretches` has the ruled-out time that no slot covers.
pub data Availability { all_slots: List<Slot>, ruled_out: List<Text>, stretches: List<Span> }

export query mine(user: User, db: State) -> Availability {
  claim if succeeds { lists_stretches(db, user.id, result.stretches) }

  // None of their ruled-out time is hidden from them.
  claim if succeeds {
    every day: time.Date {
      every minute: Int {
        if is_away_by_clock_at(db, user.id, day, minute) {
          away.covers(result.stretches, day, minute) or any slot in result.all_slots {
            away.has(slot.span, day, minute) and result.ruled_out.has(slot.id)
          }
        }
      }
    }
  }

  Availability {
    all_slots: slots.all(db),
    ruled_out: away_slot_ids(db, user.id),
    stretches: stretches_of(db, user.id),
  }
}

fn stretches_of(db: State, speaker_id: Str) -> List<Span> {
  claim lists_stretches(db, speaker_id, result)

  speaker = db.speakers.get(speaker_id) else return []
  away.outside(speaker.away, db.slots.all().values())
}

// They have just the minutes that are ruled out and in no slot.
spec fn lists_stretches(db: State, speaker_id: Str, stretches: [Span]) -> Bool {
  away.are_apart(stretches) and every day: time.Date {
    every minute: Int {
      is_in_slot = any id: Text {
        db.slots.row(id) is some(span) and away.has(span, day, minute)
      }

      away.covers(stretches, day, minute)
        == (is_away_by_clock_at(db, speaker_id, day, minute) and not is_in_slot)
    }
  }
}

spec fn is_away_by_clock_at(db: State, speaker_id: Str, day: time.Date, minute: Int) -> Bool {
  db.speakers.row(speaker_id) is some(speaker) and away.covers(speaker.away, day, minute)
}

// The slots that `State.is_away` is true of.
pub fn away_slot_ids(db: State, speaker_id: Str) -> List<Text> {
  claim every slot_id: Text {
    if db.is_away(speaker_id, slot_id) { result.has(slot_id) }
  }

  db.slots.all().keys().filter(slot_id => db.is_away(speaker_id, slot_id))
}

// A speaker answers for the times that they saw, which a shift may since have changed.
// allow(mass-assignment): What was seen is only compared.
export mutation set_away(
  user: User,
  edit db: State,
  edit tx: Tx,
  slot_id: Text,
  seen: Seen<Span>,
  is_away: Bool,
) {
  claim succeeds == ((old db).speakers.has(user.id) and (old db).slots.row(slot_id) == seen.value)
  claim identical(db.slots, (old db).slots)

  // Their answer is for the slot itself, and so it holds wherever that's shifted.
  claim if succeeds {
    every id: Text {
      is_away_by_answer(db, user.id, id)
        == if id == slot_id { is_away } else { is_away_by_answer(old db, user.id, id) }
    }
  }

  // It's also for the slot's present times, and for no others.
  claim if succeeds {
    every day: time.Date {
      every minute: Int {
        is_away_by_clock_at(db, user.id, day, minute)
          == if away.has(seen.value, day, minute) {
            is_away
          } else {
            is_away_by_clock_at(old db, user.id, day, minute)
          }
      }
    }
  }

  // A talk only loses its place if it's theirs, and they can't make its slot.
  claim every id: Text {
    if (old db).placements.row(id) is some(was) and db.placements.row(id) != was {
      was.speaker_id == user.id and db.is_away(user.id, was.slot_id)
    }
  }

  var speaker = access.own_speaker_row(db, user)
  span = db.slots.get(slot_id) else fail calls.not_found("That slot has been removed.")
  seen.check_unchanged(span)
  speaker.away = away.without(speaker.away, span)
  speaker.slot_ids.retain(id => id != slot_id)
  if is_away {
    speaker.away.push(span)
    speaker.slot_ids.push(slot_id)
  }

  db.speakers.put(user.id, speaker)

  if is_away and placing.talk_by(db, user.id, slot_id) is some(talk_id) {
    alerts.raise(edit db, edit tx, talk_id, :ruled_out)
  }

  // Their word outweighs the timetable, even one that's been published.
  missed = away_slot_ids(db, user.id)
  placing.unplace_where(
    edit db,
    placed => placed.speaker_id == user.id and missed.has(placed.slot_id),
  )
}

spec fn is_away_by_answer(db: State, speaker_id: Str, slot_id: Str) -> Bool {
  db.speakers.row(speaker_id) is some(speaker) and speaker.slot_ids.has(slot_id)
}

// allow(mass-assignment): What was seen only says which stretch, and is then compared.
export mutation free_stretch(user: User, edit db: State, seen: Seen<Span>) {
  claim succeeds == stretches_of(old db, user.id).has(seen.value)
  claim if succeeds {
    every day: time.Date {
      every minute: Int {
        is_away_by_clock_at(db, user.id, day, minute)
          == (is_away_by_clock_at(old db, user.id, day, minute)
            and not away.has(seen.value, day, minute))
      }
    }
  }

  // Nothing else changes, not even which slots are ruled out.
  claim identical(db, State { ..old db, speakers: db.speakers })
  claim db.speakers.row(user.id)?.slot_ids == (old db).speakers.row(user.id)?.slot_ids
  claim every id: Text { db.is_away(user.id, id) == (old db).is_away(user.id, id) }

  stretch = stretches_of(db, user.id).first_where(it => it.overlaps(seen.value))
    else fail calls.not_found("That time is no longer listed.")
  seen.check_unchanged(stretch)

  // If it overlapped a slot, the later of their first minutes would be in both.
  prove every id: Text {
    if db.slots.row(id) is some(span) { not span.overlaps(stretch) }
  } by {
    if db.slots.row(id) is some(span) and span.overlaps(stretch) {
      prove away.covers(stretches_of(db, user.id), span.day, max(span.starts, stretch.starts))
    }
  }

  var speaker = access.own_speaker_row(db, user)
  speaker.away = away.without(speaker.away, stretch)
  db.speakers.put(user.id, speaker)
}
