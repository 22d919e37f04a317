// Organizers shift the rest of a day. Only the slots' times change, so talks go with their slots.
import calls { Seen }
import server/backend { Staff }
import server/store
import ../share/span { Minute, Span }
import ./slots
import ./slots { Slot }
import ./state { State }

pub type ShiftMinutes = Int where 1 <= it <= 240, "Choose from 1 to 240 minutes."
pub type Direction = later | earlier

// It's for this slot, and all the later ones of its day.
pub data Request { slot_id: Text, minutes: ShiftMinutes, direction: Direction }

// What an organizer is shown. The moves are in order of time.
pub data Shift { request: Request, moves: List<SlotMove> }
pub data SlotMove { key slot_id: Text, from: Span, to: Span }

export query preview(_: Staff, db: State, request: Request) -> Shift {
  claim succeeds == is_allowed(db, request)
  claim if succeeds {
    result.request == request and lists_moves(db, request, result.moves)
  }

  plan(db, request)
}

// allow(mass-assignment): What was seen only says what to plan, and is then compared.
export mutation accept(_: Staff, edit db: State, seen: Seen<Shift>) {
  // It saves all that the organizer saw or none of it, and nothing else changes.
  claim if fails { identical(db, old db) }
  claim identical(db, State { ..old db, slots: db.slots })
  claim if succeeds {
    is_allowed(old db, seen.value.request)
      and lists_moves(old db, seen.value.request, seen.value.moves)
      and has_made(old db.slots, db.slots, seen.value.moves)
  }

  claim spares_the_rest(old db, db, seen.value.request.slot_id) and keeps_order(old db, db)

  planned = plan(db, seen.value.request)
  seen.check_unchanged(planned)
  if not planned.moves.all(it => db.is_slot_apart(it.slot_id)) { panic("no two slots overlap") }
  retime(edit db.slots, planned.moves)
}

fn plan(db: State, request: Request) -> Shift {
  claim succeeds == is_allowed(db, request)
  claim if succeeds {
    result.request == request and lists_moves(db, request, result.moves)
  }

  first = db.slots.get(request.slot_id) else fail calls.not_found("That slot has been removed.")
  offset: Int = if request.direction is :later { request.minutes } else { -request.minutes }
  that_day = slots.all(db).filter(slot => slot.span.day == first.day)
  prove that_day.all_distinct(slot => slot.id)
  moving = that_day.filter(slot => slot.span.starts >= first.starts)
  prove moving.all_distinct(slot => slot.id)
  prove every slot in moving {
    db.slots.row(slot.id) == slot.span
      and new_start(db, request, slot.id) == slot.span.starts + offset
  }

  prove every id: Text {
    if new_start(db, request, id) is not none {
      any slot in moving { slot.id == id }
    }
  }

  moves = moved_by(moving, offset)
  prove lists_moves(db, request, moves)
  picked = moves.first_where(it => it.slot_id == request.slot_id) else panic("it's listed")
  earlier = that_day.filter(slot => slot.span.starts < first.starts)
  prove every slot in earlier {
    db.slots.row(slot.id) == slot.span
      and slot.span.day == first.day
      and new_start(db, request, slot.id) is none
  }

  check_comes_after(earlier, picked)
  check_nobody_is_away_by_clock(db, moves)
  Shift { request, moves }
}

fn moved_by(moving: [Slot], offset: Int) -> List<SlotMove> {
  claim succeeds == every slot in moving {
    0 <= slot.span.starts + offset and slot.span.ends + offset <= 24 * 60
  }

  claim if succeeds {
    result.size == moving.size and every i, move in result {
      move.slot_id == moving[i].id
        and move.from == moving[i].span
        and move.to.day == move.from.day
        and move.to.starts == move.from.starts + offset
        and move.to.ends == move.from.ends + offset
    }
  }

  moving.map(slot => {
    from = slot.span
    way_out = if offset < 0 { "start before 00:00" } else { "run past midnight" }
    refusal = calls.invalid("The slot at {from.hours()} would {way_out}.")
    starts = Minute.of(from.starts + offset) else fail refusal
    ends = Minute.of(from.ends + offset) else fail refusal
    SlotMove { slot_id: slot.id, from, to: Span { ..from, starts, ends } }
  })
}

// A slot that jumped right over an earlier one would overlap nothing, but would change their order.
fn check_comes_after(earlier: [Slot], move: SlotMove) {
  claim succeeds == every slot in earlier { slot.span.ends <= move.to.starts }

  other = earlier.last_where(slot => slot.span.ends > move.to.starts)?.span else return
  clash = if other.overlaps(move.to) { "overlap" } else { "come before" }
  fail calls.invalid("{move.to.hours()} would {clash} the slot at {other.hours()}.")
}

// A ruled-out time doesn't move with the slots, and only its speaker may free it. `State.is_away`
// won't do here, since it goes by a slot's old times. Nor are the speakers' answers needed: a talk
// stays in its slot, which its speaker can't have ruled out.
fn check_nobody_is_away_by_clock(db: State, moves: [SlotMove]) {
  claim succeeds == every talk_id: Text {
    if db.placements.row(talk_id) is some(placed)
        and db.speakers.row(placed.speaker_id) is some(speaker) {
      every move in moves {
        if move.slot_id == placed.slot_id {
          every gone in speaker.away { not gone.overlaps(move.to) }
        }
      }
    }
  }

  blocked = db.placements.all().to_list().filter(((_, placed)) => {
    db.speakers.get(placed.speaker_id) is some(speaker)
      and moves.any(it => it.slot_id == placed.slot_id and speaker.is_away_by_clock(it.to))
  })

  if blocked.is_empty() { return }
  titles = blocked.map(((id, _)) => {
    Text("“{db.talks.get(id)?.title else panic("a placement's talk is real")}”")
  })

  fail calls.invalid(
    "A talk can't go to a time that its speaker has ruled out. "
      + "First move or unplace {titles.join(", ")}."
  )
}

// This is given only the table, so that privacy.stet's proof can see that it reads no other.
fn retime(edit saved: store.Table<Text, Span>, moves: [SlotMove]) {
  proved require moves.all_distinct(move => move.slot_id)
  claim has_made(old saved, saved, moves)

  for move in moves { saved.put(move.slot_id, move.to) }
}

// When the shift would have this slot start. That's none unless it's the one that was picked, or a
// later one of its day.
spec fn new_start(db: State, request: Request, slot_id: Str) -> Int? {
  (first, span) = (try db.slots.row(request.slot_id), try db.slots.row(slot_id))
  if span.day != first.day or span.starts < first.starts { return none }
  match request.direction {
    :later => span.starts + request.minutes
    :earlier => span.starts - request.minutes
  }
}

spec fn length(span: Span) -> Int { span.ends - span.starts }

// No slot would leave its day, or start before an earlier one has ended, and no talk would be in a
// time that its speaker has ruled out.
spec fn is_allowed(db: State, request: Request) -> Bool {
  first = db.slots.row(request.slot_id) else return false
  first_starts = new_start(db, request, request.slot_id) else return false
  slots_fit = every id: Text {
    if db.slots.row(id) is some(span) and span.day == first.day {
      if new_start(db, request, id) is some(starts) {
        0 <= starts and starts + length(span) <= 24 * 60
      } else {
        span.ends <= first_starts
      }
    }
  }

  slots_fit and every talk_id: Text {
    if db.placements.row(talk_id) is some(placed)
        and db.speakers.row(placed.speaker_id) is some(speaker)
        and db.slots.row(placed.slot_id) is some(span)
        and new_start(db, request, placed.slot_id) is some(starts) {
      every gone in speaker.away {
        gone.day != span.day or gone.ends <= starts or starts + length(span) <= gone.starts
      }
    }
  }
}

// Each slot that's to be shifted is listed once, with its old and new times, and no other is.
spec fn lists_moves(db: State, request: Request, moves: [SlotMove]) -> Bool {
  moves.all_distinct(move => move.slot_id)
    and (every move in moves {
      db.slots.row(move.slot_id) == move.from
        and new_start(db, request, move.slot_id) == Int(move.to.starts)
        and move.to.day == move.from.day
        and length(move.to) == length(move.from)
    })
    and every id: Text {
      if new_start(db, request, id) is not none {
        any move in moves { move.slot_id == id }
      }
    }
}

spec fn has_made(
  before: store.Table<Text, Span>,
  after: store.Table<Text, Span>,
  moves: [SlotMove],
) -> Bool {
  (every move in moves { after.row(move.slot_id) == move.to }) and every id: Text {
    after.row(id) == before.row(id) or any move in moves { move.slot_id == id }
  }
}

// No slot is added or removed, or changes its day or its length. One on another day than the slot
// that was picked, or earlier than it, doesn't change at all.
spec fn spares_the_rest(before: State, after: State, picked_id: Str) -> Bool {
  every id: Text {
    after.slots.row(id) == before.slots.row(id)
      or (before.slots.row(id) is some(was)
        and after.slots.row(id) is some(now)
        and before.slots.row(picked_id) is some(picked)
        and now.day == was.day == picked.day
        and length(now) == length(was)
        and was.starts >= picked.starts)
  }
}

spec fn keeps_order(before: State, after: State) -> Bool {
  every one: Text {
    every other: Text {
      comes_first(before, one, other) == comes_first(after, one, other)
    }
  }
}

spec fn comes_first(db: State, id: Str, other_id: Str) -> Bool {
  db.slots.row(id) is some(one)
    and db.slots.row(other_id) is some(other)
    and (one.day < other.day or (one.day == other.day and one.starts < other.starts))
}
