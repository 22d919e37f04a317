// Organizers shift the rest of a day. Only the slots' times change, so talks go with their slots.
import calls { Seen }
import server/backend { Staff }
import server/store
import ../share/span { Minute, Span }
import ./away
import ./slots
import ./slots { Slot }
import ./state { State }

pub type ShiftMinutes = Int where 1 <= it <= 240, "Choose from 1 to 240 minutes."
pub type Direction = later | earlier

// It's for this slot, and all the later ones of its day.
pub data Request { slot_id: Text, minutes: ShiftMinutes, direction: Direction }

// What an organizer is shown. The moves are in order of time.
pub data Shift { request: Request, moves: List<SlotMove> }
pub data SlotMove { key slot_id: Text, from: Span, to: Span }

export query preview(_: Staff, db: State, request: Request) -> Shift { plan(db, request) }

// allow(mass-assignment): What was seen only says what to plan, and is then compared.
export mutation accept(_: Staff, edit db: State, seen: Seen<Shift>) {
  planned = plan(db, seen.value.request)
  seen.check_unchanged(planned)
  retime(edit db.slots, planned.moves)
}

fn plan(db: State, request: Request) -> Shift {
  first = db.slots.get(request.slot_id) else fail calls.not_found("That slot has been removed.")
  offset: Int = if request.direction is :later { request.minutes } else { -request.minutes }
  that_day = slots.all(db).filter(slot => slot.span.day == first.day)
  moves = moved_by(that_day.filter(slot => slot.span.starts >= first.starts), offset)
  check_comes_after(that_day.filter(slot => slot.span.starts < first.starts), moves[0])
  check_speakers_can_come(db, moves)
  Shift { request, moves }
}

fn moved_by(moving: [Slot], offset: Int) -> List<SlotMove> {
  moving.map(slot => {
    from = slot.span
    way_out = if offset < 0 { "start before 00:00" } else { "run past midnight" }
    refusal = calls.invalid("The slot at {from.hours()} would {way_out}.")
    starts = Minute.of(from.starts + offset) else fail refusal
    ends = Minute.of(from.ends + offset) else fail refusal
    SlotMove { slot_id: slot.id, from, to: Span { ..from, starts, ends } }
  })
}

// A slot that jumped right over an earlier one would overlap nothing, but would change their order.
fn check_comes_after(earlier: [Slot], move: SlotMove) {
  other = earlier.last_where(slot => slot.span.ends > move.to.starts)?.span else return
  clash = if other.overlaps(move.to) { "overlap" } else { "come before" }
  fail calls.invalid("{move.to.hours()} would {clash} the slot at {other.hours()}.")
}

// A ruled-out time doesn't move with the slots, and only its speaker may free it.
fn check_speakers_can_come(db: State, moves: [SlotMove]) {
  blocked = db.placements.all().to_list().filter(((_, placed)) => {
    db.speakers.get(placed.speaker_id) is some(speaker)
      and moves.any(it => it.slot_id == placed.slot_id and away.rules_out(speaker.away, it.to))
  })

  if blocked.is_empty() { return }
  titles = blocked.map(((id, _)) => {
    Text("“{db.talks.get(id)?.title else panic("a placement's talk is real")}”")
  })

  fail calls.invalid(
    "A talk can't go to a time that its speaker has ruled out. "
      + "First move or unplace {titles.join(", ")}."
  )
}

// This is given only the table, so that privacy.stet's proof can see that it reads no other.
fn retime(edit saved: store.Table<Text, Span>, moves: [SlotMove]) {
  for move in moves { saved.put(move.slot_id, move.to) }
}
