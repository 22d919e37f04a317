// Builds the timetable. This numbers the talks, slots and people for the planner, and saves what
// it chooses.
import calls
import server/backend { Staff, Tx }
import server/private_rows { Private }
import ../share/limits { min_lists_for_figures }
import ./placing
import ./placing { Place }
import ./planner/board { Problem, Request }
import ./planner/clashes { Attendee, Interest }
import ./planner/planner
import ./planner/planner { Plan }
import ./slots
import ./state { Report, State, WishList }

// A talk that's to be placed. `turn` is how many talks its speaker entered before it.
data Candidate { id: Text, speaker_id: Text, subject: Int, turn: Int, pin: Place? }

// Pinned talks stay where they are, and the rest are placed afresh.
export mutation build(_: Staff, edit db: State, edit tx: Tx) {
  if db.stage is :published {
    fail calls.invalid("Unpublish the timetable before rebuilding it.")
  }

  if db.stage is not :planning { fail calls.invalid("Close the wish lists first.") }
  rebuild(edit db, tx)
}

// This reads everyone's wish list, so it returns nothing.
pub fn rebuild(edit db: State, tx: Tx) {
  claim if succeeds { placing.only_adds_sound(old db, db) }

  candidates = in_order_of_priority(db)
  slot_ids = slots.all(db).map(slot => slot.id)
  audience = audience_for(db, tx, candidates, slot_ids)
  plan = planner.plan(problem_for(db, candidates, slot_ids), audience)

  room_ids = db.rooms.all().keys()
  var places = List<(Text, Place)>()
  for slot, slot_id in slot_ids {
    places.append(give_rooms(chosen_for(slot, plan, candidates), slot_id, room_ids))
  }

  placing.replace_unpinned(edit db, places)
  db.report = report_on(plan, audience).map(report => Private(state.report_owner, report))
}

fn report_on(plan: Plan, audience: [Attendee]) -> Report? {
  // A list that has only unplaced talks adds nothing to the totals, so it hides nobody else's. The
  // 5 is written out, so that the limit can't be lowered unnoticed.
  spec lists_used = audience.count(attendee => has_placed_wish(attendee, plan))
  claim (result is none) == (lists_used < 5)
  claim if result is some(report) { report.list_count == lists_used }

  list_count = audience.count(attendee => clashes.points_at_stake([attendee], plan.slot_of) > 0)
  if list_count < min_lists_for_figures { return none }
  Report {
    list_count,
    percent_lost_before_swaps: percent(plan.lost_before_swaps, plan.at_stake),
    percent_lost: percent(plan.lost, plan.at_stake),
  }
}

spec fn has_placed_wish(attendee: Attendee, plan: Plan) -> Bool {
  any wish in attendee.interests {
    wish.points > 0 and plan.slot_of.get(wish.talk) is some(some(_))
  }
}

fn percent(part: Int, whole: Int) -> Int { (100 * part + whole / 2) / whole }

expect percent(1, 3) == 33 and percent(2, 3) == 67

// Pinned talks come first. Then everyone's first talk comes before anyone's second, and otherwise
// it's first come, first served.
fn in_order_of_priority(db: State) -> List<Candidate> {
  var candidates = List<Candidate>()
  for id, talk in db.talks.all().to_map() {
    is_pinned = db.placements.get(id)?.is_pinned == true
    candidates.push(Candidate {
      id,
      speaker_id: talk.speaker_id,
      subject: Int(talk.subject),
      turn: candidates.count(earlier => earlier.speaker_id == talk.speaker_id),
      pin: if is_pinned { placing.place_of(db, id) } else { none },
    })
  }

  candidates.sorted_by(candidate => (candidate.pin is none, candidate.turn))
}

fn problem_for(db: State, candidates: [Candidate], slot_ids: [Text]) -> Problem {
  var speakers = Map<Text, Size>(), talks = List<Request>()
  for candidate in candidates {
    if not speakers.has(candidate.speaker_id) { speakers[candidate.speaker_id] = speakers.size }
    talks.push(Request {
      speaker: speakers[candidate.speaker_id],
      may_use: slot_ids.map(slot_id => match candidate.pin {
        some(pin) => pin.slot_id == slot_id
        none => not db.is_away(candidate.speaker_id, slot_id)
      }),
    })
  }

  Problem { talks, slot_count: slot_ids.size, room_count: db.rooms.size() }
}

// An account that has been disabled has no say.
fn audience_for(db: State, tx: Tx, candidates: [Candidate], slot_ids: [Text]) -> List<Attendee> {
  // Each of the other lists counts once, if it names any talk.
  claim result == db.wish_lists.entries().filter_map(((id, stored)) => {
    if tx.members.get(id)?.disabled != false { return none }
    attendee = attendee_for(db, id, try stored.read(private_rows.read_as(id)), candidates, slot_ids)
    if attendee.interests.is_empty() { none } else { some(attendee) }
  })

  var audience = List<Attendee>()
  for (id, stored) in db.wish_lists.all().to_list() {
    if tx.members.get(id)?.disabled != false { continue }
    list = stored.read(private_rows.read_as(id)) else panic("a list is kept under its owner's id")
    attendee = attendee_for(db, id, list, candidates, slot_ids)
    if not attendee.interests.is_empty() { audience.push(attendee) }
  }

  audience
}

fn attendee_for(
  db: State,
  id: Str,
  list: WishList,
  candidates: [Candidate],
  slot_ids: [Text],
) -> Attendee {
  // The planner is told of every talk that they give, and every slot that they've ruled out.
  claim every talk: Size {
    result.own_talks.has(talk) == (candidates.get(talk)?.speaker_id == id)
  }

  claim every slot: Size {
    result.away_slots.has(slot) == (slot < slot_ids.size and db.is_away(id, slot_ids[slot]))
  }

  // It's told of each wish for someone else's talk just once, with the points that they gave.
  claim every wish: Interest {
    result.interests.has(wish)
      == (candidates.get(wish.talk) is some(candidate)
        and candidate.speaker_id != id
        and list.points.get(candidate.id) == wish.points)
  }

  claim result.interests.all_distinct(wish => wish.talk)

  var attendee = Attendee { interests: [] }
  for talk, candidate in candidates {
    if candidate.speaker_id == id {
      attendee.own_talks.push(talk)
    } else if list.points.get(candidate.id) is some(points) {
      attendee.interests.push(Interest { talk, points })
    }
  }

  for slot, slot_id in slot_ids {
    if db.is_away(id, slot_id) { attendee.away_slots.push(slot) }
  }

  attendee
}

fn chosen_for(slot: Size, plan: Plan, candidates: [Candidate]) -> List<Candidate> {
  var chosen = List<Candidate>()
  for talk, candidate in candidates {
    if plan.slot_of[talk] == slot { chosen.push(candidate) }
  }

  chosen
}

// Finds a place for each of a slot's talks that isn't pinned. Rooms go by subject, so that a
// subject tends to stay in one. If they went by points, a small room would tell a speaker that few
// people wanted their talk.
fn give_rooms(chosen: [Candidate], slot_id: Str, room_ids: [Text]) -> List<(Text, Place)> {
  free_rooms = room_ids.filter(room_id => not chosen.any(it => it.pin?.room_id == room_id))
  unpinned = chosen.filter(it => it.pin is none).sorted_by(it => it.subject)
  List.filled_by(unpinned.size, i => (unpinned[i].id, Place { slot_id, room_id: free_rooms[i] }))
}
