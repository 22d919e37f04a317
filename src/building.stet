// Builds the timetable. This numbers the talks, slots and people for the planner, and saves what
// it chooses.
import calls
import server/backend { Staff, Tx }
import server/private_rows { Private }
import ../share/limits { min_lists_for_figures }
import ./placing
import ./placing { Place }
import ./planner/board { Problem, Request }
import ./planner/clashes { Attendee, Interest }
import ./planner/planner
import ./planner/planner { Plan }
import ./planner/seating
import ./slots
import ./state { Report, State, WishList }

// A talk that's to be placed. `turn` is how many talks its speaker entered before it.
data Candidate { id: Text, speaker_id: Text, subject: Int, turn: Int, pin: Place? }

// Pinned talks stay where they are, and the rest are placed afresh.
export mutation build(_: Staff, edit db: State, edit tx: Tx) {
  if db.stage is :published {
    fail calls.invalid("Unpublish the timetable before rebuilding it.")
  }

  if db.stage is not :planning { fail calls.invalid("Close the wish lists first.") }
  rebuild(edit db, tx)
}

// This reads everyone's wish list, so it returns nothing.
pub fn rebuild(edit db: State, tx: Tx) {
  claim if succeeds { placing.only_adds_sound(old db, db) }
  claim if succeeds { placing.keeps_pins(old db, db) }

  // Of all that this calls, only `audience_for` can look at anyone's points.
  claim never uses private_rows.read_as except [audience_for]

  // Points never decide who is left out. `seat` does, and it's given none.
  spec queue = in_order_of_priority(old db)
  spec seated = seating.seat(problem_for(old db, queue, slots.ids(old db))).slot_of
  claim if succeeds {
    every talk, candidate in queue {
      db.placements.has(candidate.id)
        == (candidate.pin is not none or seated.get(talk) is some(some(_)))
    }
  }

  // The timetable isn't left empty if there's a room, and a slot that some speaker can make.
  spec has_space = (old db).rooms.size() > 0 and any it in queue {
    any slot_id in slots.ids(old db) { not (old db).is_away(it.speaker_id, slot_id) }
  }

  claim if succeeds and has_space {
    any it in queue { db.placements.has(it.id) }
  }

  // Points never decide who gets which room. That follows from which talks share a slot.
  claim if succeeds {
    every slot_id in slots.ids(old db) { has_given_rooms(db, queue, slot_id) }
  }

  candidates = in_order_of_priority(db)
  slot_ids = slots.ids(db)
  audience = audience_for(db, tx, candidates, slot_ids)
  problem = problem_for(db, candidates, slot_ids)
  plan = planner.plan(problem, audience)

  // Where there's space, `seat` places some talk.
  prove every talk, it in candidates {
    every slot, slot_id in slot_ids {
      if it.pin is none and not db.is_away(it.speaker_id, slot_id) and problem.room_count > 0 {
        any at in seated { at is not none }
      }
    }
  } by {
    prove problem.talks[talk].may_use.get(slot) == true
  }

  lay_out(edit db, candidates, slot_ids, slots_by_talk(candidates, slot_ids, plan.slot_of))
  db.report = report_on(plan, audience).map(report => Private(state.report_owner, report))
}

fn report_on(plan: Plan, audience: [Attendee]) -> Report? {
  // A list that has only unplaced talks adds nothing to the totals, so it hides nobody else's. The
  // 5 is written out, so that the limit can't be lowered unnoticed.
  spec lists_used = audience.count(attendee => has_placed_wish(attendee, plan))
  claim (result is none) == (lists_used < 5)
  claim if result is some(report) { report.list_count == lists_used }

  list_count = audience.count(attendee => clashes.points_at_stake([attendee], plan.slot_of) > 0)
  if list_count < min_lists_for_figures { return none }
  Report {
    list_count,
    percent_lost_before_swaps: percent(plan.lost_before_swaps, plan.at_stake),
    percent_lost: percent(plan.lost, plan.at_stake),
  }
}

spec fn has_placed_wish(attendee: Attendee, plan: Plan) -> Bool {
  any wish in attendee.interests {
    wish.points > 0 and plan.slot_of.get(wish.talk) is some(some(_))
  }
}

fn percent(part: Int, whole: Int) -> Int { (100 * part + whole / 2) / whole }

expect percent(1, 3) == 33 and percent(2, 3) == 67

// Pinned talks come first. Then everyone's first talk comes before anyone's second, and otherwise
// it's first come, first served.
fn in_order_of_priority(db: State) -> List<Candidate> {
  // Each talk is listed once, with its own speaker, subject and pin.
  claim result.all_distinct(it => it.id)
  claim every id: Text {
    if db.talks.has(id) {
      any it in result { it.id == id }
    }
  }

  claim every it in result {
    db.talks.row(it.id) is some(talk)
      and it.speaker_id == talk.speaker_id
      and it.subject == Int(talk.subject)
      and it.pin == pin_of(db, it.id)
  }

  var candidates = List<Candidate>()
  for (id, talk) in db.talks.all().to_list() {
    is_pinned = db.placements.get(id)?.is_pinned == true
    candidates.push(Candidate {
      id,
      speaker_id: talk.speaker_id,
      subject: Int(talk.subject),
      turn: candidates.count(earlier => earlier.speaker_id == talk.speaker_id),
      pin: if is_pinned { placing.place_of(db, id) } else { none },
    })
  }

  candidates.sorted_by(candidate => (candidate.pin is none, candidate.turn))
}

spec fn pin_of(db: State, talk_id: Str) -> Place? {
  placed = try db.placements.row(talk_id)
  if placed.is_pinned { Place { slot_id: placed.slot_id, room_id: placed.room_id } } else { none }
}

fn problem_for(db: State, candidates: [Candidate], slot_ids: [Text]) -> Problem {
  claim result.slot_count == slot_ids.size and result.room_count == db.rooms.size()
  claim result.talks.size == candidates.size

  // A pinned talk may use only its own slot, and any other may use those that aren't ruled out.
  claim every talk, it in candidates {
    every slot, slot_id in slot_ids {
      result.talks[talk].may_use.get(slot)
        == if it.pin is some(pin) {
          pin.slot_id == slot_id
        } else {
          not db.is_away(it.speaker_id, slot_id)
        }
    }
  }

  // Two talks have the same speaker's number just if they have the same speaker.
  claim every i, one in candidates {
    every j, other in candidates {
      (result.talks[i].speaker == result.talks[j].speaker) == (one.speaker_id == other.speaker_id)
    }
  }

  var speakers = Map<Text, Size>(), talks = List<Request>()
  for done, candidate in candidates {
    invariant every id, number in speakers {
      number < speakers.size and speakers.keys()[number] == id
    }

    invariant talks.size == done
    invariant every i in 0..done { speakers.get(candidates[i].speaker_id) == talks[i].speaker }

    if not speakers.has(candidate.speaker_id) { speakers[candidate.speaker_id] = speakers.size }
    talks.push(Request {
      speaker: speakers[candidate.speaker_id],
      may_use: slot_ids.map(slot_id => match candidate.pin {
        some(pin) => pin.slot_id == slot_id
        none => not db.is_away(candidate.speaker_id, slot_id)
      }),
    })
  }

  Problem { talks, slot_count: slot_ids.size, room_count: db.rooms.size() }
}

// An account that has been disabled has no say.
fn audience_for(db: State, tx: Tx, candidates: [Candidate], slot_ids: [Text]) -> List<Attendee> {
  // Each of the other lists counts once, if it names any talk.
  claim result == db.wish_lists.entries().filter_map(((id, stored)) => {
    if tx.members.get(id)?.disabled != false { return none }
    attendee = attendee_for(db, id, try stored.read(private_rows.read_as(id)), candidates, slot_ids)
    if attendee.interests.is_empty() { none } else { some(attendee) }
  })

  var audience = List<Attendee>()
  for (id, stored) in db.wish_lists.all().to_list() {
    if tx.members.get(id)?.disabled != false { continue }
    list = stored.read(private_rows.read_as(id)) else panic("a list is kept under its owner's id")
    attendee = attendee_for(db, id, list, candidates, slot_ids)
    if not attendee.interests.is_empty() { audience.push(attendee) }
  }

  audience
}

fn attendee_for(
  db: State,
  id: Str,
  list: WishList,
  candidates: [Candidate],
  slot_ids: [Text],
) -> Attendee {
  // The planner is told of every talk that they give, and every slot that they've ruled out.
  claim every talk: Size {
    result.own_talks.has(talk) == (candidates.get(talk)?.speaker_id == id)
  }

  claim every slot: Size {
    result.away_slots.has(slot) == (slot < slot_ids.size and db.is_away(id, slot_ids[slot]))
  }

  // It's told of each wish for someone else's talk just once, with the points that they gave.
  claim every wish: Interest {
    result.interests.has(wish)
      == (candidates.get(wish.talk) is some(candidate)
        and candidate.speaker_id != id
        and list.points.get(candidate.id) == wish.points)
  }

  claim result.interests.all_distinct(wish => wish.talk)

  var attendee = Attendee { interests: [] }
  for talk, candidate in candidates {
    if candidate.speaker_id == id {
      attendee.own_talks.push(talk)
    } else if list.points.get(candidate.id) is some(points) {
      attendee.interests.push(Interest { talk, points })
    }
  }

  for slot, slot_id in slot_ids {
    if db.is_away(id, slot_id) { attendee.away_slots.push(slot) }
  }

  attendee
}

// Each slot's id, by the id of a talk that's pinned there or that the planner put there.
fn slots_by_talk(candidates: [Candidate], slot_ids: [Text], slot_of: [Size?]) -> Map<Text, Text> {
  proved require candidates.all_distinct(it => it.id)
  claim every talk, candidate in candidates {
    if candidate.pin is some(pin) {
      result.get(candidate.id) == pin.slot_id
    } else if slot_of.get(talk) is some(some(slot)) {
      slot < slot_ids.size and result.get(candidate.id) == slot_ids[slot]
    } else {
      not result.has(candidate.id)
    }
  }

  var chosen = Map<Text, Text>()
  for talk, candidate in candidates {
    if candidate.pin is some(pin) {
      chosen[candidate.id] = pin.slot_id
    } else if slot_of[talk] is some(slot) {
      chosen[candidate.id] = slot_ids[slot]
    }
  }

  chosen
}

// Saves each talk in the slot that's chosen for it.
fn lay_out(edit db: State, candidates: [Candidate], slot_ids: [Text], chosen: Map<Text, Text>) {
  proved require every it in candidates { it.pin == pin_of(db, it.id) }
  proved require every it in candidates {
    if it.pin is some(pin) {
      chosen.get(it.id) == pin.slot_id
    } else if chosen.get(it.id) is some(slot_id) {
      slot_ids.has(slot_id)
    }
  }

  claim if succeeds {
    placing.only_adds_sound(old db, db) and placing.keeps_pins(old db, db)
  }

  claim if succeeds {
    every it in candidates { db.placements.row(it.id)?.slot_id == chosen.get(it.id) }
  }

  claim if succeeds {
    every slot_id in slot_ids { has_given_rooms(db, candidates, slot_id) }
  }

  room_ids = db.rooms.all().keys()
  var places = List<(Text, Place)>()
  for done, slot_id in slot_ids {
    invariant every (id, at) in places { chosen.get(id) == at.slot_id and pin_of(db, id) is none }
    invariant every it in candidates {
      if it.pin is none and chosen.get(it.id) is some(wanted) and slot_ids[..done].has(wanted) {
        any listed in places { listed.0 == it.id }
      }
    }

    invariant every earlier in slot_ids[..done] {
      every given in give_rooms(
        candidates.filter(it => chosen.get(it.id) == earlier),
        earlier,
        room_ids,
      ) {
        places.has(given)
      }
    }

    places.append(
      give_rooms(candidates.filter(it => chosen.get(it.id) == slot_id), slot_id, room_ids)
    )
  }

  placing.replace_unpinned(edit db, places)
  prove every it in candidates { db.placements.row(it.id)?.slot_id == chosen.get(it.id) }
  prove every slot_id in slot_ids { has_given_rooms(db, candidates, slot_id) } by {
    filter_same(
      candidates,
      it => chosen.get(it.id) == slot_id,
      it => db.placements.row(it.id)?.slot_id == slot_id,
    )
  }
}

// A slot's talks are in the rooms that `give_rooms` finds, which is told only who they are.
spec fn has_given_rooms(db: State, candidates: [Candidate], slot_id: Text) -> Bool {
  here = candidates.filter(it => db.placements.row(it.id)?.slot_id == slot_id)
  every (id, at) in give_rooms(here, slot_id, db.rooms.all().keys()) {
    placing.place_of(db, id) == at
  }
}

// Finds a place for each of a slot's talks that isn't pinned. Rooms go by subject, so that a
// subject tends to stay in one. If they went by points, a small room would tell a speaker that few
// people wanted their talk.
fn give_rooms(chosen: [Candidate], slot_id: Str, room_ids: [Text]) -> List<(Text, Place)> {
  // Just the talks that aren't pinned get a place, which is in this slot.
  claim every (id, at) in result {
    at.slot_id == slot_id and any it in chosen { it.id == id and it.pin is none }
  }

  claim every it in chosen {
    it.pin is not none or any given in result { given.0 == it.id }
  }

  free_rooms = room_ids.filter(room_id => not chosen.any(it => it.pin?.room_id == room_id))
  unpinned = chosen.filter(it => it.pin is none).sorted_by(it => it.subject)
  List.filled_by(unpinned.size, i => (unpinned[i].id, Place { slot_id, room_id: free_rooms[i] }))
}
