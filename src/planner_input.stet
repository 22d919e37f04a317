// Numbers the talks, slots and people for the planner.
part of building

// A talk that's to be placed. `turn` is how many talks its speaker entered before it.
data Candidate { id: Text, speaker_id: Text, subject: Int, turn: Int, pin: Place? }

// Pinned talks come first. Then everyone's first talk comes before anyone's second, and otherwise
// it's first come, first served.
fn in_order_of_priority(db: State) -> List<Candidate> {
  // Each talk is listed once, with its own speaker, subject and pin.
  claim result.all_distinct(it => it.id)
  claim every id: Text {
    if db.talks.has(id) {
      any it in result { it.id == id }
    }
  }

  claim every it in result {
    db.talks.row(it.id) is some(talk)
      and it.speaker_id == talk.speaker_id
      and it.subject == Int(talk.subject)
      and it.pin == pin_of(db, it.id)
  }

  var candidates = List<Candidate>()
  saved = db.talks.all().to_list()
  for done, (id, talk) in saved {
    // Ids are distinct in the table, and this carries that over, which makes the proof quicker.
    invariant candidates.size == done and every i in 0..done { candidates[i].id == saved[i].0 }

    is_pinned = db.placements.get(id)?.is_pinned == true
    candidates.push(Candidate {
      id,
      speaker_id: talk.speaker_id,
      subject: Int(talk.subject),
      turn: candidates.count(earlier => earlier.speaker_id == talk.speaker_id),
      pin: if is_pinned { placing.place_of(db, id) } else { none },
    })
  }

  // The sort then keeps them distinct.
  prove candidates.all_distinct(it => it.id)
  candidates.sorted_by(candidate => (candidate.pin is none, candidate.turn))
}

spec fn pin_of(db: State, talk_id: Str) -> Place? {
  placed = try db.placements.row(talk_id)
  if placed.is_pinned { Place { slot_id: placed.slot_id, room_id: placed.room_id } } else { none }
}

fn problem_for(db: State, candidates: [Candidate], slot_ids: [Text]) -> Problem {
  claim result.slot_count == slot_ids.size and result.room_count == db.rooms.size()
  claim result.talks.size == candidates.size

  // A pinned talk may use only its own slot, and any other may use those that aren't ruled out.
  claim every talk, it in candidates {
    every slot, slot_id in slot_ids {
      result.talks[talk].may_use.get(slot)
        == if it.pin is some(pin) {
          pin.slot_id == slot_id
        } else {
          not db.is_away(it.speaker_id, slot_id)
        }
    }
  }

  // Two talks have the same speaker's number just if they have the same speaker.
  claim every i, one in candidates {
    every j, other in candidates {
      (result.talks[i].speaker == result.talks[j].speaker) == (one.speaker_id == other.speaker_id)
    }
  }

  var speakers = Map<Text, Size>(), talks = List<Request>()
  for done, candidate in candidates {
    invariant every id, number in speakers {
      number < speakers.size and speakers.keys()[number] == id
    }

    invariant talks.size == done
    invariant every i in 0..done { speakers.get(candidates[i].speaker_id) == talks[i].speaker }

    if not speakers.has(candidate.speaker_id) { speakers[candidate.speaker_id] = speakers.size }
    talks.push(Request {
      speaker: speakers[candidate.speaker_id],
      may_use: slot_ids.map(slot_id => match candidate.pin {
        some(pin) => pin.slot_id == slot_id
        none => not db.is_away(candidate.speaker_id, slot_id)
      }),
    })
  }

  Problem { talks, slot_count: slot_ids.size, room_count: db.rooms.size() }
}

// Every saved list counts once, if it names any talk. An organizer who could have one left out
// would learn what's on it, by comparing two builds.
spec fn whole_audience(db: State, candidates: [Candidate], slot_ids: [Text]) -> [Attendee] {
  db.wish_lists.entries().filter_map(((id, stored)) => {
    attendee = attendee_for(db, id, try stored.read(private_rows.read_as(id)), candidates, slot_ids)
    if attendee.interests.is_empty() { none } else { some(attendee) }
  })
}

spec fn saved_lists(db: State) -> [WishList] {
  db.wish_lists.entries().filter_map(((id, stored)) => stored.read(private_rows.read_as(id)))
}

// Give the same lists to different people, and the planner is told just the same.
pub proof fn owners_are_hidden(
  one: State,
  other: State,
  candidates: [Candidate],
  slot_ids: [Text],
) {
  require is_permutation(saved_lists(one), saved_lists(other))

  claim identical(
    audience_for(one, candidates, slot_ids),
    audience_for(other, candidates, slot_ids),
  )
}

fn audience_for(db: State, candidates: [Candidate], slot_ids: [Text]) -> List<Attendee> {
  claim result == whole_audience(db, candidates, slot_ids)

  var audience = List<Attendee>()
  for (id, stored) in db.wish_lists.all().to_list() {
    list = stored.read(private_rows.read_as(id)) else panic("a list is kept under its owner's id")
    attendee = attendee_for(db, id, list, candidates, slot_ids)
    if not attendee.interests.is_empty() { audience.push(attendee) }
  }

  audience
}

fn attendee_for(
  db: State,
  id: Str,
  list: WishList,
  candidates: [Candidate],
  slot_ids: [Text],
) -> Attendee {
  // The planner is told of every talk that they give, and every slot that they've ruled out.
  claim every talk: Size {
    result.own_talks.has(talk) == (candidates.get(talk)?.speaker_id == id)
  }

  claim every slot: Size {
    result.away_slots.has(slot) == (slot < slot_ids.size and db.is_away(id, slot_ids[slot]))
  }

  // It's told of each wish for someone else's talk just once, with the points that they gave.
  claim every wish: Interest {
    result.interests.has(wish)
      == (candidates.get(wish.talk) is some(candidate)
        and candidate.speaker_id != id
        and list.points.get(candidate.id) == wish.points)
  }

  claim result.interests.all_distinct(wish => wish.talk)

  var attendee = Attendee { interests: [] }
  for talk, candidate in candidates {
    if candidate.speaker_id == id {
      attendee.own_talks.push(talk)
    } else if list.points.get(candidate.id) is some(points) {
      attendee.interests.push(Interest { talk, points })
    }
  }

  for slot, slot_id in slot_ids {
    if db.is_away(id, slot_id) { attendee.away_slots.push(slot) }
  }

  attendee
}
