// Numbers the talks, slots and speakers for the planner, and gives it the lists with no owners.
part of building

// A talk that's to be placed. `turn` is from priority.stet, with the pinned talks as settled.
data Candidate { id: Text, speaker_id: Text, subject: Int, turn: Int, pin: Place? }

// Pinned talks come first. Then everyone's first talk comes before anyone's second, and otherwise
// it's first come, first served.
fn in_order_of_priority(db: State) -> List<Candidate> {
  // Each talk is listed once, with its own speaker, subject and pin.
  claim result.all_distinct(it => it.id)
  claim every id: Text {
    if db.talks.has(id) {
      any it in result { it.id == id }
    }
  }

  claim every it in result {
    db.talks.row(it.id) is some(talk)
      and it.speaker_id == talk.speaker_id
      and it.subject == Int(talk.subject)
      and it.pin == pin_of(db, it.id)
  }

  var candidates = List<Candidate>()
  saved = db.talks.all().to_list()
  pinned_ids = db.placements.all().to_list().filter(((_, at)) => at.is_pinned).map(((id, _)) => id)
  for done, (id, talk) in saved {
    // Ids are distinct in the table, and this carries that over, which makes the proof quicker.
    invariant candidates.size == done and every i in 0..done { candidates[i].id == saved[i].0 }

    is_pinned = db.placements.get(id)?.is_pinned == true
    turn = priority.turn_of(id, talk.speaker_id, db.talks, pinned_ids)
    candidates.push(Candidate {
      id,
      speaker_id: talk.speaker_id,
      subject: Int(talk.subject),
      turn,
      pin: if is_pinned { placing.place_of(db, id) } else { none },
    })
  }

  // The sort then keeps them distinct.
  prove candidates.all_distinct(it => it.id)
  candidates.sorted_by(candidate => (candidate.pin is none, candidate.turn))
}

spec fn pin_of(db: State, talk_id: Str) -> Place? {
  placed = try db.placements.row(talk_id)
  if placed.is_pinned { Place { slot_id: placed.slot_id, room_id: placed.room_id } } else { none }
}

fn problem_for(db: State, candidates: [Candidate], slot_ids: [Text]) -> Problem {
  claim result.slot_count == slot_ids.size and result.room_count == db.rooms.size()
  claim result.talks.size == candidates.size

  // A pinned talk may use only its own slot, and any other may use those that aren't ruled out.
  claim every talk, it in candidates {
    every slot, slot_id in slot_ids {
      result.talks[talk].may_use.get(slot)
        == if it.pin is some(pin) {
          pin.slot_id == slot_id
        } else {
          not db.is_away(it.speaker_id, slot_id)
        }
    }
  }

  // Two talks have the same speaker's number just if they have the same speaker.
  claim every i, one in candidates {
    every j, other in candidates {
      (result.talks[i].speaker == result.talks[j].speaker) == (one.speaker_id == other.speaker_id)
    }
  }

  var speakers = Map<Text, Size>(), talks = List<Request>()
  for done, candidate in candidates {
    invariant every id, number in speakers {
      number < speakers.size and speakers.keys()[number] == id
    }

    invariant talks.size == done
    invariant every i in 0..done { speakers.get(candidates[i].speaker_id) == talks[i].speaker }

    if not speakers.has(candidate.speaker_id) { speakers[candidate.speaker_id] = speakers.size }
    talks.push(Request {
      speaker: speakers[candidate.speaker_id],
      may_use: slot_ids.map(slot_id => match candidate.pin {
        some(pin) => pin.slot_id == slot_id
        none => not db.is_away(candidate.speaker_id, slot_id)
      }),
    })
  }

  Problem { talks, slot_count: slot_ids.size, room_count: db.rooms.size() }
}

// What's on each saved list, and not whose it is.
fn saved_lists(db: State) -> List<WishList> {
  // Every list counts once. An organizer who could have one left out would learn what's on it, by
  // comparing two builds.
  claim identical(
    result,
    db.wish_lists.entries().filter_map(((id, stored)) => stored.read(private_rows.read_as(id))),
  )

  var lists = List<WishList>()
  for (id, stored) in db.wish_lists.all().to_list() {
    lists.push(
      stored.read(private_rows.read_as(id)) else panic("a list is kept under its owner's id")
    )
  }

  lists
}

fn audience_for(lists: [WishList], candidates: [Candidate]) -> List<Attendee> {
  claim is_permutation(result, lists.map(list => attendee_for(list, candidates)))

  // The lists come in their owners' order, which the planner mustn't be able to go by.
  lists.map(list => attendee_for(list, candidates)).sorted()
}

fn attendee_for(list: WishList, candidates: [Candidate]) -> Attendee {
  // The planner is told of each wish just once, with the points that were given.
  claim every wish: Interest {
    result.interests.has(wish)
      == (candidates.get(wish.talk) is some(candidate)
        and list.points.get(candidate.id) == wish.points)
  }

  claim result.interests.all_distinct(wish => wish.talk)

  var interests = List<Interest>()
  for talk, candidate in candidates {
    if list.points.get(candidate.id) is some(points) { interests.push(Interest { talk, points }) }
  }

  Attendee { interests }
}
