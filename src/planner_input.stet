// Numbers the talks, slots and speakers for the planner, in a build or a repair.
import ./planner/board { Problem, Request }
import ./priority { Candidate }
import ./state { State }

pub fn problem_for(db: State, candidates: [Candidate], slot_ids: [Text]) -> Problem {
  claim result.slot_count == slot_ids.size and result.room_count == db.rooms.size()
  claim result.talks.size == candidates.size

  // A pinned talk may use only its own slot, and any other may use those that aren't ruled out.
  claim every talk, it in candidates {
    every slot, slot_id in slot_ids {
      result.talks[talk].may_use.get(slot)
        == if it.pin is some(pin) {
          pin.slot_id == slot_id
        } else {
          not db.is_away(it.speaker_id, slot_id)
        }
    }
  }

  // Two talks have the same speaker's number just if they have the same speaker.
  claim every i, one in candidates {
    every j, other in candidates {
      (result.talks[i].speaker == result.talks[j].speaker) == (one.speaker_id == other.speaker_id)
    }
  }

  var speakers = Map<Text, Size>(), talks = List<Request>()
  for done, candidate in candidates {
    invariant every id, number in speakers {
      number < speakers.size and speakers.keys()[number] == id
    }

    invariant talks.size == done
    invariant every i in 0..done { speakers.get(candidates[i].speaker_id) == talks[i].speaker }

    if not speakers.has(candidate.speaker_id) { speakers[candidate.speaker_id] = speakers.size }
    talks.push(Request {
      speaker: speakers[candidate.speaker_id],
      may_use: slot_ids.map(slot_id => match candidate.pin {
        some(pin) => pin.slot_id == slot_id
        none => not db.is_away(candidate.speaker_id, slot_id)
      }),
    })
  }

  Problem { talks, slot_count: slot_ids.size, room_count: db.rooms.size() }
}
