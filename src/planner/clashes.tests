import random
import ./board { Problem }

pub fn fan_of(wishes: [(Size, Size)]) -> Attendee {
  Attendee { interests: wishes.map(((talk, points)) => Interest { talk, points }) }
}

// The first five attendees are the speakers.
pub fn drawn_audience(problem: Problem, edit rng: random.Rng) -> List<Attendee> {
  var audience = List<Attendee>()
  for person in 0..rng.below(8) {
    var attendee = fan_of([])
    for talk, request in problem.talks {
      if request.speaker == person {
        attendee.own_talks.push(talk)
      } else if rng.chance(0.5) {
        attendee.interests.push(Interest { talk, points: 1 + rng.below(12) })
      }
    }

    for slot in 0..problem.slot_count {
      can_speak = attendee.own_talks.any(talk => problem.talks[talk].may_use[slot])
      if not can_speak and rng.chance(0.3) { attendee.away_slots.push(slot) }
    }

    audience.push(attendee)
  }

  audience
}

test "all but the best of a slot's wishes are lost, and an unplaced talk's don't count" {
  audience = [fan_of([(0, 10), (1, 30), (2, 30), (3, 7), (4, 20)]), fan_of([(0, 5), (3, 1)])]
  slot_of: List<Size?> = [0, 0, 0, 1, none]
  expect points_at_stake(audience, slot_of) == 83
  expect points_lost(audience, slot_of) == 40
}

test "a speaker loses every wish that's in their own talk's slot" {
  speaker = Attendee { ..fan_of([(1, 60), (2, 40)]), own_talks: [0] }
  expect points_lost([speaker], [0, 0, 1]) == 60
}

test "a speaker loses every wish that's in a slot that they can't make" {
  speaker = Attendee { ..fan_of([(0, 60), (1, 40)]), away_slots: [1] }
  expect points_lost([speaker], [0, 1]) == 40
}
