import random
import ./board { Problem }

pub fn fan_of(wishes: [(Size, Size)]) -> Attendee {
  Attendee { interests: wishes.map(((talk, points)) => Interest { talk, points }) }
}

pub fn drawn_audience(problem: Problem, edit rng: random.Rng) -> List<Attendee> {
  var audience = List<Attendee>()
  for _ in 0..rng.below(8) {
    var attendee = fan_of([])
    for talk in 0..problem.talks.size {
      if rng.chance(0.5) {
        attendee.interests.push(Interest { talk, points: 1 + rng.below(12) })
      }
    }

    audience.push(attendee)
  }

  audience
}

test "all but the best of a slot's wishes are lost, and an unplaced talk's don't count" {
  audience = [fan_of([(0, 10), (1, 30), (2, 30), (3, 7), (4, 20)]), fan_of([(0, 5), (3, 1)])]
  slot_of: List<Size?> = [0, 0, 0, 1, none]
  expect points_at_stake(audience, slot_of) == 83
  expect points_lost(audience, slot_of) == 40
}
