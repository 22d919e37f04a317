import random
import ./board { Request }
import ./clashes { drawn_audience, fan_of }
import ./seating { drawn_problem, is_valid }

// Each talk has its own speaker, who can make any slot.
fn open_problem(talk_count: Size, slot_count: Size, room_count: Size) -> Problem {
  talks = List.filled_by(talk_count, speaker => Request {
    speaker,
    may_use: List.filled(slot_count, true),
  })

  Problem { talks, slot_count, room_count }
}

test "a plan keeps the rules, and its figures are right" (seed: u32) {
  var rng = random.new(seed)
  problem = drawn_problem(edit rng)
  audience = drawn_audience(problem, edit rng)
  planned = plan(problem, audience)
  expect is_valid(problem, planned.slot_of)
  expect planned.lost == clashes.points_lost(audience, planned.slot_of)
  expect 0 <= planned.lost <= planned.lost_before_swaps <= planned.at_stake
}

test "four audiences who each want six talks all hear every one" {
  var rng = random.new(each(1, 2, 3)), talks = List.filled_by(24, talk => Size(talk))
  rng.shuffle(edit talks)
  audience = talks.chunks(6).map(track => fan_of(track.map(talk => (talk, Size(16)))))
  planned = plan(open_problem(24, slot_count: 6, room_count: 4), audience)
  expect planned.lost_before_swaps > 0 and planned.lost == 0
}

test "when one clash can't be avoided, it's the cheapest" {
  audience = [fan_of([(0, 50), (2, 30), (1, 20)]), fan_of([(1, 60), (2, 40)])]
  planned = plan(open_problem(3, slot_count: 2, room_count: 2), audience)
  expect planned.lost_before_swaps == 30 and planned.lost == 20
  expect planned.slot_of[0] == planned.slot_of[1]
}

test "the last talk is left out, even if it's the only one that anyone wants" {
  planned = plan(open_problem(3, slot_count: 1, room_count: 2), [fan_of([(2, 100)])])
  expect planned.slot_of == [0, 0, none]
}
