import random
import ./board { Request }
import ./seating { is_valid }

// A small timetable that's nearly full, in which the newcomers can make few slots. A talk's home is
// always one that it may use.
fn drawn_repair(edit rng: random.Rng) -> (Problem, List<Background>) {
  (slot_count, room_count) = (2 + rng.below(4), 1 + rng.below(2))
  var problem = Problem { talks: [], slot_count, room_count }, backgrounds = List<Background>()
  for _ in 0..min(slot_count * room_count + rng.below(2), 8) {
    (speaker, seat) =
      (rng.below(7), Seat { slot: rng.below(slot_count), room: rng.below(room_count) })
    var is_free = rng.chance(0.9)
    for other, it in backgrounds {
      is_own = problem.talks[other].speaker == speaker
      if it.home == seat or (is_own and it.home?.slot == seat.slot) { is_free = false }
    }

    may_use =
      List.filled_by(slot_count, slot => (is_free and slot == seat.slot) or rng.chance(0.35))
    problem.talks.push(Request { speaker, may_use })
    backgrounds.push(Background {
      subject: 0,
      home: if is_free { seat } else { none },
      announced_slot: none,
    })
  }

  (problem, backgrounds)
}

// Tries every way to place the wanted talks that come after those in `so_far`, and returns the
// fewest that can be away from home, or none if there's no way.
fn fewest_disturbed(
  problem: Problem,
  backgrounds: [Background],
  is_wanted: [Bool],
  so_far: List<Size?>,
) -> Int? {
  if not is_valid(problem, so_far) { return none }
  if so_far.size == is_wanted.size { return 0 }
  if not is_wanted[so_far.size] {
    return fewest_disturbed(problem, backgrounds, is_wanted, so_far + [none])
  }

  var counts = List<Int>()
  for slot in 0..problem.slot_count {
    rest = fewest_disturbed(problem, backgrounds, is_wanted, so_far + [some(slot)]) else continue
    counts.push(rest + Int(backgrounds[so_far.size].home is some(home) and home.slot != slot))
  }

  counts.min()
}

fn expect_best_repair(problem: Problem, backgrounds: [Background]) {
  seats = repair(problem, backgrounds)
  expect is_valid(problem, seats.map(seat => seat?.slot))
  taken = seats.filter_map(seat => seat)
  expect Set.of(taken).size == taken.size and taken.all(seat => seat.room < problem.room_count)

  var is_wanted = backgrounds.map(it => it.home is not none), disturbed = 0
  for talk, it in backgrounds {
    if it.home is none {
      is_wanted[talk] = true
      is_wanted[talk] = fewest_disturbed(problem, backgrounds, is_wanted, []) is not none
    } else if seats[talk] != it.home {
      disturbed += 1
    }
  }

  expect seats.map(seat => seat is not none) == is_wanted
  expect fewest_disturbed(problem, backgrounds, is_wanted, []) == disturbed
}

test "newcomers get in by turn if they can, and no way would disturb fewer talks" (seed: u32) {
  var rng = random.new(seed)
  for _ in 0..10 {
    (problem, backgrounds) = drawn_repair(edit rng)
    expect_best_repair(problem, backgrounds)
  }
}

// Each talk is the slots that it may use, and its home. They all have different speakers.
fn repaired(
  slot_count: Size,
  room_count: Size,
  talks: [([Int], (Size, Size)?)],
) -> List<(Size, Size)?> {
  requests = List.filled_by(talks.size, speaker => Request {
    speaker,
    may_use: List.filled_by(slot_count, slot => talks[speaker].0.has(slot)),
  })

  backgrounds = talks.map(((_, home)) => Background {
    subject: 0,
    home: home.map(((slot, room)) => Seat { slot, room }),
    announced_slot: none,
  })

  seats = repair(Problem { talks: requests, slot_count, room_count }, backgrounds)
  seats.map(found => found.map(seat => (seat.slot, seat.room)))
}

test "two newcomers move again, to spare a talk that was there before" {
  seats = repaired(5, 1, [([3, 4], (3, 0)), ([0, 1], none), ([1, 2], none), ([0, 3], none)])
  expect seats == [(3, 0), (1, 0), (2, 0), (0, 0)]
}

// The first newcomer sends talk 0 to slot 1. The second needs that, so talk 1 goes instead.
test "a talk that was moved for one newcomer gets its own room back, if another has to move anyway" {
  seats = repaired(3, 2, [
    ([0, 1], (0, 0)),
    ([0, 2], (0, 1)),
    ([], (1, 0)),
    ([], (2, 0)),
    ([0], none),
    ([1], none),
  ])

  expect seats == [(0, 0), (2, 1), (1, 0), (2, 0), (0, 1), (1, 1)]
}
