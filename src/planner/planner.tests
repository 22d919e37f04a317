import random
import ./board { Request }
import ./clashes { drawn_audience, fan_of, points_at_stake, points_lost }
import ./seating { drawn_problem, is_valid, seat }

// Each talk has its own speaker, who can make any slot.
fn open_problem(talk_count: Size, slot_count: Size, room_count: Size) -> Problem {
  talks = List.filled_by(talk_count, speaker => Request {
    speaker,
    may_use: List.filled(slot_count, true),
  })

  Problem { talks, slot_count, room_count }
}

// The points that are lost before swapping, and after.
fn losses(problem: Problem, audience: [Attendee]) -> (Int, Int) {
  unswapped = spreading.even_out(problem, seat(problem)).slot_of
  (points_lost(audience, unswapped), points_lost(audience, plan(problem, audience)))
}

test "a plan keeps the rules, and loses no more than it did before swapping" (seed: u32) {
  var rng = random.new(seed)
  problem = drawn_problem(edit rng)
  audience = drawn_audience(problem, edit rng)
  planned = plan(problem, audience)
  expect is_valid(problem, planned)
  (before, after) = losses(problem, audience)
  expect 0 <= after <= before <= points_at_stake(audience, planned)
}

test "if any talk can go anywhere, no slot has two more talks than another" (seed: u32) {
  var rng = random.new(seed)
  problem = open_problem(rng.below(13), slot_count: 1 + rng.below(5), room_count: rng.below(5))
  var audience = drawn_audience(problem, edit rng)

  // Whatever runs beside the first talk loses points, so it would pay to leave that alone.
  for talk in 1..problem.talks.size { audience.push(fan_of([(0, 60), (talk, 40)])) }
  planned = plan(problem, audience)
  sizes = List.filled_by(problem.slot_count, slot => planned.count(at => at == slot)).sorted()
  expect sizes[sizes.size - 1] <= sizes[0] + 1
}

fn fullest_first(problem: Problem, slot_of: [Size?]) -> List<Int> {
  List.filled_by(problem.slot_count, slot => slot_of.count(at => at == slot)).sorted().reversed()
}

// Tries every way to place the same talks as `planned`, after those in `so_far`.
fn most_even(problem: Problem, planned: [Size?], so_far: List<Size?>) -> List<Int>? {
  if not is_valid(problem, so_far) { return none }
  if so_far.size == planned.size { return fullest_first(problem, so_far) }
  if planned[so_far.size] is none { return most_even(problem, planned, so_far + [none]) }
  all_slots = List.filled_by(problem.slot_count, slot => slot)
  all_slots.filter_map(slot => most_even(problem, planned, so_far + [some(slot)])).min()
}

test "no timetable of the same talks is more even than the plan" (seed: u32) {
  var rng = random.new(seed)
  for _ in 0..10 {
    problem = drawn_problem(edit rng)
    planned = plan(problem, drawn_audience(problem, edit rng))
    expect is_valid(problem, planned)
    expect fullest_first(problem, planned) == most_even(problem, planned, [])
  }
}

test "four audiences who each want six talks all hear every one" {
  var rng = random.new(each(1, 2, 3)), talks = List.filled_by(24, talk => Size(talk))
  rng.shuffle(edit talks)
  audience = talks.chunks(6).map(track => fan_of(track.map(talk => (talk, Size(16)))))
  (before, after) = losses(open_problem(24, slot_count: 6, room_count: 4), audience)
  expect before > 0 and after == 0
}

test "when one clash can't be avoided, it's the cheapest" {
  audience = [fan_of([(0, 50), (2, 30), (1, 20)]), fan_of([(1, 60), (2, 40)])]
  problem = open_problem(3, slot_count: 2, room_count: 2)
  expect losses(problem, audience) == (30, 20)
  planned = plan(problem, audience)
  expect planned[0] == planned[1]
}

test "the last talk is left out, even if it's the only one that anyone wants" {
  planned = plan(open_problem(3, slot_count: 1, room_count: 2), [fan_of([(2, 100)])])
  expect planned == [0, 0, none]
}
