import random
import ./board { Request }

// A small, crowded problem, in which speakers often have several talks and few slots.
pub fn drawn_problem(edit rng: random.Rng) -> Problem {
  (slot_count, room_count) = (rng.below(5), rng.below(4))
  talks = List.filled_by(rng.below(9), _ => Request {
    speaker: rng.below(5),
    may_use: List.filled_by(slot_count, _ => rng.chance(0.6)),
  })

  Problem { talks, slot_count, room_count }
}

// The timetable's rules, written plainly.
pub fn is_valid(problem: Problem, slot_of: [Size?]) -> Bool {
  for talk, place in slot_of {
    slot = place else continue
    if not problem.talks[talk].may_use[slot] { return false }
    if slot_of.count(other => other == slot) > problem.room_count { return false }
    for other in 0..talk {
      same_speaker = problem.talks[other].speaker == problem.talks[talk].speaker
      if same_speaker and slot_of[other] == slot { return false }
    }
  }

  true
}

// Tries every way to place the wanted talks that come after those in `so_far`.
fn can_place(problem: Problem, is_wanted: [Bool], so_far: List<Size?>) -> Bool {
  if not is_valid(problem, so_far) { return false }
  if so_far.size == is_wanted.size { return true }
  if not is_wanted[so_far.size] { return can_place(problem, is_wanted, so_far + [none]) }
  for slot in 0..problem.slot_count {
    if can_place(problem, is_wanted, so_far + [some(slot)]) { return true }
  }

  false
}

test "a talk is left out only if no timetable has it along with the earlier ones" (seed: u32) {
  var rng = random.new(seed)
  problem = drawn_problem(edit rng)
  slot_of = seat(problem).slot_of
  expect slot_of.size == problem.talks.size and is_valid(problem, slot_of)

  is_placed = slot_of.map(slot => slot is not none)
  for talk in 0..slot_of.size {
    if not is_placed[talk] {
      expect not can_place(problem, is_placed[..talk] + [true], [])
    }
  }
}

test "two talks move along to make space for a third" {
  talks: List<Request> = [
    Request { speaker: 0, may_use: [true, true, false] },
    Request { speaker: 1, may_use: [false, true, true] },
    Request { speaker: 2, may_use: [true, false, false] },
  ]

  expect seat(Problem { talks, slot_count: 3, room_count: 1 }).slot_of == [1, 2, 0]
}
