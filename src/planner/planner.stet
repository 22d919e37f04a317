// Chooses a slot for each talk: first by seating them all, then by spreading them evenly, and then
// by swapping them.
import ./board { Problem, talks_at }
import ./clashes { Attendee }
import ./seating
import ./spreading
import ./swapping

// Returns each talk's slot, or none for one that's unplaced.
pub fn plan(problem: Problem, audience: [Attendee]) -> List<Size?> {
  // Which talks are placed is settled by `seat`, which isn't given the audience.
  spec seated = seating.seat(problem).slot_of
  claim result.size == seated.size
  claim every talk in 0..seated.size { (result[talk] is none) == (seated[talk] is none) }

  // How many talks each slot has, which anyone can count, is settled without it too.
  spec spread = spreading.even_out(problem, seating.seat(problem)).slot_of
  claim every slot in 0..problem.slot_count { talks_at(result, slot) == talks_at(spread, slot) }

  claim clashes.points_lost(audience, result) <= clashes.points_lost(audience, spread)

  // Every slot that it names is real.
  claim every at in result {
    if at is some(slot) { slot < problem.slot_count }
  }

  start = spreading.even_out(problem, seating.seat(problem))
  swapped = swapping.improve(problem, audience, start)
  lost_before_swaps = clashes.points_lost(audience, start.slot_of)
  lost = clashes.points_lost(audience, swapped.slot_of)
  if lost < lost_before_swaps { swapped.slot_of } else { start.slot_of }
}
