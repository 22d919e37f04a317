// Chooses a slot for each talk: first by seating them all, and then by swapping them.
import ./board { Problem }
import ./clashes { Attendee }
import ./seating
import ./swapping

// `slot_of` is none for a talk that's unplaced. The points are totals over everyone.
pub data Plan { slot_of: List<Size?>, at_stake: Int, lost_before_swaps: Int, lost: Int }

pub fn plan(problem: Problem, audience: [Attendee]) -> Plan {
  // Which talks are placed is settled by `seat`, which isn't given the audience.
  spec seated = seating.seat(problem).slot_of
  claim result.slot_of.size == seated.size
  claim every talk in 0..seated.size { (result.slot_of[talk] is none) == (seated[talk] is none) }

  claim clashes.points_lost(audience, result.slot_of) <= clashes.points_lost(audience, seated)
  claim result.lost == clashes.points_lost(audience, result.slot_of)
  claim result.lost_before_swaps == clashes.points_lost(audience, seated)

  // Every slot that it names is real.
  claim every at in result.slot_of {
    if at is some(slot) { slot < problem.slot_count }
  }

  start = seating.seat(problem)
  swapped = swapping.improve(problem, audience, start)
  lost_before_swaps = clashes.points_lost(audience, start.slot_of)
  lost = clashes.points_lost(audience, swapped.slot_of)
  Plan {
    slot_of: if lost < lost_before_swaps { swapped.slot_of } else { start.slot_of },
    at_stake: clashes.points_at_stake(audience, start.slot_of),
    lost_before_swaps,
    lost: min(lost, lost_before_swaps),
  }
}
