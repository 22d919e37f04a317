// Decides which talks are placed, and gives each a first slot. It's never told anyone's points, so
// being left out says nothing about how popular a talk was.
//
// This is a maximum flow. Each talk in turn looks for a chain of placed talks that can move along
// to make space for it, so a talk is only left out if an earlier one would have to be instead.
import ./board { Board, Problem }
import ./chains { speaks_unless_full }

pub fn seat(problem: Problem) -> Board {
  claim result.slot_of.size == problem.talks.size and result.talks_in.size == problem.slot_count

  // A speaker is only left with no talk at all if every slot that they could use is full.
  claim every talk in 0..problem.talks.size { speaks_unless_full(result, problem, talk) }

  // So if any talk could be placed, some talk is.
  claim every request in problem.talks {
    every slot in 0..problem.slot_count {
      if request.may_use.get(slot) == true and problem.room_count > 0 {
        any at in result.slot_of { at is not none }
      }
    }
  }

  var board = Board(problem)
  for talk in 0..problem.talks.size {
    invariant every later in talk..problem.talks.size { board.slot_of.get(later) is some(none) }

    _ = chains.move_shortest(edit board, problem, [talk], fewer_than: problem.room_count)
  }

  board
}
