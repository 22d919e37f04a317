// Spreads the seated talks over the slots as evenly as they can be. It's never told anyone's
// points, so how many rivals a talk has says nothing about how popular it was.
//
// Until the slots are as even as can be, some chain of talks can move along so that one slot
// loses a talk, and another that has at least two fewer gains one.
import ./board { Board, Problem }
import ./chains

pub fn even_out(problem: Problem, seated: Board) -> Board {
  proved require seated.talks_in.size == problem.slot_count
  claim result.places_same_talks(seated)

  // One pass is enough. No chain leads out of the slots that a failed search has reached, so no
  // later one changes them.
  var board = copy seated
  for size in reverse 2..=problem.room_count {
    while relieve(edit board, problem, size) {}
  }

  board
}

// Takes a talk from a slot that has `size` or more, and adds one to a slot with at most `size - 2`.
// Returns false if no chain does that.
fn relieve(edit board: Board, problem: Problem, size: Int) -> Bool {
  proved require board.talks_in.size == problem.slot_count
  claim board.places_same_talks(old board)

  var crowded = List<Size>()
  for talk, at in board.slot_of {
    if at is some(slot) and board.talks_in[slot].size >= size { crowded.push(talk) }
  }

  chains.move_shortest(edit board, problem, crowded, fewer_than: size - 1)
}
