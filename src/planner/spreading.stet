// Spreads the seated talks over the slots as evenly as they can be. It's never told anyone's
// points, so how many rivals a talk has says nothing about how popular it was.
//
// Until the slots are as even as can be, some chain of talks can shift along so that one slot
// loses a talk, and another that has at least two fewer gains one.
import ./board { Board, Problem }
import ./seating

pub fn even_out(problem: Problem, seated: Board) -> Board {
  proved require seated.talks_in.size == problem.slot_count
  claim result.places_same_talks(seated)

  // One pass is enough. No chain leads out of the slots that a failed search has reached, so no
  // later one changes them.
  var board = copy seated
  for size in reverse 2..=problem.room_count {
    while relieve(edit board, problem, size) {}
  }

  board
}

// Takes a talk from a slot that has `size` or more, and adds one to a slot with at most `size - 2`.
// Returns false if no chain does that. It searches as seating.stet does, but starts from all of the
// fuller slots' talks, which nothing pushes.
fn relieve(edit board: Board, problem: Problem, size: Int) -> Bool {
  proved require board.talks_in.size == problem.slot_count
  claim board.places_same_talks(old board)

  var pushed_by = Map<Size, Size?>(), waiting = Deque<Size>()
  var is_searched = List.filled(problem.slot_count, false)
  for talk, at in board.slot_of {
    if at is some(slot) and board.talks_in[slot].size >= size {
      pushed_by[talk] = none
      waiting.push_back(talk)
    }
  }

  while waiting.pop_front() is some(talk) {
    if seating.emptiest_open_slot(board, problem, talk) is some(slot)
        and board.talks_in[slot].size <= size - 2 {
      shift_along(edit board, pushed_by, talk, slot)
      return true
    }

    for other in seating.in_the_way(board, problem, talk, edit is_searched) {
      if pushed_by.has(other) { continue }
      pushed_by[other] = talk
      waiting.push_back(other)
    }
  }

  false
}

// Moves the chain's last talk to the open slot, and each one before it to the slot that's freed.
fn shift_along(edit board: Board, pushed_by: Map<Size, Size?>, last: Size, open_slot: Size) {
  claim board.places_same_talks(old board)

  var talk = last, slot = open_slot
  loop {
    freed = board.slot_of[talk] else panic("only placed talks are in a chain")
    board.put(talk, slot)
    talk = pushed_by[talk] else return
    slot = freed
  }
}
