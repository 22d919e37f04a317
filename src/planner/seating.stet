// Decides which talks are placed, and gives each a first slot. It's never told anyone's points, so
// being left out says nothing about how popular a talk was.
//
// This is a maximum flow. Each talk in turn looks for a chain of placed talks that can shift along
// to make space for it, so a talk is only left out if an earlier one would have to be instead.
import ./board { Board, Problem }

pub fn seat(problem: Problem) -> Board {
  claim result.slot_of.size == problem.talks.size and result.talks_in.size == problem.slot_count

  // A speaker is only left with no talk at all if every slot that they could use is full.
  claim every talk in 0..problem.talks.size { speaks_unless_full(result, problem, talk) }

  // So if any talk could be placed, some talk is.
  claim every request in problem.talks {
    every slot in 0..problem.slot_count {
      if request.may_use.get(slot) == true and problem.room_count > 0 {
        any at in result.slot_of { at is not none }
      }
    }
  }

  var board = Board(problem)
  for talk in 0..problem.talks.size { seat_one(edit board, problem, talk) }
  board
}

// The talk's speaker has some talk placed, or else every slot that it may use is full.
spec fn speaks_unless_full(board: Board, problem: Problem, talk: Size) -> Bool {
  request = problem.talks.get(talk) else return false
  is_speaking = any other, at in board.slot_of {
    at is not none and problem.talks.get(other)?.speaker == request.speaker
  }

  is_speaking or every slot, here in board.talks_in {
    if request.may_use.get(slot) == true { here.size >= problem.room_count }
  }
}

// No talk is taken out, and no slot ends up with fewer.
spec fn only_adds(before: Board, after: Board) -> Bool {
  after.slot_of.size == before.slot_of.size
    and after.talks_in.size == before.talks_in.size
    and (every talk, at in before.slot_of { at is none or after.slot_of[talk] is not none })
    and every slot, here in before.talks_in { after.talks_in[slot].size >= here.size }
}

// Searches breadth first. Each talk that's reached could be pushed out of its slot by the one that
// `pushed_by` gives, so it needs another.
fn seat_one(edit board: Board, problem: Problem, newcomer: Size) {
  proved require board.slot_of.size == problem.talks.size
    and board.talks_in.size == problem.slot_count
  proved require newcomer < problem.talks.size
  claim only_adds(old board, board) and speaks_unless_full(board, problem, newcomer)

  var pushed_by = Map<Size, Size>(), waiting = Deque<Size>()
  var is_searched = List.filled(problem.slot_count, false)
  waiting.push_back(newcomer)
  while waiting.pop_front() is some(talk) {
    invariant waiting.items() == [newcomer] or speaks_unless_full(board, problem, newcomer)

    if emptiest_open_slot(board, problem, talk) is some(slot) {
      return shift_along(edit board, pushed_by, talk, slot)
    }

    for other in in_the_way(board, problem, talk, edit is_searched) {
      if pushed_by.has(other) { continue }
      pushed_by[other] = talk
      waiting.push_back(other)
    }
  }
}

pub fn emptiest_open_slot(board: Board, problem: Problem, talk: Size) -> Size? {
  proved require board.talks_in.size == problem.slot_count
  claim if result is none and talk < problem.talks.size { speaks_unless_full(board, problem, talk) }

  var open = List<Size>()
  for slot in 0..problem.slot_count {
    has_room = board.talks_in[slot].size < problem.room_count
    if has_room
        and problem.talks[talk].may_use[slot]
        and board.same_speaker_in(problem, talk, slot) is none {
      open.push(slot)
    }
  }

  open.min_by(slot => board.talks_in[slot].size)
}

// The talks whose place this one could take. Where its speaker already has a talk, that's the only
// one. A slot's talks are otherwise listed just once in a search.
pub fn in_the_way(
  board: Board,
  problem: Problem,
  talk: Size,
  edit is_searched: [Bool],
) -> List<Size> {
  var found = List<Size>()
  for slot in 0..problem.slot_count {
    if not problem.talks[talk].may_use[slot] { continue }
    if board.same_speaker_in(problem, talk, slot) is some(own) {
      found.push(own)
    } else if not is_searched[slot] {
      is_searched[slot] = true
      found.extend(board.talks_in[slot])
    }
  }

  found
}

// Moves the chain's last talk to the open slot, and each one before it to the slot that's freed.
fn shift_along(edit board: Board, pushed_by: Map<Size, Size>, last: Size, open_slot: Size) {
  claim only_adds(old board, board) and board.slot_of.get(last) is some(some(_))

  var talk = last, slot = open_slot
  loop {
    invariant talk == last or board.slot_of.get(last) is some(some(_))

    // Only the slot that's about to be filled may be one short.
    invariant every other, here in old board.talks_in {
      board.talks_in[other].size + Int(other == slot) >= here.size
    }

    freed = board.slot_of[talk]
    board.put(talk, slot)
    slot = freed else return
    talk = pushed_by.get(talk) else panic("only the newcomer had no slot")
  }
}
