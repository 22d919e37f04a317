// The search behind both seating and spreading. In a chain, each talk takes the next one's place,
// and the last goes to a slot that has a free room.
import ./board { Board, Problem }

// Finds a shortest chain that begins with one of `starters` and ends in a slot that has fewer than
// `fewer_than` talks, and moves its talks along. Returns false if there's none.
pub fn move_shortest(
  edit board: Board,
  problem: Problem,
  starters: [Size],
  fewer_than: Int,
) -> Bool {
  proved require board.talks_in.size == problem.slot_count
  claim places_only(old board, board, starters)
  claim if are_unplaced(old board, starters) { leaves_no_slot_shorter(old board, board) }

  // A lone starter that may take any free room isn't turned away while it could have one.
  claim if starters is [only] and only < problem.talks.size and fewer_than >= problem.room_count {
    speaks_unless_full(board, problem, only)
  }

  // Each talk that's been reached, and the one that would take its place. A starter has none.
  var pushed_by = Map<Size, Size?>(), waiting = Deque<Size>()
  var is_searched = List.filled(problem.slot_count, false)
  for done, talk in starters {
    invariant waiting.items() == starters[..done] and begins_with(pushed_by, starters)

    pushed_by[talk] = none
    waiting.push_back(talk)
  }

  while waiting.pop_front() is some(talk) {
    invariant begins_with(pushed_by, starters)
    invariant if starters is [only]
        and only < problem.talks.size
        and fewer_than >= problem.room_count {
      waiting.items() == [only] or speaks_unless_full(board, problem, only)
    }

    if emptiest_open_slot(board, problem, talk) is some(slot)
        and board.talks_in[slot].size < fewer_than {
      move_along(edit board, pushed_by, talk, slot)
      return true
    }

    for other in in_the_way(board, problem, talk, edit is_searched) {
      if pushed_by.has(other) { continue }
      pushed_by[other] = talk
      waiting.push_back(other)
    }
  }

  false
}

fn emptiest_open_slot(board: Board, problem: Problem, talk: Size) -> Size? {
  proved require board.talks_in.size == problem.slot_count
  claim if result is none and talk < problem.talks.size { speaks_unless_full(board, problem, talk) }
  claim if result is some(slot) {
    slot < problem.slot_count and board.talks_in[slot].size < problem.room_count
  }

  var open = List<Size>()
  for slot in 0..problem.slot_count {
    has_room = board.talks_in[slot].size < problem.room_count
    if has_room
        and problem.talks[talk].may_use[slot]
        and board.same_speaker_in(problem, talk, slot) is none {
      open.push(slot)
    }
  }

  open.min_by(slot => board.talks_in[slot].size)
}

// The talks whose place this one could take. Where its speaker already has a talk, that's the only
// one. A slot's talks are otherwise listed just once in a search.
fn in_the_way(board: Board, problem: Problem, talk: Size, edit is_searched: [Bool]) -> List<Size> {
  var found = List<Size>()
  for slot in 0..problem.slot_count {
    if not problem.talks[talk].may_use[slot] { continue }
    if board.same_speaker_in(problem, talk, slot) is some(own) {
      found.push(own)
    } else if not is_searched[slot] {
      is_searched[slot] = true
      found.extend(board.talks_in[slot])
    }
  }

  found
}

// Moves the chain's last talk to the open slot, and each one before it to the slot that's freed.
fn move_along(edit board: Board, pushed_by: Map<Size, Size?>, last: Size, open_slot: Size) {
  spec starters = pushed_by.keys().filter(talk => pushed_by.get(talk) is some(none))
  claim places_only(old board, board, starters) and board.slot_of.get(last) is some(some(_))
  claim if are_unplaced(old board, starters) { leaves_no_slot_shorter(old board, board) }

  var talk = last, slot = open_slot
  loop {
    invariant talk == last or board.slot_of.get(last) is some(some(_))
    invariant board.places_same_talks(old board)

    // Only the slot that's about to be filled may be one short.
    invariant every other, here in old board.talks_in {
      board.talks_in[other].size + Int(other == slot) >= here.size
    }

    freed = board.slot_of[talk]
    board.put(talk, slot)
    talk = pushed_by[talk] else return
    slot = freed else panic("only a starter can be unplaced")
  }
}

// Only these talks are pushed by no other.
spec fn begins_with(pushed_by: Map<Size, Size?>, starters: [Size]) -> Bool {
  every talk, pusher in pushed_by { pusher is not none or starters.has(talk) }
}

spec fn are_unplaced(board: Board, talks: [Size]) -> Bool {
  every talk in talks { board.slot_of.get(talk) is some(none) }
}

// No talk is taken out, and only one of these can be put in.
spec fn places_only(before: Board, after: Board, talks: [Size]) -> Bool {
  after.slot_of.size == before.slot_of.size
    and after.talks_in.size == before.talks_in.size
    and every talk, at in before.slot_of {
      if after.slot_of[talk] is none { at is none } else { at is not none or talks.has(talk) }
    }
}

spec fn leaves_no_slot_shorter(before: Board, after: Board) -> Bool {
  every slot, here in before.talks_in { after.talks_in[slot].size >= here.size }
}

// The talk's speaker has some talk placed, or else every slot that it may use is full.
pub spec fn speaks_unless_full(board: Board, problem: Problem, talk: Size) -> Bool {
  request = problem.talks.get(talk) else return false
  is_speaking = any other, at in board.slot_of {
    at is not none and problem.talks.get(other)?.speaker == request.speaker
  }

  is_speaking or every slot, here in board.talks_in {
    if request.may_use.get(slot) == true { here.size >= problem.room_count }
  }
}
