// Fits more talks into a timetable that's in use, and disturbs as few of the others as it can. It's
// never told anyone's points.
//
// This is a flow of least cost, where a talk costs 1 if it ends up away from its home. Each
// newcomer takes the cheapest chain of moves that makes a place for it, so the total stays the
// least that could be for the talks that are in.
import ./board { Board, Problem }

pub data Seat { slot: Size, room: Size }

// `home` is where it was before the repair, and is none for a newcomer.
pub data Background { subject: Int, home: Seat?, announced_slot: Size? }

// Returns each talk's seat. `backgrounds` has an entry for each of the problem's talks. Newcomers
// are taken in order, and a talk that may use no slot stays as it is. Slots are in order of time.
pub fn repair(problem: Problem, backgrounds: [Background]) -> List<Seat?> {
  var layout = Layout {
    problem,
    backgrounds,
    board: Board(problem),
    room_of: List.filled(backgrounds.size, 0),
  }

  for talk, background in backgrounds {
    if background.home is some(home) { layout.put(talk, home.slot) }
  }

  for talk, background in backgrounds {
    if background.home is not none { continue }
    if layout.best_free_slot(talk) is some(slot) {
      layout.put(talk, slot)
    } else {
      for (mover, slot) in layout.cheapest_chain(talk) { layout.put(mover, slot) }
    }
  }

  List.filled_by(backgrounds.size, talk => layout.seat_of(talk))
}

// `room_of` means nothing for a talk that's unplaced.
type Layout { problem: read Problem, backgrounds: [Background], board: Board, room_of: List<Size> }

fn Layout.seat_of(self, talk: Size) -> Seat? {
  Seat { slot: try @board.slot_of[talk], room: @room_of[talk] }
}

fn Layout.has_room(self, slot: Size) -> Bool { @board.talks_in[slot].size < @problem.room_count }

fn Layout.talk_in(self, slot: Size, room: Size) -> Size? {
  @board.talks_in[slot].first_where(talk => @room_of[talk] == room)
}

// The talk takes the slot's first free room. If it has come home, it gets its own room back, and
// any talk that had been given that takes the free one.
fn Layout.put(edit self, talk: Size, slot: Size) {
  var free: Size = 0
  while @talk_in(slot, free) is not none { free += 1 }
  @room_of[talk] = free
  if @backgrounds[talk].home is some(home) and home.slot == slot {
    if @talk_in(slot, home.room) is some(lodger) { @room_of[lodger] = free }
    @room_of[talk] = home.room
  }

  @board.put(talk, slot)
}

fn Layout.best_free_slot(self, talk: Size) -> Size? {
  var free = List<Size>()
  for slot, may_use in @problem.talks[talk].may_use {
    if may_use and @has_room(slot) and @board.same_speaker_in(@problem, talk, slot) is none {
      free.push(slot)
    }
  }

  Background { subject, announced_slot, .. } = @backgrounds[talk]
  free.min_by(slot => {
    here = @board.talks_in[slot]
    same_subject = here.count(other => @backgrounds[other].subject == subject)
    (announced_slot != slot, same_subject, here.size, slot)
  })
}

// The cheapest chain so far that ends with `mover` going to some slot. It costs the change in how
// many talks are away from home, and then its number of moves.
data Way { mover: Size, cost: (Int, Int) }

fn Way.beats(self, known: Way?) -> Bool { known is not some(other) or @cost < other.cost }

// Returns each talk that has to move and its new slot, last first, so that each slot has room by
// its turn. There are none if the newcomer can't be fitted in.
//
// A talk that goes home again lowers the cost, so a talk is searched afresh whenever a cheaper way
// to push it out is found. That ends, since no round of moves could lower the total by itself.
fn Layout.cheapest_chain(self, newcomer: Size) -> List<(Size, Size)> {
  var pushed: List<Way?> = List.filled(@backgrounds.size, none)
  var entered: List<Way?> = List.filled(@problem.slot_count, none)
  var waiting = Deque<Size>()
  waiting.push_back(newcomer)
  while waiting.pop_front() is some(mover) {
    (disturbed, moves) = pushed[mover]?.cost else (0, 0)
    for slot, may_use in @problem.talks[mover].may_use {
      if not may_use or @board.slot_of[mover] == slot { continue }
      way = Way { mover, cost: (disturbed + @cost_of_move(mover, slot), moves + 1) }
      if @board.same_speaker_in(@problem, mover, slot) is some(own) {
        push_out(own, way, edit pushed, edit waiting)
      } else if way.beats(entered[slot]) {
        entered[slot] = way
        if @has_room(slot) { continue }
        for other in @board.talks_in[slot] { push_out(other, way, edit pushed, edit waiting) }
      }
    }
  }

  var ends = List<(Way, Size)>()
  for slot, found in entered {
    if found is some(way) and @has_room(slot) { ends.push((way, slot)) }
  }

  (last, open_slot) = ends.min_by(((way, _)) => way.cost) else return []
  var chain: List<(Size, Size)> = [(last.mover, open_slot)], mover = last.mover
  while pushed[mover] is some(way) and @board.slot_of[mover] is some(freed) {
    chain.push((way.mover, freed))
    mover = way.mover
  }

  chain
}

fn push_out(talk: Size, way: Way, edit pushed: [Way?], edit waiting: Deque<Size>) {
  if not way.beats(pushed[talk]) { return }
  pushed[talk] = way
  waiting.push_back(talk)
}

// This is 1 for a talk that leaves its home, -1 for one that returns, and 0 for any other.
fn Layout.cost_of_move(self, talk: Size, slot: Size) -> Int {
  home = @backgrounds[talk].home else return 0
  Int(slot != home.slot) - Int(@board.slot_of[talk] != home.slot)
}
