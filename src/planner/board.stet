// What the planner works on. It knows talks, speakers and slots only by their numbers, and has no
// rooms but a count of them.

// `may_use` has an entry for each slot.
pub data Request { speaker: Size, may_use: List<Bool> }

// If the talks don't all fit, earlier ones have priority.
pub data Problem { talks: List<Request>, slot_count: Size, room_count: Size }

// Where the talks are so far, both by talk and by slot.
pub type Board { pub readonly slot_of: List<Size?>, pub readonly talks_in: List<List<Size>> }
  // The two agree: a placed talk is listed just once, under its own slot.
  claim every at in @slot_of {
    if at is some(slot) { slot < @talks_in.size }
  }
  claim every slot, here in @talks_in {
    every talk: Size {
      here.count_of(talk) == Int(@slot_of.get(talk) == some(some(slot)))
    }
  }
  claim every slot, here in @talks_in { here.size == talks_at(@slot_of, slot) }

pub spec fn talks_at(slot_of: [Size?], slot: Int) -> Int { slot_of.count(at => at == slot) }

pub fn Board.new(problem: Problem) -> Board {
  Board {
    slot_of: List.filled(problem.talks.size, none),
    talks_in: List.filled(problem.slot_count, []),
  }
}

// Places a talk, or moves it if it's already placed.
pub fn Board.put(edit self, talk: Size, slot: Size) {
  claim @slot_of == (old @slot_of).with_item_at(talk, some(slot))
  claim @talks_in.size == old @talks_in.size

  if @slot_of[talk] is some(old_slot) {
    spec here = @talks_in[old_slot]
    prove here.count(other => other != talk) == here.size - here.count_of(talk)
    @talks_in[old_slot].retain(other => other != talk)
    prove @talks_in[old_slot].size == here.size - 1
  }

  @slot_of[talk] = slot
  @talks_in[slot].push(talk)
}

// Gives each of two placed talks the other's slot.
pub fn Board.trade(edit self, talk: Size, partner: Size) {
  claim @places_same_talks(old self) and @fills_slots_like(old self)

  (some(from), some(to)) =
    (@slot_of[talk], @slot_of[partner]) else panic("only placed talks can trade")
  @put(talk, to)
  @put(partner, from)
}

pub spec fn Board.fills_slots_like(self, other: Board) -> Bool {
  every slot in 0..@talks_in.size { talks_at(@slot_of, slot) == talks_at(other.slot_of, slot) }
}

pub spec fn Board.places_same_talks(self, other: Board) -> Bool {
  @slot_of.size == other.slot_of.size
    and @talks_in.size == other.talks_in.size
    and every talk in 0..@slot_of.size { (@slot_of[talk] is none) == (other.slot_of[talk] is none) }
}

// The talk that this one's speaker is giving in a slot, if any.
pub fn Board.same_speaker_in(self, problem: Problem, talk: Size, slot: Size) -> Size? {
  speaker = problem.talks[talk].speaker
  @talks_in[slot].first_where(other => problem.talks[other].speaker == speaker)
}
