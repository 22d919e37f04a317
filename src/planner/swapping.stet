// Swaps talks between slots, so that fewer points are lost to clashes.
//
// It tries swaps at random. At first it also accepts some that make things a little worse, which
// gets it out of dead ends, and it grows stricter until it accepts none. The seed is fixed, so the
// same wishes always give the same timetable.
import random
import ./appeal { Appeal }
import ./board { Board, Problem }
import ./clashes { Attendee }

// A talk goes to another slot, and trades places with `partner`. It never takes an empty room,
// since that would clear the slot around a much wanted talk, and anyone can count a talk's rivals.
data Swap { talk: Size, from: Size, to: Size, partner: Size }

// Each possible swap gets about this many tries, unless that would look up more points than the
// limit. That keeps the largest build to about a second.
const tries_per_swap = 300
const max_lookups = 700_000_000

// The most points that a swap may lose, at first. This did well on made-up meetings of every size.
const first_tolerance = 25

pub fn improve(problem: Problem, audience: [Attendee], start: Board) -> Board {
  // Swapping never places a talk, and never leaves one out.
  claim result.places_same_talks(start)

  // Nor does it change how many talks a slot has.
  claim result.fills_slots_like(start)

  var board = copy start, rng = random.new(1)
  if problem.talks.is_empty() { return board }
  appeal = Appeal(problem, audience)
  tries = count_tries(problem, appeal)
  for done in 0..tries {
    swap = draw_swap(problem, board, edit rng) else continue
    gain = points_gained(appeal, board, swap)
    if gain >= -tolerance(done, tries, edit rng) { board.trade(swap.talk, swap.partner) }
  }

  board
}

fn count_tries(problem: Problem, appeal: Appeal) -> Int {
  swaps = problem.talks.size * problem.slot_count * problem.room_count

  // Even for a talk that nobody wants, a try takes about as long as two fans' lookups.
  lookups_per_try = 4 * (appeal.average_fans() + 2) * (problem.room_count + 1)
  min(swaps * tries_per_swap, max_lookups / lookups_per_try)
}

// How many points a swap may lose. It's 0 for the last fifth of the tries.
fn tolerance(done: Int, tries: Int, edit rng: random.Rng) -> Int {
  heat = max(0, tries * 4 / 5 - done)
  rng.below(1 + first_tolerance * heat / (tries * 4 / 5 + 1))
}

// Gives none if what's drawn is an empty room, or would break a rule.
fn draw_swap(problem: Problem, board: Board, edit rng: random.Rng) -> Swap? {
  talk = rng.below(problem.talks.size)
  from = try board.slot_of[talk]
  to = rng.below(problem.slot_count)
  partner = try board.talks_in[to].get(rng.below(problem.room_count))
  if to == from or not may_enter(problem, board, talk, to, leaving: partner) { return none }
  if not may_enter(problem, board, partner, from, leaving: talk) { return none }

  Swap { talk, from, to, partner }
}

fn may_enter(problem: Problem, board: Board, talk: Size, slot: Size, leaving: Size) -> Bool {
  own = board.same_speaker_in(problem, talk, slot)
  problem.talks[talk].may_use[slot] and (own is none or own == leaving)
}

fn points_gained(appeal: Appeal, board: Board, swap: Swap) -> Int {
  appeal.added_by(board, swap.talk, swap.to, leaving: swap.partner)
    - appeal.added_by(board, swap.talk, swap.from, leaving: swap.talk)
    + appeal.added_by(board, swap.partner, swap.from, leaving: swap.talk)
    - appeal.added_by(board, swap.partner, swap.to, leaving: swap.partner)
}
