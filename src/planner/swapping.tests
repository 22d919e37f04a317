import ./clashes { drawn_audience, points_lost }
import ./seating { drawn_problem, is_valid, seat }

test "each swap keeps the rules, and gains just what a full count says" (seed: u32) {
  var rng = random.new(seed)
  problem = drawn_problem(edit rng)
  if problem.talks.is_empty() { return }
  audience = drawn_audience(problem, edit rng)
  appeal = Appeal(problem, audience)
  var board = seat(problem)
  for _ in 0..20 {
    swap = draw_swap(problem, board, edit rng) else continue
    expected = points_lost(audience, board.slot_of) - points_gained(appeal, board, swap)
    board.trade(swap.talk, swap.partner)
    expect points_lost(audience, board.slot_of) == expected and is_valid(problem, board.slot_of)
  }
}
