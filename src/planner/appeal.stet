// Works out what one talk adds to one slot, which is far quicker than adding up a whole timetable.
import ../../share/limits { point_budget }
import ./board { Board, Problem }
import ./clashes { Attendee }

// Giving a talk or being away outweighs any wish, as if it had more points than anyone can give.
const commitment = point_budget + 1

// `points` has a row for each attendee, with a column for each talk and then one for being away in
// each slot. `fans` lists those who care about each talk.
pub type Appeal { row_size: Size, points: List<u8>, fans: List<List<Size>> }

pub fn Appeal.new(problem: Problem, audience: [Attendee]) -> Appeal {
  talk_count = problem.talks.size
  row_size = talk_count + problem.slot_count
  var points = List.filled(audience.size * row_size, u8(0))
  var fans = List.filled(talk_count, List<Size>())
  for number, attendee in audience {
    edit row = points[number * row_size..]
    for interest in attendee.interests { row[interest.talk] = u8(interest.points) }
    for talk in attendee.own_talks { row[talk] = commitment }
    for slot in attendee.away_slots { row[talk_count + slot] = commitment }
    for talk in 0..talk_count {
      if row[talk] > 0 { fans[talk].push(number) }
    }
  }

  Appeal { row_size, points, fans }
}

pub fn Appeal.average_fans(self) -> Int { @fans.sum(fans => fans.size) / max(1, @fans.size) }

// How many more points are kept in a slot with `talk` than without it. `leaving` is one of the
// slot's talks that doesn't count, such as the talk itself.
pub fn Appeal.added_by(self, board: Board, talk: Size, slot: Size, leaving: Size?) -> Int {
  rivals = board.talks_in[slot].filter(rival => leaving != rival)
  var added = 0
  for fan in @fans[talk] {
    row = @points[fan * @row_size..]
    var best = row[@fans.size + slot]
    for rival in rivals { best = max(best, row[rival]) }
    added += max(0, Int(row[talk]) - best)
  }

  added
}
