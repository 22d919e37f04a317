// Works out what one talk adds to one slot, which is far quicker than adding up a whole timetable.
import ./board { Board, Problem }
import ./clashes { Attendee }

// `points` has a row for each attendee, with a column for each talk. `fans` lists those who care
// about each talk.
pub type Appeal { points: List<u8>, fans: List<List<Size>> }

pub fn Appeal.new(problem: Problem, audience: [Attendee]) -> Appeal {
  talk_count = problem.talks.size
  var points = List.filled(audience.size * talk_count, u8(0))
  var fans = List.filled(talk_count, List<Size>())
  for number, attendee in audience {
    for interest in attendee.interests {
      points[number * talk_count + interest.talk] = u8(interest.points)
      fans[interest.talk].push(number)
    }
  }

  Appeal { points, fans }
}

pub fn Appeal.average_fans(self) -> Int { @fans.sum(fans => fans.size) / max(1, @fans.size) }

// How many more points are kept in a slot with `talk` than without it. `leaving` is one of the
// slot's talks that doesn't count, such as the talk itself.
pub fn Appeal.added_by(self, board: Board, talk: Size, slot: Size, leaving: Size) -> Int {
  rivals = board.talks_in[slot].filter(rival => leaving != rival)
  var added = 0
  for fan in @fans[talk] {
    row = @points[fan * @fans.size..]
    var best = u8(0)
    for rival in rivals { best = max(best, row[rival]) }
    added += max(0, Int(row[talk]) - best)
  }

  added
}
