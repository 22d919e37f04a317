// Works out what one talk adds to one slot, which is far quicker than adding up a whole timetable.
import ../../share/limits { point_budget }
import ./clashes { Attendee }

// A speaker always goes to their own talk, as if they had given it more than anyone can.
const own_talk_points = point_budget + 1

// `points` has a row for each attendee, and `fans` lists those who care about each talk.
pub type Appeal { talk_count: Size, points: List<u8>, fans: List<List<Size>> }

pub fn Appeal.new(audience: [Attendee], talk_count: Size) -> Appeal {
  var appeal = Appeal {
    talk_count,
    points: List.filled(audience.size * talk_count, 0),
    fans: List.filled(talk_count, []),
  }

  for number, attendee in audience {
    for interest in attendee.interests { appeal.add(number, interest.talk, interest.points) }
    for talk in attendee.own_talks { appeal.add(number, talk, own_talk_points) }
  }

  appeal
}

fn Appeal.add(edit self, attendee: Size, talk: Size, points: Size) {
  @points[attendee * @talk_count + talk] = u8(points)
  @fans[talk].push(attendee)
}

pub fn Appeal.average_fans(self) -> Int { @fans.sum(fans => fans.size) / max(1, @talk_count) }

// How many more points are kept if `talk` runs beside `rivals` than if they run without it.
// `leaving` is one of them that doesn't count, such as the talk itself.
pub fn Appeal.added_by(self, talk: Size, rivals: [Size], leaving: Size?) -> Int {
  var added = 0
  for fan in @fans[talk] {
    row = @points[fan * @talk_count..]
    var best = u8(0)
    for rival in rivals {
      if leaving != rival { best = max(best, row[rival]) }
    }

    added += max(0, Int(row[talk]) - best)
  }

  added
}
