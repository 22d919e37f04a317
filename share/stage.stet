// A meeting goes through these stages in order. An organizer moves it on, or back.
pub table Stage | title: Str {
  preparing     | "Getting ready"
  talks         | "Call for talks"
  wishes        | "Wish lists"
  planning      | "Planning"
  published     | "Published"
}

pub fn Stage.next(self) -> Stage? { Stage.all.get(Int(self) + 1) }
pub fn Stage.previous(self) -> Stage? { Stage.all.get(Int(self) - 1) }

// Once the timetable is out, a latecomer can still get a route by giving points.
pub fn Stage.takes_wishes(self) -> Bool { self is :wishes | :published }

pub fn Stage.allows_moves(self) -> Bool { self is :planning | :published }
