// The timetable as organizers see it, whether or not it's published.
import server/backend { Staff }
import ./state { State }
import ./timetable
import ./timetable { Timetable }

pub data Draft { timetable: Timetable, pinned: List<Text> }  // by talk id

export query current(staff: Staff, db: State) -> Draft {
  Draft {
    timetable: timetable.current(db, staff.id),
    pinned: db.placements.all().keys().filter(id => db.placements.get(id)?.is_pinned == true),
  }
}
