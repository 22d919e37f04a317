// Organizers describe the meeting, and take it through its stages.
import calls { Edit, Seen }
import server/backend { Staff }
import ../share/stage { Stage }
import ./meeting
import ./meeting { Details }
import ./state { Meeting, State }

// What an organizer goes by when they change the stage.
pub data Progress { stage: Stage }

export query progress(_: Staff, db: State) -> Progress { progress_of(db) }

pub fn progress_of(db: State) -> Progress { Progress { stage: db.stage } }

export mutation describe(_: Staff, edit db: State, change: Edit<Details>) -> Details {
  details = change.over(meeting.details(db))
  db.meeting = Meeting { name: details.name, venue: details.venue, notice: details.notice }
  details
}

export mutation move_on(_: Staff, edit db: State, seen: Seen<Progress>) {
  seen.check_unchanged(progress_of(db))
  next = db.stage.next() else fail calls.invalid("The timetable is already published.")
  if next is :talks and (db.rooms.size() == 0 or db.slots.size() == 0) {
    fail calls.invalid("Add a room and a slot first, so that speakers can say when they're away.")
  }

  db.stage = next
}

// Nothing is erased by going back.
export mutation go_back(_: Staff, edit db: State, seen: Seen<Progress>) {
  seen.check_unchanged(progress_of(db))
  db.stage = db.stage.previous() else fail calls.invalid("This is the first stage.")
}
