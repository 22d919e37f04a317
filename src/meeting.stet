// What everyone may know about the meeting.
import time
import server/backend { User }
import ../share/stage { Stage }
import ./slots
import ./state { MeetingName, Notice, State, Venue }

pub data Details { name: MeetingName, venue: Venue, notice: Notice }

// The days are none until there's a slot.
pub data Overview { details: Details, stage: Stage, first_day: time.Date?, last_day: time.Date? }

pub fn details(db: State) -> Details {
  Details { name: db.meeting.name, venue: db.meeting.venue, notice: db.meeting.notice }
}

export query overview(_: User, db: State) -> Overview {
  all_slots = slots.all(db)
  Overview {
    details: details(db),
    stage: db.stage,
    first_day: all_slots.first()?.span.day,
    last_day: all_slots.last()?.span.day,
  }
}
