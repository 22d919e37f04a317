// Organizers describe the meeting, follow what has come in, and take it through its stages.
import calls { Edit, Seen }
import server/backend { Staff }
import ../share/stage { Stage }
import ./availability
import ./changes
import ./meeting
import ./meeting { Details }
import ./state { Meeting, State }
import ./talks
import ./talks { Talk }

// What an organizer goes by when they change the stage.
pub data Progress { stage: Stage, placed: List<PlacedTalk> }
pub data PlacedTalk { talk_id: Text, slot_id: Text, room_id: Text }

export query progress(_: Staff, db: State) -> Progress { progress_of(db) }

pub fn progress_of(db: State) -> Progress {
  placed = db.placements.all().to_list().map(((talk_id, at)) => {
    PlacedTalk { talk_id, slot_id: at.slot_id, room_id: at.room_id }
  })

  Progress { stage: db.stage, placed }
}

// `wish_lists` counts the people who have begun one, whatever is on it now.
pub data Turnout { talks: Int, places: Int, wish_lists: Int }

export query turnout(_: Staff, db: State) -> Turnout {
  Turnout {
    talks: db.talks.size(),
    places: db.rooms.size() * db.slots.size(),
    wish_lists: db.wish_lists.size(),
  }
}

pub data Submission { talk: Talk, free_slots: Int }

export query submissions(staff: Staff, db: State) -> List<Submission> {
  db.talks.all().to_list().map(((id, saved)) => Submission {
    talk: talks.shown(db, staff.id, id, saved),
    free_slots: db.slots.size() - availability.away_slot_ids(db, saved.speaker_id).size,
  })
}

export mutation describe(_: Staff, edit db: State, change: Edit<Details>) -> Details {
  details = change.over(meeting.details(db))
  db.meeting = Meeting { name: details.name, venue: details.venue, notice: details.notice }
  details
}

export mutation move_on(_: Staff, edit db: State, seen: Seen<Progress>) {
  claim if db.was_published and not (old db).was_published { changes.is_all_announced(db) }

  seen.check_unchanged(progress_of(db))
  next = db.stage.next() else fail calls.invalid("The timetable is already published.")
  if next is :talks and (db.rooms.size() == 0 or db.slots.size() == 0) {
    fail calls.invalid("Add a room and a slot first, so that speakers can say when they're away.")
  }

  if next is :published and db.placements.size() == 0 {
    fail calls.invalid("Build the timetable first.")
  }

  db.stage = next
  changes.start_if_published(edit db)
}

// Nothing is erased by going back.
export mutation go_back(_: Staff, edit db: State, seen: Seen<Progress>) {
  seen.check_unchanged(progress_of(db))
  db.stage = db.stage.previous() else fail calls.invalid("This is the first stage.")
}
