// The timetable, as everyone sees it once it's published.
import server/backend { User }
import ./access
import ./placing
import ./placing { Place }
import ./rooms
import ./rooms { Room }
import ./slots
import ./slots { Slot }
import ./state { State }
import ./talks
import ./talks { Talk }

// `place` is none for a talk that's unplaced.
pub data Entry { talk: Talk, place: Place? }

pub data Timetable { all_rooms: List<Room>, all_slots: List<Slot>, entries: List<Entry> }

// This is none until the timetable is published.
export query published(user: User, db: State) -> Timetable? {
  claim if succeeds { (result is not none) == (db.stage is :published) }

  if access.may_see_timetable(db) { current(db, user.id) } else { none }
}

pub fn current(db: State, reader_id: Str) -> Timetable {
  // Every talk has just one entry, which says where it's placed.
  spec saved = db.talks.entries()
  claim result.entries.size == saved.size
  claim every i, entry in result.entries {
    entry.talk.id == saved[i].0 and entry.place == placing.place_of(db, saved[i].0)
  }

  entries = db.talks.all().to_list().map(((id, talk)) => Entry {
    talk: talks.shown(db, reader_id, id, talk),
    place: placing.place_of(db, id),
  })

  Timetable { all_rooms: rooms.all(db), all_slots: slots.all(db), entries }
}
