// The rooms, which organizers add, rename and remove.
import calls { Edit, Seen }
import unicode
import server/backend { Staff, Tx }
import ./placing
import ./state { State }

pub type RoomName = state.RoomName
pub data Room { key id: Text, name: RoomName }

// A timetable with more columns than this couldn't be read.
const max_rooms = 12

// In the order that they were added.
pub fn all(db: State) -> List<Room> {
  db.rooms.all().map(row => Room { id: row.key(), name: row.value() })
}

export query list(_: Staff, db: State) -> List<Room> { all(db) }

export mutation add(_: Staff, edit db: State, edit tx: Tx, name: RoomName) {
  if db.rooms.size() >= max_rooms { fail calls.invalid("A meeting can have {max_rooms} rooms.") }
  id = tx.new_id()
  check_name_is_free(db, id, name)
  db.rooms.insert(id, name)
}

export mutation rename(_: Staff, edit db: State, id: Text, change: Edit<RoomName>) -> RoomName {
  name = change.over(db.rooms.get(id) else fail calls.not_found("That room has been removed."))
  check_name_is_free(db, id, name)
  db.rooms.put(id, name)
  name
}

export mutation remove(_: Staff, edit db: State, seen: Seen<Room>) {
  id = seen.value.id
  name = db.rooms.get(id) else return
  seen.check_unchanged(Room { id, name })
  placing.unplace_where(edit db, placement => placement.room_id == id)
  db.rooms.remove(id)
}

fn check_name_is_free(db: State, id: Str, name: Str) {
  name_key = unicode.name_key(name)
  if all(db).any(room => room.id != id and unicode.name_key(room.name) == name_key) {
    fail calls.invalid("There's already a room with that name.")
  }
}
