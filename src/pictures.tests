// Sets up and reads back meetings that are drawn as text. "A B | C –" has A in the Hall and B in
// the Annex in slot 1, and C in the Hall and a free Annex in slot 2. A third room is the Loft.
import calls { Seen }
import server/scenarios { TestClient }
import ../share/stage { Stage }
import ../share/subject { Subject }
import ../share/whereabouts { Whereabouts }
import ./account { joined }
import ./arranging { Sighting }
import ./availability
import ./changes { Change }
import ./drafts
import ./fixtures { open_meeting }
import ./organizing { go_to }
import ./placing
import ./rooms
import ./shifts { Direction, Request, Shift }
import ./slots { nth_slot, session }
import ./talks { TalkDetails, find_talk }

// A talk's speaker goes by its first letter, so a@example.com gives A1 and A2.
pub data Pictured { admin: TestClient, speakers: Map<Text, TestClient> }

const room_names: [Str] = ["Hall", "Annex", "Loft"]

// The talks are entered in the order given, and have no places. Wish lists are open.
pub fn entered(titles: [Str], room_count: Int, slot_count: Int) -> Pictured {
  admin = open_meeting(room_names[..room_count], slot_count: slot_count)
  with_talks(admin, titles, geometry: [])
}

// The talks are entered in alphabetical order, and aren't pinned. They're all algebra, except those
// in `geometry`.
pub fn planned(picture: Str, unplaced: [Str] = [], geometry: [Str] = []) -> Pictured {
  rows = rows_of(picture)
  admin = open_meeting(room_names[..rows[0].size], slot_count: rows.size)
  filled(admin, rows, unplaced, geometry)
}

// Monday has slots at 09:00, 09:30, 10:00 and 14:00, and Tuesday one at 09:00. Only D is pinned.
pub fn two_days(stage: Stage = :published) -> Pictured {
  admin = open_meeting(slot_count: 3)
  for later in [session(9, 9, 1), session(8, 14, 1)] { admin.send(Server.slots.add(later)) }
  meeting = filled(admin, rows_of(two_days_picture), [], [])
  meeting.set_pinned("D", true)
  go_to(admin, stage)
  meeting
}

pub const two_days_picture = "A B | C D | E – | F – | G –"

fn rows_of(picture: Str) -> List<List<Str>> {
  picture.split('|').list().map(row => row.trim().split(' ').list())
}

fn with_talks(admin: TestClient, titles: [Str], geometry: [Str]) -> Pictured {
  var speakers = Map<Text, TestClient>()
  for title in titles {
    letter = title.first_bytes(1)
    if not speakers.has(letter) { speakers[letter] = joined(letter.lower_ascii()) }
    subject = if geometry.has(title) { Subject.geometry } else { Subject.algebra }
    speakers[letter].send(Server.talks.enter(TalkDetails { title, subject }))
  }

  go_to(admin, :wishes)
  Pictured { admin, speakers }
}

fn filled(admin: TestClient, rows: [List<Str>], unplaced: [Str], geometry: [Str]) -> Pictured {
  titles = rows.flat_map(row => row.filter(title => title != "–")) + unplaced
  meeting = with_talks(admin, titles.sorted(), geometry)
  go_to(admin, :planning)
  for i, row in rows {
    for room, title in row {
      if title == "–" { continue }
      meeting.move(title, room_names[room], slot: i + 1)
      meeting.set_pinned(title, false)
    }
  }

  meeting
}

pub fn published(picture: Str, unplaced: [Str] = [], geometry: [Str] = []) -> Pictured {
  meeting = planned(picture, unplaced: unplaced, geometry: geometry)
  go_to(meeting.admin, :published)
  meeting
}

pub fn Pictured.slot_id(self, slot: Int) -> Text { nth_slot(@admin, slot).id }
pub fn Pictured.remove_slot(self, slot: Int) { slots.remove_slot(@admin, slot) }

pub fn Pictured.room(self, name: Str) -> rooms.Room {
  @admin.send(Server.rooms.list()).first_where(it => it.name == name) else panic("no such room")
}

pub fn Pictured.move(self, title: Str, room: Str, slot: Int) {
  to = placing.Place { slot_id: @slot_id(slot), room_id: @room(room).id }
  choices = @admin.send(Server.arranging.choices(find_talk(@admin, title).id))
  choice = choices.first_where(it => it.move.to == to) else panic("no such place")
  @admin.send(Server.arranging.move(Seen.of(choice.move)))
}

// Closes the wish lists, and pins a talk in the Hall.
pub fn Pictured.pin(self, title: Str, slot: Int) {
  go_to(@admin, :planning)
  @move(title, "Hall", slot)
}

pub fn Pictured.sighting(self, title: Str) -> Seen<Sighting> {
  entries = @admin.send(Server.drafts.current()).timetable.entries
  entry = entries.first_where(it => it.talk.details.title == title) else panic("no such talk")
  Seen.of(Sighting { talk_id: entry.talk.id, place: entry.place })
}

pub fn Pictured.set_pinned(self, title: Str, is_pinned: Bool) {
  @admin.send(Server.arranging.set_pinned(@sighting(title), is_pinned))
}

pub fn Pictured.rule_out(self, letter: Str, slot: Int) {
  availability.rule_out(@speakers[letter], slot)
}

pub fn Pictured.retitle(self, title: Str, new_title: Str) {
  speaker = @speakers[title.first_bytes(1)]
  talk = find_talk(speaker, title)
  change = calls.Edit.of(talk.details, TalkDetails { ..talk.details, title: new_title })
  _ = speaker.send(Server.talks.revise(talk.id, change))
}

// Its speaker withdraws it.
pub fn Pictured.withdraw(self, title: Str) {
  speaker = @speakers[title.first_bytes(1)]
  speaker.send(Server.talks.withdraw(Seen.of(find_talk(speaker, title))))
}

pub fn Pictured.rename_room(self, name: Str, new_name: Str) {
  room = @room(name)
  _ = @admin.send(Server.rooms.rename(room.id, calls.Edit.of(room.name, new_name)))
}

// A negative number of minutes is earlier.
pub fn Pictured.preview_shift(self, slot: Int, minutes: Int) -> Shift {
  direction = if minutes < 0 { Direction.earlier } else { Direction.later }
  request = Request { slot_id: @slot_id(slot), minutes: minutes.abs(), direction }
  @admin.send(Server.shifts.preview(request))
}

pub fn Pictured.shift(self, slot: Int, minutes: Int) {
  @admin.send(Server.shifts.accept(Seen.of(@preview_shift(slot, minutes))))
}

pub fn Pictured.picture(self) -> Text {
  shown = @admin.send(Server.drafts.current()).timetable
  rows = shown.all_slots.map(slot => shown.all_rooms.map(room => {
    place = placing.Place { slot_id: slot.id, room_id: room.id }
    Text(shown.entries.first_where(it => it.place == place)?.talk.details.title else "–")
  }))

  rows.map(row => row.join(" ")).join(" | ")
}

pub fn Pictured.waiting(self) -> List<Text> { @admin.send(Server.changes.waiting()).map(in_brief) }

pub fn Pictured.announce(self) {
  @admin.send(Server.changes.announce(Seen.of(@admin.send(Server.changes.waiting()))))
}

// As in "A: Hall 1 to Annex 3".
pub fn in_brief(change: Change) -> Text {
  to: Text = match change.to {
    :placed(place) => room_and_slot(place)
    :unplaced => "no place"
    :withdrawn => "withdrawn"
  }

  "{change.title}: {change.from.map(room_and_slot) else "no place"} to {to}"
}

fn room_and_slot(place: Whereabouts) -> Text {
  "{place.room} {(place.span.starts - 9 * 60) / 30 + 1}"
}
