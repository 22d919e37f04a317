// The meetings that tests in several files start from, and the ways that they stir them up. To
// draw a meeting of your own, use pictures.tests.
import calls { Edit, Seen }
import random
import time
import server/scenarios { TestClient }
import ../share/span { Span }
import ../share/subject { Subject }
import ./account { joined, signed_in }
import ./availability { rule_out }
import ./building
import ./drafts
import ./organizing { go_to }
import ./pictures { Pictured, published }
import ./placing
import ./placing { Place }
import ./repairs
import ./rooms
import ./slots { session }
import ./state { Speaker, State, Talk }
import ./talks { enter_talk }

// Sets up a meeting on Monday, March 8, whose slots start at 09:00, 09:30 and so on, and opens its
// call for talks. Returns the organizer.
pub fn open_meeting(room_names: [Str] = ["Hall", "Annex"], slot_count: Int = 2) -> TestClient {
  admin = signed_in("admin")
  for name in room_names { admin.send(Server.rooms.add(name)) }
  admin.send(Server.slots.add(session(8, 9, slot_count)))
  go_to(admin, :talks)
  admin
}

pub data Cast { admin: TestClient, ann: TestClient, bo: TestClient, cy: TestClient }

// There are two slots and two rooms. Ann speaks on primes, Bo on waves, Cy on graphs and the
// organizer on knots. With no wishes, primes and graphs would be at 09:00. Wish lists are open.
pub fn four_talks() -> Cast {
  cast = Cast { admin: open_meeting(), ann: joined("ann"), bo: joined("bo"), cy: joined("cy") }
  _ = enter_talk(cast.ann, "Primes")
  _ = enter_talk(cast.bo, "Waves")
  _ = enter_talk(cast.cy, "Graphs")
  _ = enter_talk(cast.admin, "Knots")
  go_to(cast.admin, :wishes)
  cast
}

// Primes and Graphs are at 09:00, and Waves and Knots at 09:30, whatever anyone wishes.
pub fn fixed_four() -> Cast {
  cast = four_talks()
  for speaker in [copy cast.ann, copy cast.cy] { rule_out(speaker, 2) }
  cast
}

// Two changes are waiting to be announced: A has moved, and B is withdrawn. E was moved and put
// back, and C was retitled, and neither of those is a change.
pub fn with_a_moved_and_b_withdrawn() -> Pictured {
  meeting = published("A B | C D | E –")
  meeting.move("E", "Annex", 3)
  meeting.move("E", "Hall", 3)
  meeting.retitle("C", "C, revised")
  expect meeting.waiting().is_empty()
  expect meeting.announce() fails e and e.message == "No changes are waiting."

  meeting.move("A", "Annex", 3)
  meeting.withdraw("B")
  expect meeting.waiting() == ["A: Hall 1 to Annex 3", "B: Annex 1 to withdrawn"]
  meeting
}

// Once it's been published, this leaves a change waiting for each talk in the first room.
pub fn rename_hall(admin: TestClient) {
  hall = copy admin.send(Server.rooms.list())[0]
  _ = admin.send(Server.rooms.rename(hall.id, Edit.of(hall.name, "{hall.name}+")))
}

// Does one thing that may change the timetable or what's announced, or may be refused.
pub fn take_drawn_step(meeting: Pictured, edit rng: random.Rng) {
  admin = copy meeting.admin
  shown = admin.send(Server.drafts.current()).timetable
  talk = shown.entries.get(rng.below(max(shown.entries.size, 1)))?.talk else return
  (title, slot) = (talk.details.title, 1 + rng.below(shown.all_slots.size))
  room = copy shown.all_rooms[rng.below(shown.all_rooms.size)]
  match rng.below(15) {
    0 | 1 => meeting.move(title, room.name, slot)
    2 => meeting.rule_out(title, slot)
    3 => meeting.withdraw(title)
    4 => meeting.rename_room(room.name, ["Hall", "Annex", "Loft"][rng.below(3)])
    5 => if shown.all_rooms.size > 1 { admin.send(Server.rooms.remove(Seen.of(room))) }
    6 => if shown.all_slots.size > 1 { meeting.remove_slot(slot) }
    7 => admin.send(Server.slots.add(session(8, 9 + rng.below(3), 1)))
    8 => {
      ticked = shown.entries.map(entry => entry.talk.id)
      repair = admin.send(Server.repairs.preview(ticked, meeting.slot_id(slot)))
      admin.send(Server.repairs.accept(Seen.of(repair)))
    }
    9 => {
      go_to(admin, :planning)
      admin.send(Server.building.build())
      go_to(admin, :published)
    }
    10 | 11 => meeting.shift(slot, [-30, -5, 5, 30][rng.below(4)])
    else => meeting.announce()
  }
}

// A small, crowded meeting, in which some talks are pinned. Returns everyone's id.
pub fn drawn_meeting(edit db: State, edit rng: random.Rng) -> List<Text> {
  people = List.filled_by(8, number => Text("person{number}"))
  for room in 0..1 + rng.below(3) { db.rooms.insert("room{room}", "Room {room}") }
  for slot in 0..1 + rng.below(4) {
    starts = (12 - slot) * 60  // so that their ids aren't in order of time
    db.slots.insert("slot{slot}", Span {
      day: time.date(Moment.epoch()),
      starts,
      ends: starts + 30,
    })
  }

  for talk in 0..rng.below(10) {
    speaker_id = people[rng.below(5)]
    db.talks.insert("talk{talk}", Talk {
      speaker_id,
      title: "A talk",
      subject: Subject.all[rng.below(3)],
    })

    if not db.speakers.has(speaker_id) {
      db.speakers.insert(speaker_id, Speaker {
        away: db.slots.all().values().filter(_ => rng.chance(0.3)),
      })
    }

    at = Place { slot_id: "slot{rng.below(4)}", room_id: "room{rng.below(3)}" }
    placing.place(edit db, "talk{talk}", at, is_pinned: rng.chance(0.5)) catch _ { continue }
  }

  db.stage = :published
  people
}
