import calls { Edit, Seen }
import random
import tasks
import test_tabs { css }
import server/scenarios { TestClient, becomes_true, move_clock }
import ./account { joined }
import ./changes { table_rows }
import ./fixtures { take_drawn_step, with_a_moved_and_b_withdrawn }
import ./main { play }
import ./organizing { go_to }
import ./pictures { in_brief, published }
import ./wishes { wish_for }
import ./rooms
import ./slots
import ./availability
import ./timetable { places_seen_by }

with scenarios

// Each announcement's changes, with a * on the reader's own talks and a + on their wishes.
fn read_by(reader: TestClient) -> List<Text>? {
  all = try reader.send(Server.announcements.list())
  all.map(announcement => {
    lines = announcement.changes.map(change => {
      own = if announcement.own.has(change.talk_id) { "*" } else { "" }
      wished = if announcement.wished.has(change.talk_id) { "+" } else { "" }
      Text("{own}{wished}{in_brief(change)}")
    })

    lines.join(", ")
  })
}

test "announced changes stop waiting, and are marked for their speakers and fans alone" {
  play(() => {
    (meeting, fan) = (with_a_moved_and_b_withdrawn(), joined("fan"))
    wish_for(fan, "A", 1)
    wish_for(meeting.speakers["D"], "E", 100)
    expect read_by(fan) == some([])
    meeting.announce()
    expect meeting.waiting().is_empty()
    expect read_by(meeting.speakers["A"])
      == some(["*A: Hall 1 to Annex 3, B: Annex 1 to withdrawn"])
    expect read_by(meeting.speakers["B"])
      == some(["A: Hall 1 to Annex 3, *B: Annex 1 to withdrawn"])
    expect read_by(fan) == some(["+A: Hall 1 to Annex 3, B: Annex 1 to withdrawn"])
    for other in [copy meeting.admin, copy meeting.speakers["D"]] {
      expect read_by(other) == some(["A: Hall 1 to Annex 3, B: Annex 1 to withdrawn"])
    }
  })
}

test "unpublishing hides announcements and erases none, and publishing again announces nothing" {
  play(() => {
    meeting = with_a_moved_and_b_withdrawn()
    meeting.announce()
    reader = copy meeting.speakers["D"]
    first = reader.send(Server.announcements.list())

    go_to(meeting.admin, :planning)
    meeting.move("A", "Hall", 2)
    expect read_by(reader) is none
    expect reader.send(Server.changes.waiting()) fails e and e.kind is :forbidden
    expect meeting.announce() fails e and e.message == "Publish the timetable first."

    go_to(meeting.admin, :published)
    expect reader.send(Server.announcements.list()) == first
    expect meeting.waiting() == ["A: Annex 3 to Hall 2", "C, revised: Hall 2 to Annex 3"]
  })
}

test "an announcement reads the same after later edits and removals" {
  play(() => {
    (meeting, fan) = (published("A B | – –"), joined("fan"))
    wish_for(fan, "A", 100)
    meeting.move("A", "Annex", 2)
    meeting.announce()
    readers = [copy fan, copy meeting.speakers["A"]]
    first = readers.map(reader => reader.send(Server.announcements.list()))

    meeting.retitle("A", "A, revised")
    _ = meeting.speakers["A"].send(Server.account.rename(Edit.of("a", "Ada")))
    meeting.rename_room("Hall", "Aula")
    meeting.admin.send(Server.rooms.remove(Seen.of(meeting.room("Annex"))))
    meeting.remove_slot(2)
    meeting.withdraw("A, revised")
    expect readers.map(reader => reader.send(Server.announcements.list())) == first

    // The mark outlasts the points, which have been given again.
    for points in [100, 0] { wish_for(fan, "B", points) }
    meeting.announce()
    expect read_by(fan) == some([
      "+A, revised: Annex 2 to withdrawn, B: Annex 1 to no place",
      "+A: Hall 1 to Annex 2",
    ])
  })
}

test "announcing is refused if the changes aren't just those that were shown" {
  play(() => {
    meeting = published("A B | – –")
    meeting.move("A", "Hall", 2)
    seen = Seen.of(meeting.admin.send(Server.changes.waiting()))
    expect meeting.speakers["A"].send(Server.changes.announce(seen)) fails e
      and e.kind is :forbidden
    match each(0..3) {
      0 => meeting.move("B", "Annex", 2)
      1 => meeting.move("A", "Annex", 2)
      else => meeting.retitle("A", "A, revised")
    }

    expect meeting.admin.send(Server.changes.announce(seen)) fails e
      and e.code == "changed_elsewhere"
    expect read_by(meeting.admin) == some([])
  })
}

test "if two organizers announce while a talk drops out, each change is told once" {
  play(() => {
    meeting = published("A B | – –")
    meeting.move("A", "Hall", 2)
    announcing = Server.changes.announce(Seen.of(meeting.admin.send(Server.changes.waiting())))
    first = slots.nth_slot(meeting.admin, 1)
    ruling_out = Server.availability.set_away(first.id, Seen.of(first.span), true)
    _ = simulate(
      only: [],
      () => tasks.all(
        () => meeting.admin.post_call(announcing),
        () => meeting.admin.post_call(announcing),
        () => meeting.speakers["B"].post_call(ruling_out),
      ),
    )

    told = read_by(meeting.admin) else panic("it's published")
    expect told + meeting.waiting() == ["A: Hall 1 to Hall 2", "B: Annex 1 to no place"]
  })
}

test "the first timetable, with every change applied in turn, is the one that stands" (seed: u32) {
  set_time_limit(2m)
  play(() => {
    meeting = published("A B | C – | D E", unplaced: ["F"])
    var rng = random.new(seed), replayed = places_seen_by(meeting.speakers["F"])
    for _ in 0..15 {
      take_drawn_step(meeting, edit rng) catch e { expect e.kind is :invalid }
    }

    // There's nothing for a member to read if a build has left nothing to publish.
    announced = meeting.admin.send(Server.announcements.list()) else return
    waiting = meeting.admin.send(Server.changes.waiting())
    for change in announced.reversed().flat_map(it => it.changes) + waiting {
      expect change.from == replayed.get(change.talk_id) and change.from != change.to.place()
      _ = replayed.swap_remove(change.talk_id)
      if change.to is :placed(place) { replayed[change.talk_id] = place }
    }

    expect replayed == places_seen_by(meeting.speakers["F"])
  })
}

test "an organizer announces, and a member reads it, dated and newest first" with test_tabs {
  play(() => {
    meeting = published("A B | C –")
    wish_for(meeting.speakers["A"], "C", 5)
    tab = meeting.speakers["A"].open_tab("/")
    tab.click("Changes")
    expect tab.is_visible("No changes have been announced.")
    meeting.move("B", "Annex", 2)
    meeting.announce()

    move_clock(25h)
    meeting.move("A", "Hall", 2)
    office = meeting.admin.open_tab("/organize/changes")
    office.click("Announce 2 changes")
    office.click("Announce")
    expect office.is_visible("No changes are waiting.")
    expect becomes_true(5s, () => tab.count(css("main h2")) == 2)
    expect tab.texts(css("main h2")) == ["Announcement 2", "Announcement 1"]
    expect tab.texts(css("main h2 + p")).map(date => Text(date.cut_last(',').0))
      == ["Mar 2, 2027", "Mar 1, 2027"]
    expect table_rows(tab) == [
      "A Your talk / a / Monday, Mar 8, 09:00–09:25, Hall / Monday, Mar 8, 09:30–09:55, Hall",
      "C Your wish / c / Monday, Mar 8, 09:30–09:55, Hall / Monday, Mar 8, 09:00–09:25, Hall",
      "B / b / Monday, Mar 8, 09:00–09:25, Annex / Monday, Mar 8, 09:30–09:55, Annex",
    ]

    go_to(meeting.admin, :planning)
    meeting.move("A", "Hall", 1)
    expect becomes_true(5s, () => tab.is_visible("The timetable isn't published."))
    expect becomes_true(5s, () => office.is_visible("Publish the timetable to announce these."))
    expect table_rows(tab).is_empty() and not office.is_visible("Announce 2 changes")
  })
}
