import calls { Seen }
import random
import tasks
import test_tabs { css }
import server/scenarios { checkpoint, power_loss, start }
import ./account { joined }
import ./changes { table_rows }
import ./fixtures { drawn_meeting }
import ./mailing { mailed }
import ./main { play }
import ./organizing { go_to }
import ./people { invited }
import ./pictures { Pictured, in_brief, planned, published, two_days }
import ./slots { session }
import ./talks { find_talk }
import ./wishes { wish_for }
import ./drafts
import ./rooms

with scenarios

// It ticks every unplaced talk, unless it's given their titles.
fn preview_of(meeting: Pictured, first_slot: Int = 1, only: [Str]? = none) -> Repair {
  entries = meeting.admin.send(Server.drafts.current()).timetable.entries
  ticked = entries.filter(it => it.place is none and (only?.has(it.talk.details.title) else true))
  meeting.admin.send(
    Server.repairs.preview(ticked.map(it => it.talk.id), meeting.slot_id(first_slot))
  )
}

// Accepts a repair, and returns the timetable and then the talks that wouldn't fit.
fn repaired(meeting: Pictured, first_slot: Int = 1, only: [Str]? = none) -> Text {
  shown = preview_of(meeting, first_slot: first_slot, only: only)
  meeting.admin.send(Server.repairs.accept(Seen.of(shown)))
  meeting.picture() + shown.wont_fit.map(it => Text(", not {it.title}")).join("")
}

test "a talk goes to the one free place once that's accepted, and isn't pinned" {
  play(() => {
    (meeting, since) = (published("A B | C D | E –"), checkpoint())
    meeting.rule_out("A", 1)
    expect preview_of(meeting).moves.map(in_brief) == ["A: no place to Annex 3"]
    expect meeting.picture() == "– B | C D | E –"
    expect repaired(meeting) == "– B | C D | E A"
    expect meeting.admin.send(Server.drafts.current()).pinned.is_empty()
    expect meeting.waiting() == ["A: Hall 1 to Annex 3"] and mailed(since) == ["admin"]
  })
}

test "talks move along to make a place, unless one is pinned or in too early a slot" {
  play(() => {
    meeting = published("A | B | C")
    for (speaker, slot) in [("A", 1), ("A", 3), ("B", 1)] { meeting.rule_out(speaker, slot) }
    expect repaired(meeting, first_slot: 2) == "– | B | C, not A"
    meeting.set_pinned("C", true)
    expect repaired(meeting) == "– | B | C, not A"
    meeting.set_pinned("C", false)
    expect preview_of(meeting).moves.map(in_brief)
      == ["A: no place to Hall 2", "B: Hall 2 to Hall 3", "C: Hall 3 to Hall 1"]
    expect repaired(meeting) == "C | A | B"
    power_loss()
    start([])
    expect meeting.picture() == "C | A | B"
  })
}

test "a talk goes where there are fewest of its subject, whatever the lists say" {
  play(() => {
    meeting = published("A B C | D – – | E F –", geometry: ["B", "C", "E", "F"])
    for fan in [joined("fan"), copy meeting.admin] {
      for title in ["A", "E"] { wish_for(fan, title, 50) }
    }

    meeting.rule_out("A", 1)
    expect repaired(meeting) == "– B C | D – – | E F A"
  })
}

test "where subjects don't decide, a talk goes to the emptiest slot, and then the earliest" {
  play(() => {
    (picture, geometry, expected): (Str, List<Str>, Str) = each(
      ("A B C | D – – | E F –", [], "– B C | D A – | E F –"),
      ("A – – | B C – | – D –", ["A"], "– – – | B C – | A D –"),
      ("A – | – B | – C", [], "– – | A B | – C"),
    )

    meeting = published(picture, geometry: geometry)
    meeting.rule_out("A", 1)
    expect repaired(meeting) == expected
  })
}

test "a talk whose room is removed keeps its announced time if it can" {
  play(() => {
    (meeting, since) = (published("A – B | C D E | – – –"), checkpoint())
    meeting.admin.send(Server.rooms.remove(Seen.of(meeting.room("Loft"))))
    expect repaired(meeting) == "A B | C D | E –"
    expect meeting.waiting() == ["B: Loft 1 to Annex 1", "E: Loft 2 to Hall 3"]
    meeting.rename_room("Annex", "Wing")
    expect meeting.waiting()
      == ["B: Loft 1 to Wing 1", "D: Annex 2 to Wing 2", "E: Loft 2 to Hall 3"]
    expect mailed(since).is_empty()
  })
}

test "the announced time is the last one, and may be that of a slot that's been added again" {
  play(() => {
    meeting = published("A | – | –")
    meeting.move("A", "Hall", 3)
    meeting.announce()
    meeting.remove_slot(3)
    meeting.admin.send(Server.slots.add(session(8, 10, 1)))
    expect repaired(meeting) == "– | – | A" and meeting.waiting().is_empty()
  })
}

test "a first talk comes before a second, unless only the second is ticked" {
  play(() => {
    meeting = published("A1 | B | –", unplaced: ["A2", "C"])
    if each(true, false) {
      expect repaired(meeting) == "A1 | B | C, not A2"
    } else {
      expect repaired(meeting, only: ["A2"]) == "A1 | B | A2"
      expect meeting.waiting() == ["A2: no place to Hall 3"]
    }
  })
}

test "a placed talk counts as its speaker's earliest, and an unticked one keeps its turn" {
  play(() => {
    meeting = planned("A2 | –", unplaced: ["A1", "B1", "B2", "C"])
    expect preview_of(meeting, only: ["A1", "B2", "C"]).moves.map(it => it.title) == ["C"]
    expect preview_of(meeting, only: ["A1", "B2"]).moves.map(it => it.title) == ["A1"]
    expect repaired(meeting) == "A2 | B1, not A1, not B2, not C"
  })
}

test "neither a repair nor an announcement goes through once another organizer has moved a talk" {
  play(() => {
    (meeting, (olga, _)) = (published("A B | C D | E –"), invited("olga", :organizer))
    meeting.rule_out("A", 1)
    shown = olga.send(Server.repairs.preview([find_talk(olga, "A").id], meeting.slot_id(1)))
    waiting = olga.send(Server.changes.waiting())
    expect waiting.map(in_brief) == ["A: Hall 1 to no place"]
    meeting.move("B", "Annex", 3)
    _ = mailed(checkpoint())  // so that the alerts have gone

    since = checkpoint()
    expect olga.send(Server.repairs.accept(Seen.of(shown))) fails e
      and e.code == "changed_elsewhere"
    expect olga.send(Server.changes.announce(Seen.of(waiting))) fails e
      and e.code == "changed_elsewhere"
    expect meeting.picture() == "– – | C D | E B" and mailed(since).is_empty()
    expect meeting.waiting() == ["A: Hall 1 to no place", "B: Annex 1 to Annex 3"]
  })
}

test "a repair is refused if it's out of date, made up, too early, or not an organizer's" {
  play(() => {
    meeting = planned("A | – | –", unplaced: ["B"])
    var shown = preview_of(meeting), sender = copy meeting.admin
    refusal = match each(0..6) {
      0 => {
        meeting.withdraw("B")
        "That didn't go through"
      }
      1 => {
        meeting.rule_out("B", 2)
        "That didn't go through"
      }
      2 => {
        shown.moves[0].to = :withdrawn
        "That didn't go through"
      }
      3 => {
        meeting.remove_slot(1)
        "That slot has been"
      }
      4 => {
        go_to(meeting.admin, :wishes)
        "Close the wish lists"
      }
      else => {
        sender = copy meeting.speakers["B"]
        ""
      }
    }

    before = meeting.picture()
    expect sender.send(Server.repairs.accept(Seen.of(shown))) fails e
      and if refusal == "" { e.kind is :forbidden } else { e.message.starts_with(refusal) }
    expect meeting.picture() == before
  })
}

test "of two repairs that want one place at once, only one goes" {
  play(() => {
    meeting = published("A | –", unplaced: ["B", "C"])
    racing = ["B", "C"].map(title => Seen.of(preview_of(meeting, only: [title])))
    replies = simulate(only: [], () => {
      tasks.map_index(2, i => meeting.admin.post_call(Server.repairs.accept(racing[i])))
    })

    expect replies.count(reply => reply.status() == 200) == 1
    expect meeting.picture() == if replies[0].status() == 200 { "A | B" } else { "A | C" }
  })
}

test "an organizer ticks talks, picks a slot, reads the moves, and cancels or accepts"
    with test_tabs {
  play(() => {
    meeting = published("A | B | C", unplaced: ["D"])
    for (speaker, slot) in [("A", 1), ("A", 3), ("B", 1)] { meeting.rule_out(speaker, slot) }
    tab = meeting.admin.open_tab("/organize/timetable")
    tab.click("Repair")
    expect tab.is_disabled("Show the moves")
    tab.click("Select A")
    tab.type("First slot that it may touch", "Monday, Mar 8, 09:30–09:55")
    tab.click("Show the moves")
    expect tab.texts(css(".wont-fit li")) == ["“A” won't fit."]
    expect tab.is_visible("This repair makes 0 moves") and not tab.is_visible("Accept")

    tab.click("Back")
    tab.click("Select D")
    tab.type("First slot that it may touch", "Monday, Mar 8, 09:00–09:25")
    tab.click("Show the moves")
    expect tab.texts(css(".wont-fit li")) == ["“D” won't fit."]
    expect table_rows(tab, within: "dialog") == [
      "A / a / no place / Monday, Mar 8, 09:30–09:55, Hall",
      "B / b / Monday, Mar 8, 09:30–09:55, Hall / Monday, Mar 8, 10:00–10:25, Hall",
      "C / c / Monday, Mar 8, 10:00–10:25, Hall / Monday, Mar 8, 09:00–09:25, Hall",
    ]

    is_accepted = each(true, false)
    tab.click(if is_accepted { "Accept" } else { "Cancel" })
    expect meeting.picture() == if is_accepted { "C | A | B" } else { "– | B | C" }
    expect tab.count(css(".repair-dialog")) == 0
  })
}

// Opens the dialog, and reads each talk's title, speaker and announced place.
fn talks_to_tick(meeting: Pictured) -> List<Text> {
  tab = meeting.admin.open_tab("/organize/timetable")
  tab.click("Repair")
  tab.texts(css("dialog tbody .wrap")).chunks(3).map(cells => cells.join(" / "))
}

test "once a room is lost, each talk to tick is shown with its announced place" with test_tabs {
  play(() => {
    meeting = two_days()
    meeting.admin.send(Server.rooms.remove(Seen.of(meeting.room("Hall"))))
    expect talks_to_tick(meeting) == [
      "A / a / Monday, Mar 8, 09:00–09:25, Hall",
      "C / c / Monday, Mar 8, 09:30–09:55, Hall",
      "E / e / Monday, Mar 8, 10:00–10:25, Hall",
      "F / f / Monday, Mar 8, 14:00–14:25, Hall",
      "G / g / Tuesday, Mar 9, 09:00–09:25, Hall",
    ]
  })
}

test "a talk to tick is shown with its last announced place, and not one that was never told"
    with test_tabs {
  play(() => {
    meeting = planned("A | B | – | –", unplaced: ["C"])
    meeting.rule_out("B", 2)
    expect talks_to_tick(meeting) == ["B / b / no place", "C / c / no place"]

    go_to(meeting.admin, :published)
    meeting.move("A", "Hall", 2)
    meeting.announce()
    for (title, slot) in [("A", 3), ("C", 4)] {
      meeting.move(title, "Hall", slot)
      meeting.rule_out(title, slot)
    }

    expect talks_to_tick(meeting)
      == ["A / a / Monday, Mar 8, 09:30–09:55, Hall", "B / b / no place", "C / c / no place"]
  })
}

test "the page says so if a repair is no longer what's shown, and can ask again" with test_tabs {
  play(() => {
    meeting = published("A B | C D | E –")
    meeting.rule_out("A", 1)
    tab = meeting.admin.open_tab("/organize/timetable")
    for label in ["Repair", "Select A", "Show the moves"] { tab.click(label) }
    meeting.move("B", "Annex", 3)
    tab.click("Accept")
    expect tab.screen().contains("this has changed since you saw it")
    expect meeting.picture() == "– – | C D | E B"

    for label in ["Back", "Show the moves"] { tab.click(label) }
    expect tab.is_visible("This repair makes 2 moves")
    tab.click("Accept")
    expect tab.is_visible("5 of 5") and not tab.is_visible("Repair")
  })
}

// The slots' ids aren't in order of time here.
test "a repair saves just what it showed, and spares pinned talks and earlier slots" (seed: u32) {
  var rng = random.new(seed), db = State {}
  _ = drawn_meeting(edit db, edit rng)
  before = copy db
  ticked = db.talks.all().keys().filter(_ => rng.chance(0.8))
  first = copy slots.all(db)[rng.below(db.slots.size())]
  outcomes = plan(db, ticked, first.id)
  shown = to_show(db, outcomes, first.id)
  placing.move_unpinned(edit db, new_places(outcomes), first.id)

  for id in db.talks.all().keys() {
    (was, now) = (before.placements.get(id), db.placements.get(id))
    move = shown.moves.first_where(it => it.talk_id == id)
    expect shown.wont_fit.any(it => it.talk_id == id) == (now is none and ticked.has(id))
    expect (move is none) == (was == now)
    if move is some(it) {
      expect it.from == before.whereabouts(id) and it.to.place() == db.whereabouts(id)
      expect now?.is_pinned == false
        and (was?.is_pinned == false or (was is none and ticked.has(id)))
      for place in [it.from, it.to.place()].filter_map(found => found) {
        expect place.span.starts >= first.span.starts
      }
    }
  }

  // No free place would do for a talk that's left out.
  for left_out in shown.wont_fit {
    for slot in slots.all(db).filter(it => it.span.starts >= first.span.starts) {
      for room_id in db.rooms.all().keys() {
        at = Place { slot_id: slot.id, room_id }
        expect placing.place(edit db, left_out.talk_id, at, is_pinned: false) fails _
      }
    }
  }
}
