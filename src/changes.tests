import calls
import test_tabs { BrowserTab, css }
import server/scenarios { becomes_true }
import ./main { play }
import ./organizing { go_to }
import ./pictures { planned, published }
import ./slots { session }
import ./building

with scenarios

// Each row of the tables in `within`, with its cells joined by " / ".
pub fn table_rows(tab: BrowserTab, within: Str = "main") -> List<Text> {
  tab.texts(css("{within} .changes tbody tr > *")).chunks(4).map(cells => cells.join(" / "))
}

// For a test that has no server.
pub fn waiting_in(db: State) -> List<state.Change> { unannounced(db) }

test "nothing waits before the timetable is first published, or just after" {
  play(() => {
    meeting = planned("A B | C –")
    meeting.move("A", "Annex", 2)
    expect meeting.waiting().is_empty()
    go_to(meeting.admin, :published)
    expect meeting.waiting().is_empty() and meeting.picture() == "– B | C A"
  })
}

test "nothing waits for a new title, or a talk that's back at the same time in the same room" {
  play(() => {
    meeting = published("A B | C D | E –")
    meeting.move("E", "Annex", 3)
    meeting.move("E", "Hall", 3)
    meeting.retitle("C", "C, revised")
    expect meeting.waiting().is_empty()

    meeting.remove_slot(3)
    expect meeting.waiting() == ["E: Hall 3 to no place"]
    meeting.admin.send(Server.slots.add(session(8, 10, 1)))
    meeting.move("E", "Hall", 3)
    expect meeting.waiting().is_empty()
  })
}

test "a talk waits if it's moved to the same hours on another day" {
  play(() => {
    meeting = published("A")
    meeting.admin.send(Server.slots.add(session(9, 9, 1)))
    meeting.move("A", "Hall", 2)
    expect meeting.waiting().size == 1
  })
}

test "a withdrawn talk waits under its last title, unless it had no announced place" {
  play(() => {
    meeting = published("A B | C –", unplaced: ["D"])
    meeting.move("D", "Annex", 2)
    meeting.retitle("B", "B, revised")
    for title in ["D", "B, revised"] { meeting.withdraw(title) }
    meeting.rename_room("Hall", "Aula")
    expect meeting.waiting()
      == ["A: Hall 1 to Aula 1", "B, revised: Annex 1 to withdrawn", "C: Hall 2 to Aula 2"]
  })
}

test "changes go on waiting through unpublishing, a rebuild and publishing again" {
  play(() => {
    meeting = published("A | B")
    go_to(meeting.admin, :planning)
    meeting.rule_out("A", 1)
    meeting.admin.send(Server.building.build())
    traded: List<Text> = ["A: Hall 1 to Hall 2", "B: Hall 2 to Hall 1"]
    expect meeting.waiting() == traded
    go_to(meeting.admin, :published)
    expect meeting.waiting() == traded
    expect meeting.speakers["A"].send(Server.changes.waiting()) fails e and e.kind is :forbidden
  })
}

test "an organizer reads the waiting changes, in the talks' order of entry" with test_tabs {
  play(() => {
    meeting = published("D C | B –", unplaced: ["A"])
    tab = meeting.admin.open_tab("/organize/changes")
    expect tab.is_visible("No changes are waiting.")
    tab.click("Draft")
    meeting.rule_out("D", 1)
    meeting.withdraw("B")
    meeting.move("A", "Annex", 2)
    expect becomes_true(5s, () => tab.is_visible("3 changes haven't been announced"))
    tab.click("3 changes haven't been announced")
    expect table_rows(tab) == [
      "A / a / no place / Monday, Mar 8, 09:30–09:55, Annex",
      "B / b / Monday, Mar 8, 09:30–09:55, Hall / withdrawn",
      "D / d / Monday, Mar 8, 09:00–09:25, Hall / no place",
    ]
  })
}
