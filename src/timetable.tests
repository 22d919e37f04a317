import test_tabs { BrowserTab, css }
import server/scenarios { becomes_true }
import ./availability { rule_out }
import ./building { Cast, build_and_publish, four_talks }
import ./main { play }
import ./wishes { wish_for }

with scenarios, test_tabs

// The title in each place, a row at a time, or "" where there's no talk.
pub fn grid_titles(tab: BrowserTab) -> List<Text> {
  var titles = List<Text>()
  for row in 1..=2 {
    for column in 2..=3 {
      cell: Text = ".timetable tbody tr:nth-of-type({row}) > :nth-child({column})"
      titles.push(tab.texts(css("{cell} .tile-title")).join(" and "))
    }
  }

  titles
}

test "the timetable appears when it's published, with each talk once and the reader's own points" {
  play(() => {
    Cast { admin, ann, bo, cy } = four_talks()
    rule_out(ann, 0)
    rule_out(admin, 0)
    for position in [0, 1] { rule_out(cy, position) }
    wish_for(bo, "Knots", 35)
    wish_for(cy, "Knots", 20)
    tab = bo.open_tab("/timetable")
    expect tab.is_visible("The timetable hasn't been published yet.")

    build_and_publish(admin)
    expect becomes_true(5s, () => tab.is_visible("Monday, Mar 8"))
    expect tab.texts(css(".timetable thead th")) == ["Time", "Hall", "Annex"]
    expect tab.texts(css(".timetable tbody .hours")) == ["09:00–09:25", "09:30–09:55"]
    expect grid_titles(tab) == ["Waves", "", "Primes", "Knots"]
    expect tab.texts(css(".unplaced .tile-title")) == ["Graphs"]
    expect tab.texts(css(".mark")) == ["You", "35"]

    tab.click(css(".tile-title", text: "Knots"))
    expect tab.is_visible("Monday, Mar 8, 09:30–09:55, Annex")
  })
}

test "a speaker sees where their talk is, and is asked before they rule out its slot" {
  play(() => {
    Cast { admin, ann, .. } = four_talks()
    rule_out(ann, 0)
    build_and_publish(admin)
    tab = ann.open_tab("/speaking")
    expect tab.texts(css(".whereabouts")) == ["Monday, Mar 8, 09:30–09:55, Hall"]
    tab.click("Rule out Monday, Mar 8, 09:30–09:55")
    tab.click("Rule it out")
    expect tab.texts(css(".whereabouts")) == ["Unplaced"]
  })
}
