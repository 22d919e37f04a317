import test_tabs { css }
import server/scenarios
import ./account { joined }
import ./availability { rule_out }
import ./fixtures { Cast, four_talks }
import ./main { play }
import ./organizing { go_to }
import ./people { invited }
import ./timetable { grid_titles }
import ./wishes { wish_for }

with scenarios

// Each list has 60 points for Primes, 30 for Graphs and 10 for Waves. Primes and Graphs start out
// together, which loses 30%. The best that two slots allow is to lose Waves, which is 10%.
fn planning_with_lists() -> Cast {
  cast = four_talks()
  for number in 0..5 {
    fan = joined("fan{number}")
    for (title, points) in [("Primes", 60), ("Graphs", 30), ("Waves", 10)] {
      wish_for(fan, title, points)
    }
  }

  go_to(cast.admin, :planning)
  cast
}

test "an organizer builds the timetable and publishes it" with test_tabs {
  play(() => {
    Cast { ann, bo, .. } = planning_with_lists()
    rule_out(ann, 2)
    rule_out(bo, 1)
    tab = invited("olga", :organizer).0.open_tab("/organize/timetable")
    expect tab.is_visible("0 of 4") and tab.count(css(".unplaced .tile")) == 4
    tab.click("Build the timetable")
    expect tab.texts(css(".stats dd")) == ["4 of 4"]
    expect grid_titles(tab) == ["Primes", "Knots", "Waves", "Graphs"]

    tab.click("Publish")
    tab.click("Publish it")
    expect tab.is_visible("Published timetable") and not tab.is_visible("Rebuild")
    expect ann.send(Server.timetable.published()) is not none
  })
}
