import calls { Seen }
import test_tabs { css }
import server/scenarios { TestClient }
import ./account { joined }
import ./availability { rule_out }
import ./building { Cast, four_talks }
import ./main { play }
import ./organizing { go_to }
import ./people { invited }
import ./talks { find_talk }
import ./timetable { grid_titles }
import ./wishes { wish_for }

with scenarios

// Each list has 60 points for Primes, 30 for Graphs and 10 for Waves. Primes and Graphs start out
// together, which loses 30%. The best that two slots allow is to lose Waves, which is 10%.
fn planning_with_lists(list_count: Int) -> Cast {
  cast = four_talks()
  for number in 0..list_count {
    fan = joined("fan{number}")
    for (title, points) in [("Primes", 60), ("Graphs", 30), ("Waves", 10)] {
      wish_for(fan, title, points)
    }
  }

  go_to(cast.admin, :planning)
  cast
}

fn figures_for(organizer: TestClient) -> Figures? {
  organizer.send(Server.drafts.current()).figures
}

test "an organizer builds the timetable, reads how it went, and publishes it" with test_tabs {
  play(() => {
    Cast { ann, bo, .. } = planning_with_lists(5)
    rule_out(ann, 1)
    rule_out(bo, 0)
    tab = invited("olga", :organizer).0.open_tab("/organize/timetable")
    expect tab.is_visible("0 of 4") and tab.count(css(".unplaced .tile")) == 4
    tab.click("Build the timetable")
    expect tab.texts(css(".stats dd")) == ["4 of 4", "30%", "10%", "5"]
    expect grid_titles(tab) == ["Primes", "Knots", "Waves", "Graphs"]

    tab.click("Publish")
    tab.click("Publish it")
    expect tab.is_visible("Published timetable") and not tab.is_visible("Rebuild")
    expect ann.send(Server.timetable.published()) is not none
  })
}

test "there are no figures from fewer than five lists" {
  play(() => {
    (_, (olga, _)) = (planning_with_lists(4), invited("olga", :organizer))
    olga.send(Server.building.build())
    expect figures_for(olga) is none
  })
}

test "a list that names only unplaced talks doesn't count toward the five" {
  play(() => {
    useful_lists = each(4, 5)
    (Cast { admin, bo, .. }, (olga, _)) =
      (planning_with_lists(useful_lists), invited("olga", :organizer))
    go_to(olga, :wishes)
    wish_for(bo, "Knots", 100)
    go_to(olga, :planning)
    for position in [0, 1] { rule_out(admin, position) }
    olga.send(Server.building.build())
    expect figures_for(olga)?.list_count == if useful_lists == 5 { some(5) } else { none }
  })
}

test "an organizer who has entered a talk gets no figures, even after withdrawing it" {
  play(() => {
    (Cast { admin, ann, .. }, (olga, _)) = (planning_with_lists(5), invited("olga", :organizer))
    admin.send(Server.talks.withdraw(Seen.of(find_talk(admin, "Knots"))))
    admin.send(Server.building.build())
    expect figures_for(admin) is none and figures_for(olga) is not none
    expect figures_for(ann) fails e and e.kind is :forbidden
  })
}

test "the figures go when the timetable changes, since they'd be wrong" {
  play(() => {
    (Cast { ann, .. }, (olga, _)) = (planning_with_lists(5), invited("olga", :organizer))
    olga.send(Server.building.build())
    for position in [0, 1] { rule_out(ann, position) }
    expect figures_for(olga) is none
  })
}
