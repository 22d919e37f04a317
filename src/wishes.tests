import tasks
import test_tabs { css }
import server/scenarios { TestClient, wait }
import ./account { joined }
import ./fixtures { open_meeting }
import ./main { play }
import ./organizing { go_to }
import ./talks { TalkDetails, enter_talk, find_talk }

with scenarios

pub fn wish_for(attendee: TestClient, title: Str, points: Int) {
  attendee.send(Server.wishes.give(find_talk(attendee, title).id, points))
}

// Ann speaks on primes and knots, and Bo on waves. Returns the organizer, Ann and Bo.
fn open_wishes() -> (TestClient, TestClient, TestClient) {
  (admin, ann, bo) = (open_meeting(), joined("ann"), joined("bo"))
  for title in ["Primes", "Knots"] { _ = enter_talk(ann, title) }
  bo.send(Server.talks.enter(TalkDetails { title: "Waves", subject: :analysis }))
  go_to(admin, :wishes)
  (admin, ann, bo)
}

test "an attendee spreads their points, and can't go over the budget" with test_tabs {
  play(() => {
    _ = open_wishes()
    tab = joined("cy").open_tab("/wishes")
    tab.click("More points for Knots")
    tab.type("Points for Primes", "92")
    tab.press("tab")
    expect tab.is_visible("3 of 100 points left")
    tab.click("More points for Waves")
    expect tab.value("Points for Waves") == "3" and tab.is_disabled("More points for Knots")

    tab.type("Points for Knots", "6")
    tab.press("tab")
    expect tab.has_text(css("body"), "That's over your 100 points. This talk can have up to 5.")
    tab.click("Fewer points for Waves")
    tab.reload()
    expect ["Knots", "Primes", "Waves"].map(title => tab.value("Points for {title}"))
      == ["5", "92", ""]
    expect tab.is_visible("3 of 100 points left")
  })
}

test "talks are listed by title, and can be narrowed by words, subject or wish" with test_tabs {
  play(() => {
    (_, _, bo) = open_wishes()
    wish_for(bo, "Primes", 10)
    tab = bo.open_tab("/wishes")
    expect tab.texts(css(".talk h3")) == ["Knots", "Primes", "Waves"]
    expect tab.is_visible("Your talk") and not tab.is_visible("Points for Waves")
    tab.type("Subject", "Analysis")
    expect tab.texts(css(".talk h3")) == ["Waves"]
    tab.type("Subject", "All subjects")
    tab.type("Search talks", "ANN")
    expect tab.texts(css(".talk h3")) == ["Knots", "Primes"]
    tab.click("On my list")
    expect tab.texts(css(".talk h3")) == ["Primes"]
  })
}

test "points that couldn't be saved go back" with test_tabs {
  play(() => {
    tab = open_wishes().2.open_tab("/wishes")
    tab.set_network(:offline)
    tab.click("More points for Knots")
    expect tab.is_visible("95 of 100 points left")
    wait(1m)
    expect tab.is_visible("100 of 100 points left")
  })
}

test "points that are spent from several devices at once stay within the budget" {
  play(() => {
    simulate(only: [], () => {
      (_, cy) = (open_wishes(), joined("cy"))
      ids = cy.send(Server.talks.list()).map(talk => talk.id)
      replies = tasks.map_index(3, i => cy.post_call(Server.wishes.give(ids[i], 40)))
      expect replies.count(reply => reply.status() == 200) == 2
      expect cy.send(Server.wishes.mine()).sum(wish => wish.points) == 80
    })
  })
}

test "the points for a withdrawn talk can be given again" {
  play(() => {
    (_, ann, bo) = open_wishes()
    primes = find_talk(ann, "Primes")
    wish_for(bo, "Primes", 100)
    ann.send(Server.talks.withdraw(calls.Seen.of(primes)))
    expect bo.send(Server.wishes.mine()).is_empty()
    expect bo.send(Server.wishes.give(primes.id, 5)) fails e and e.kind is :not_found
    wish_for(bo, "Knots", 100)
  })
}

test "points can't be negative, for one's own talk, or given while the lists are closed" {
  play(() => {
    (admin, _, bo) = open_wishes()
    expect wish_for(bo, "Knots", -1) fails e and e.message == "Points can't be negative."
    expect wish_for(bo, "Knots", Int.max_value()) fails e and e.kind is :invalid
    expect wish_for(bo, "Waves", 5) fails e and e.message.contains("your own talk")
    go_to(admin, each(:talks, :planning))
    expect wish_for(bo, "Knots", 5) fails e and e.message == "Wish lists aren't open."
  })
}
