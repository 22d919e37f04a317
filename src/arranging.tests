import tasks
import test_tabs { css }
import server/scenarios { TestClient }
import ./account { joined }
import ./availability { rule_out }
import ./building { build_and_publish }
import ./fixtures { Cast, four_talks, open_meeting }
import ./main { play }
import ./organizing { go_to }
import ./talks { enter_talk, find_talk }
import ./timetable { grid_titles, listing }
import ./wishes { wish_for }

with scenarios

// Ann can only make 09:00, and Bo only 09:30. So it's Primes and Graphs, and then Waves and Knots.
fn published_four() -> Cast {
  cast = four_talks()
  rule_out(cast.ann, 2)
  rule_out(cast.bo, 1)
  rule_out(cast.admin, 1)
  build_and_publish(cast.admin)
  availability.rule_out(cast.admin, 1, is_away: false)
  cast
}

// They're in the order of the grid, a row at a time.
fn choices_for(admin: TestClient, title: Str) -> List<Choice> {
  admin.send(Server.arranging.choices(find_talk(admin, title).id))
}

fn moving(choice: Choice) -> calls.ExportCall<()> { Server.arranging.move(Seen.of(choice.move)) }

test "an organizer swaps, unplaces and places talks, and is shown why some places won't do"
    with test_tabs {
  play(() => {
    tab = published_four().admin.open_tab("/organize/timetable")
    tab.click("Pick up Graphs")
    expect tab.texts(css(".target .tile-foot"))
      == ["Swap", "This talk's speaker can't take the other's slot.", "Swap"]
    expect tab.is_disabled("Swap: Monday, Mar 8, 09:30–09:55, Hall")
    tab.click("Swap: Monday, Mar 8, 09:30–09:55, Annex")
    expect grid_titles(tab) == ["Primes", "Knots", "Waves", "Graphs"]
    expect tab.has_text("Pick up Graphs", "Pinned") and tab.texts(css(".mark")) == ["Pinned"]

    tab.click("Pick up Primes")
    tab.click("Unplace")
    expect tab.texts(css(".unplaced .tile-title")) == ["Primes"] and tab.is_visible("3 of 4")
    tab.click("Pick up Primes")
    expect tab.count(css(".tile-foot", text: "The speaker has ruled out that slot.")) == 2
    tab.click("Replace: Monday, Mar 8, 09:00–09:25, Annex")
    expect grid_titles(tab) == ["", "Primes", "Waves", "Graphs"]
    expect tab.texts(css(".unplaced .tile-title")) == ["Knots"]

    tab.click("Pick up Graphs")
    tab.click("Unpin")
    expect not tab.has_text("Pick up Graphs", "Pinned")
  })
}

test "the server makes just the moves that it offers" {
  play(() => {
    Cast { admin, .. } = published_four()
    before = listing(admin)
    choice = copy choices_for(admin, each("Primes", "Graphs"))[each(0..4)]
    is_refused = admin.send(moving(choice)) fails _
    expect is_refused == (choice.refusal is not none) and is_refused == (listing(admin) == before)
  })
}

test "a speaker's two talks can trade places, but can't share a slot" {
  play(() => {
    (admin, ann) = (open_meeting(), joined("ann"))
    for title in ["One", "Two"] { _ = enter_talk(ann, title) }
    build_and_publish(admin)
    other_row = if listing(ann)[0].contains("09:00") { 2 } else { 0 }
    choices = choices_for(admin, "One")
    expect admin.send(moving(choices[other_row + 1])) fails e
      and e.message == "The speaker has another talk in that slot."
    admin.send(moving(choices[other_row]))
  })
}

test "a rebuild leaves a pinned talk in its room and slot, even if that costs points" {
  play(() => {
    Cast { admin, bo, .. } = published_four()
    for title in ["Primes", "Graphs"] { wish_for(bo, title, 50) }
    admin.send(moving(choices_for(admin, "Graphs")[0]))
    build_and_publish(admin)
    expect listing(bo)[0] == "Primes 09:00–09:25 Annex"
    expect listing(bo)[2] == "Graphs 09:00–09:25 Hall"
  })
}

test "a late talk that's been given an earlier one's place keeps it in a rebuild" {
  play(() => {
    (admin, ann) = (open_meeting(["Hall"], slot_count: 1), joined("ann"))
    (_, _) = (enter_talk(ann, "Prompt"), enter_talk(admin, "Late"))
    build_and_publish(admin)
    admin.send(moving(choices_for(admin, "Late")[0]))
    build_and_publish(admin)
    expect listing(ann) == ["Prompt unplaced", "Late 09:00–09:25 Hall"]
  })
}

test "a move is refused if it's out of date, too early, or not an organizer's" {
  play(() => {
    Cast { admin, cy, .. } = published_four()
    swap = copy choices_for(admin, "Graphs")[3]
    expect cy.send(moving(swap)) fails e and e.kind is :forbidden
    rule_out(cy, 2)
    expect admin.send(moving(swap)) fails e and e.message == "The speaker has ruled out that slot."

    as_it_was = Seen.of(Sighting { talk_id: swap.move.talk_id, place: swap.move.from })
    admin.send(moving(choices_for(admin, "Graphs")[0]))
    expect admin.send(moving(swap)) fails e and e.code == "changed_elsewhere"
    expect admin.send(Server.arranging.take_out(as_it_was)) fails e
      and e.code == "changed_elsewhere"

    go_to(admin, :wishes)
    expect admin.send(moving(choices_for(admin, "Graphs")[1])) fails e
      and e.message == "Close the wish lists first."
  })
}

test "of two talks that are sent to one place at once, only one goes" {
  play(() => {
    simulate(only: [], () => {
      Cast { admin, .. } = published_four()
      racing = ["Primes", "Knots"].map(title => copy choices_for(admin, title)[1])
      replies = tasks.map_index(2, i => admin.post_call(moving(racing[i])))
      expect replies.count(reply => reply.status() == 200) == 1
    })
  })
}
