import test_tabs { css }
import server/scenarios { TestClient, becomes_true, wait }
import ./account { joined, signed_in }
import ./availability { rule_out }
import ./fixtures { open_meeting }
import ./main { play }
import ./people { invited }
import ./pictures { two_days }
import ./drafts
import ./rooms
import ./slots { session }
import ./talks { enter_talk }
import ./wishes { wish_for }

with scenarios

pub fn seen_progress(organizer: TestClient) -> Seen<Progress> {
  Seen.of(organizer.send(Server.organizing.progress()))
}

pub fn go_to(organizer: TestClient, target: Stage) {
  loop {
    seen = seen_progress(organizer)
    if seen.value.stage == target { return }
    if Int(seen.value.stage) < Int(target) {
      organizer.send(Server.organizing.move_on(seen))
    } else {
      organizer.send(Server.organizing.go_back(seen))
    }
  }
}

test "what the organizer writes, and the meeting's days, are on everyone's first screen"
    with test_tabs {
  play(() => {
    (admin, home) = (signed_in("admin"), joined("ann").open_tab("/"))
    expect home.is_visible("The meeting is being set up") and not home.is_visible("Organize")
    tab = admin.open_tab("/organize")
    tab.type("Name", "Spring Meeting")
    tab.type("Venue", "Göttingen")
    tab.click("Save")
    for day in [10, 8, 9] { admin.send(Server.slots.add(session(day, 9, 1))) }
    expect becomes_true(5s, () => home.is_visible("Mar 8, 2027 to Mar 10, 2027"))
    expect home.texts(css("h1")) == ["Spring Meeting"] and home.is_visible("Göttingen")
  })
}

test "the call for talks opens only once there's a room and a slot" with test_tabs {
  play(() => {
    admin = signed_in("admin")
    admin.send(Server.rooms.add("Hall"))
    tab = admin.open_tab("/organize")
    tab.click("Open the call for talks")
    expect tab.has_text(css("body"), "Add a room and a slot first")
    admin.send(Server.slots.add(session(8, 9, 1)))
    wait(2s)
    tab.click("Open the call for talks")
    expect tab.texts(css("[aria-current=step] .step-title")) == ["Call for talks"]
  })
}

test "when two organizers move the meeting on together, it goes only one stage" {
  play(() => {
    (admin, (olga, _)) = (open_meeting(), invited("olga", :organizer))
    seen = seen_progress(olga)
    admin.send(Server.organizing.move_on(seen))
    expect olga.send(Server.organizing.move_on(seen)) fails e and e.code == "changed_elsewhere"
    expect seen_progress(olga).value.stage is :wishes
    expect joined("ann").send(Server.organizing.go_back(seen_progress(olga))) fails e
      and e.kind is :forbidden
  })
}

test "the stages end both ways, and going back to the first and on again changes nothing" {
  play(() => {
    meeting = two_days()
    admin = copy meeting.admin
    meeting.rule_out("E", 3)
    meeting.announce()
    expect meeting.set_pinned("E", true) fails e and e.message == "That talk is unplaced."
    expect admin.send(Server.organizing.move_on(seen_progress(admin))) fails e
      and e.message == "The timetable is already published."

    for _ in 0..4 { admin.send(Server.organizing.go_back(seen_progress(admin))) }
    expect admin.send(Server.organizing.go_back(seen_progress(admin))) fails e
      and e.message == "This is the first stage."

    for _ in 0..4 { admin.send(Server.organizing.move_on(seen_progress(admin))) }
    expect seen_progress(admin).value.stage is :published
    expect meeting.picture() == "A B | C D | – – | F – | G –" and meeting.waiting().is_empty()
    expect admin.send(Server.drafts.current()).pinned == [meeting.sighting("D").value.talk_id]
  })
}

test "an organizer sees what has come in, and withdraws someone's talk" with test_tabs {
  play(() => {
    (admin, ann, bo) = (open_meeting(["Hall"]), joined("ann"), joined("bo"))
    for title in ["Primes", "Knots"] { _ = enter_talk(ann, title) }
    _ = enter_talk(bo, "Waves")
    rule_out(bo, 1)
    go_to(admin, :wishes)
    for title in ["Primes", "Knots"] { wish_for(bo, title, 5) }
    tab = admin.open_tab("/organize")
    expect tab.texts(css(".stats dd")) == ["3", "1 more than will fit", "2", "1"]

    tab.click("Talks")
    expect tab.texts(css("tbody td:nth-child(1)")) == ["Primes", "Knots", "Waves"]
    expect tab.texts(css("tbody td:nth-child(4)")) == ["2", "2", "1"]
    tab.click("Withdraw Knots")
    tab.click(css("dialog button", text: "Withdraw"))
    expect tab.texts(css("tbody td:nth-child(2)")) == ["ann", "bo"]
  })
}
