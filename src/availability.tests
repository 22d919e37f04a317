import calls { Seen }
import tasks
import test_tabs { BrowserTab, css }
import server/scenarios { TestClient, checkpoint, kill, start, wait }
import ./account { joined }
import ./fixtures { open_meeting }
import ./mailing { mailed }
import ./main { play }
import ./organizing { go_to }
import ./pictures { two_days }
import ./slots { Session, add_one_slot, nth_slot, remove_slot, session }
import ./talks { enter_talk, find_talk }
import ./building
import ./repairs

with scenarios

pub fn rule_out(speaker: TestClient, slot: Int, is_away: Bool = true) {
  Slot { id, span } = nth_slot(speaker, slot)
  speaker.send(Server.availability.set_away(id, Seen.of(span), is_away))
}

fn hours_ruled_out(speaker: TestClient) -> List<Text> {
  times = speaker.send(Server.availability.mine())
  times.all_slots.filter(slot => times.ruled_out.has(slot.id)).map(slot => slot.span.hours())
}

fn stretch_hours(speaker: TestClient) -> List<Text> {
  speaker.send(Server.availability.mine()).stretches.map(span => span.hours())
}

pub fn seen_stretch(speaker: TestClient) -> Seen<Span> {
  Seen.of(speaker.send(Server.availability.mine()).stretches[0])
}

pub fn stretches_shown(tab: BrowserTab) -> List<Text> { tab.texts(css(".stretch > span")) }

test "a speaker rules slots out and in, and is warned if too few are left" with test_tabs {
  play(() => {
    (_, ann) = (open_meeting(slot_count: 3), joined("ann"))
    for title in ["One", "Two"] { _ = enter_talk(ann, title) }
    tab = ann.open_tab("/speaking")
    tab.click("Rule out Monday, Mar 8, 09:00–09:25")
    expect tab.count(css(".alert")) == 0
    tab.click("Rule out Monday, Mar 8, 10:00–10:25")
    expect tab.is_visible(
      "You're free in 1 slot and have 2 talks, so 1 will be listed as unplaced."
    )
    tab.click("Rule out Monday, Mar 8, 09:00–09:25")
    tab.reload()
    expect tab.texts(css(".away-chip[aria-pressed=true]")) == ["10:00–10:25"]
  })
}

test "someone who has withdrawn their talk can still free the slots that they ruled out"
    with test_tabs {
  play(() => {
    (_, ann) = (open_meeting(), joined("ann"))
    _ = enter_talk(ann, "Primes")
    rule_out(ann, 1)
    ann.send(Server.talks.withdraw(Seen.of(find_talk(ann, "Primes"))))
    ann.open_tab("/speaking").click("Rule out Monday, Mar 8, 09:00–09:25")
    expect hours_ruled_out(ann).is_empty()
  })
}

test "a time stays ruled out when the organizer replaces its slot" {
  play(() => {
    (admin, ann) = (open_meeting(slot_count: 1), joined("ann"))
    _ = enter_talk(ann, "Primes")
    rule_out(ann, 1)
    gone = nth_slot(admin, 1)
    remove_slot(admin, 1)
    admin.send(Server.slots.add(Session { ..session(8, 9, 3), minutes: 15, gap: 0 }))
    expect hours_ruled_out(ann) == ["09:00–09:15", "09:15–09:30"]
    expect ann.send(Server.availability.set_away(gone.id, Seen.of(gone.span), false)) fails e
      and e.message == "That slot has been removed."

    rule_out(ann, 1, is_away: false)
    expect hours_ruled_out(ann) == ["09:15–09:30"]
  })
}

test "someone who hasn't entered a talk has no times to rule out" {
  play(() => {
    _ = open_meeting()
    expect rule_out(joined("ann"), 1) fails e and e.message == "Enter a talk first."
  })
}

test "a speaker who has ruled out a day isn't put on it after it's shifted" {
  play(() => {
    meeting = two_days()
    (admin, g) = (copy meeting.admin, copy meeting.speakers["G"])
    for slot in 1..=4 { meeting.rule_out("G", slot) }
    meeting.shift(1, 30)
    expect hours_ruled_out(g) == ["09:30–09:55", "10:00–10:25", "10:30–10:55", "14:30–14:55"]
    expect meeting.move("G", "Annex", 3) fails e
      and e.message == "The speaker has ruled out that slot."

    meeting.remove_slot(5)
    repair = admin.send(Server.repairs.preview([find_talk(g, "G").id], meeting.slot_id(1)))
    expect repair.moves.is_empty() and repair.wont_fit.map(it => it.title) == ["G"]
    go_to(admin, :planning)
    admin.send(Server.building.build())
    expect meeting.sighting("G").value.place is none
  })
}

test "another slot is ruled out only while it overlaps the time, even after a restart" {
  play(() => {
    meeting = two_days()
    meeting.rule_out("G", 2)
    meeting.shift(1, 15)
    kill()
    start([])
    g = copy meeting.speakers["G"]
    expect hours_ruled_out(g) == ["09:15–09:40", "09:45–10:10"]
    expect stretch_hours(g) == ["09:40–09:45"]

    frees_all = each(false, true)
    if frees_all {
      rule_out(g, 1, is_away: false)
      expect hours_ruled_out(g) == ["09:45–10:10"] and stretch_hours(g) == ["09:40–09:45"]
      rule_out(g, 2, is_away: false)
      g.send(Server.availability.free_stretch(seen_stretch(g)))
    }

    meeting.shift(1, -15)
    expect hours_ruled_out(g).join(" ") == if frees_all { "" } else { "09:30–09:55" }
    expect stretch_hours(g).is_empty()
  })
}

test "a time that's left behind by a shift is listed, and blocks a shift until it's freed"
    with test_tabs {
  play(() => {
    meeting = two_days()
    f = copy meeting.speakers["F"]
    meeting.rule_out("F", 4)
    meeting.shift(4, 15)
    rule_out(f, 4, is_away: false)
    meeting.move("F", "Hall", 4)
    tab = f.open_tab("/speaking")
    expect hours_ruled_out(f).is_empty() and stretches_shown(tab) == ["Monday, Mar 8, 14:00–14:15"]
    expect meeting.shift(4, -15) fails e and e.message.ends_with("First move or unplace “F”.")

    tab.click("Free Monday, Mar 8, 14:00–14:15")
    expect stretches_shown(tab).is_empty()
    meeting.shift(4, -15)
    tab.reload()
    expect tab.texts(css(".whereabouts")) == ["Monday, Mar 8, 14:00–14:25, Hall"]
  })
}

test "a stretch is shown to someone with no talk, and isn't freed once it has changed"
    with test_tabs {
  play(() => {
    meeting = two_days()
    g = copy meeting.speakers["G"]
    meeting.rule_out("G", 4)
    meeting.withdraw("G")
    meeting.remove_slot(4)
    (tab, seen) = (g.open_tab("/speaking"), seen_stretch(g))
    expect stretches_shown(tab) == ["Monday, Mar 8, 14:00–14:25"]

    add_one_slot(meeting.admin, 8, "14:10", minutes: 25)
    expect g.send(Server.availability.free_stretch(seen)) fails e and e.code == "changed_elsewhere"
    wait(5s)
    tab.click("Free Monday, Mar 8, 14:00–14:10")
    expect tab.screen().contains("That wasn't saved, because this has changed")
    expect hours_ruled_out(g) == ["14:10–14:35"]
    expect stretches_shown(tab) == ["Monday, Mar 8, 14:00–14:10"]

    tab.click("Free Monday, Mar 8, 14:00–14:10")
    expect hours_ruled_out(g) == ["14:10–14:35"] and stretches_shown(tab).is_empty()
  })
}

test "stretches that touch are one, they're earliest first, and only their speaker frees one" {
  play(() => {
    meeting = two_days()
    (a, since) = (copy meeting.speakers["A"], checkpoint())
    meeting.shift(3, -5)
    for slot in [5, 3, 4, 2] { meeting.rule_out("A", slot) }
    for _ in 0..4 { meeting.remove_slot(2) }
    listed: List<Text> = ["09:30–10:20", "13:55–14:20", "09:00–09:25"]
    expect stretch_hours(a) == listed

    freeing = Server.availability.free_stretch(seen_stretch(a))
    for other in [copy meeting.speakers["B"], copy meeting.admin] {
      expect other.send(freeing) fails e and e.kind is :not_found
    }

    expect stretch_hours(a) == listed and stretch_hours(meeting.admin).is_empty()

    a.send(freeing)
    expect stretch_hours(a) == listed[1..] and meeting.picture() == "A B"
    expect mailed(since).is_empty()
  })
}

test "stretches that touch at midnight are listed and freed separately" with test_tabs {
  play(() => {
    meeting = two_days()
    add_one_slot(meeting.admin, 8, "23:30", minutes: 30)
    add_one_slot(meeting.admin, 9, "00:00", minutes: 30)
    for slot in [5, 6] { meeting.rule_out("G", slot) }
    for slot in [6, 5] { meeting.remove_slot(slot) }
    tab = meeting.speakers["G"].open_tab("/speaking")
    expect stretches_shown(tab) == ["Monday, Mar 8, 23:30–24:00", "Tuesday, Mar 9, 00:00–00:30"]
    tab.click("Free Monday, Mar 8, 23:30–24:00")
    expect stretches_shown(tab) == ["Tuesday, Mar 9, 00:00–00:30"]
  })
}

test "freeing a slot in the middle of a stretch leaves two, even once the slot is removed" {
  play(() => {
    meeting = two_days()
    g = copy meeting.speakers["G"]
    meeting.rule_out("G", 4)
    meeting.remove_slot(4)
    add_one_slot(meeting.admin, 8, "14:10", minutes: 5)
    either_side: List<Text> = ["14:00–14:10", "14:15–14:25"]
    expect hours_ruled_out(g) == ["14:10–14:15"] and stretch_hours(g) == either_side

    rule_out(g, 4, is_away: false)
    meeting.remove_slot(4)
    expect hours_ruled_out(g).is_empty() and stretch_hours(g) == either_side
  })
}

test "if a stretch is freed as a slot is added in it, it's freed whole or not at all" {
  play(() => {
    (admin, ann) = (open_meeting(slot_count: 1), joined("ann"))
    _ = enter_talk(ann, "Primes")
    rule_out(ann, 1)
    remove_slot(admin, 1)
    freeing = Server.availability.free_stretch(seen_stretch(ann))
    adding = Server.slots.add(Session { ..session(8, 9, 1), minutes: 10 })
    (reply, _) = simulate(
      only: [],
      () => tasks.all(() => ann.post_call(freeing), () => admin.post_call(adding)),
    )
    expect (hours_ruled_out(ann) + stretch_hours(ann)).join(" ")
      == if reply.status() == 200 { "" } else { "09:00–09:10 09:10–09:25" }
  })
}
