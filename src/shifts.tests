import tasks
import test_tabs { BrowserTab, css }
import server/scenarios { checkpoint, move_clock, power_loss, start, wait }
import ../share/stage { Stage }
import ./account { joined, signed_in }
import ./changes { Change }
import ./mailing { mailed }
import ./main { play }
import ./organizing { go_to }
import ./people { invited }
import ./pictures { Pictured, two_days, two_days_picture }
import ./slots { nth_slot, session }
import ./wishes { wish_for }
import ./announcements
import ./arranging
import ./drafts
import ./timetable
import ./availability

with scenarios

const at_first = "09:00–09:25 09:30–09:55 10:00–10:25 14:00–14:25 09:00–09:25"
const running_late = "09:00–09:25 09:45–10:10 10:15–10:40 14:15–14:40 09:00–09:25"

fn hours(meeting: Pictured) -> Text {
  meeting.admin.send(Server.slots.list()).map(slot => slot.span.hours()).join(" ")
}

// As in "C 09:30 to 09:45".
fn new_start(change: Change) -> Text {
  (some(from), :placed(to)) = (change.from, change.to) else panic("it has kept a place")
  expect from.room == to.room
  "{change.title} {from.span.hours().first_bytes(5)} to {to.span.hours().first_bytes(5)}"
}

fn waiting(meeting: Pictured) -> Text {
  meeting.admin.send(Server.changes.waiting()).map(new_start).join(", ")
}

const four_late = "C 09:30 to 09:45, D 09:30 to 09:45, E 10:00 to 10:15, F 14:00 to 14:15"

test "talks keep their slots, rooms and pins, and their changes wait with nobody mailed" {
  play(() => {
    (meeting, since) = (two_days(), checkpoint())
    before = meeting.admin.send(Server.drafts.current())
    shown = meeting.preview_shift(2, 15)
    expect shown.moves.map(it => Text("{it.from.hours()} to {it.to.hours()}"))
      == ["09:30–09:55 to 09:45–10:10", "10:00–10:25 to 10:15–10:40", "14:00–14:25 to 14:15–14:40"]
    expect meeting.admin.send(Server.drafts.current()) == before

    meeting.admin.send(Server.shifts.accept(Seen.of(shown)))
    power_loss()
    start([])
    after = meeting.admin.send(Server.drafts.current())
    expect hours(meeting) == running_late and meeting.picture() == two_days_picture
    expect after.timetable.entries == before.timetable.entries
    expect after.pinned == [meeting.sighting("D").value.talk_id]
    expect waiting(meeting) == four_late and mailed(since).is_empty()
  })
}

test "the timetable, a route and its calendar file have the new times at once" with test_tabs {
  play(() => {
    (meeting, fan) = (two_days(), joined("fan"))
    wish_for(fan, "E", 10)
    meeting.shift(2, 15)
    tab = fan.open_tab("/timetable")
    expect tab.texts(css(".hours")).join(" ") == running_late
    tab.click("My route")
    expect tab.texts(css(".route > li:not(.free) :is(.when, h3)")) == ["10:15–10:40", "E"]
    tab.click("Add to calendar")
    expect tab.downloads()[0]
      .text()
      .contains("DTSTART:20270308T101500\r\nDTEND:20270308T104000\r\nSUMMARY:E\r\n")
  })
}

test "a talk that's shifted back stops waiting, unless its shift was announced" {
  play(() => {
    meeting = two_days()
    meeting.shift(2, 15)
    match each(0..3) {
      0 => {
        meeting.shift(4, -15)
        expect waiting(meeting) == "C 09:30 to 09:45, D 09:30 to 09:45, E 10:00 to 10:15"
      }
      1 => {
        meeting.shift(2, -15)
        expect waiting(meeting) == "" and hours(meeting) == at_first
      }
      else => {
        meeting.announce()
        told = meeting.admin.send(Server.announcements.list()) else panic("it's published")
        expect told.map(it => it.changes.map(new_start).join(", ")) == [four_late]
        meeting.shift(2, -15)
        expect meeting.admin.send(Server.announcements.list()) == told
        expect waiting(meeting)
          == "C 09:45 to 09:30, D 09:45 to 09:30, E 10:15 to 10:00, F 14:15 to 14:00"
      }
    }
  })
}

test "a slot may touch an earlier one, but not overlap or pass it" {
  play(() => {
    meeting = two_days()
    expect meeting.shift(2, -6) fails e
      and e.message == "09:24–09:49 would overlap the slot at 09:00–09:25."
    expect hours(meeting) == at_first
    meeting.shift(2, -5)
    expect hours(meeting) == "09:00–09:25 09:25–09:50 09:55–10:20 13:55–14:20 09:00–09:25"

    meeting.admin.send(Server.slots.add(session(9, 10, 1)))
    expect meeting.shift(6, -85) fails e
      and e.message == "08:35–09:00 would come before the slot at 09:00–09:25."
  })
}

test "a slot may end at 24:00, and none moves if one would end later" {
  play(() => {
    meeting = two_days()
    meeting.admin.send(Server.slots.add(session(9, 23, 1)))
    expect meeting.shift(5, 36) fails e
      and e.message == "The slot at 23:00–23:25 would run past midnight."
    expect hours(meeting) == "{at_first} 23:00–23:25"
    meeting.shift(5, 35)
    expect hours(meeting)
      == "09:00–09:25 09:30–09:55 10:00–10:25 14:00–14:25 09:35–10:00 23:35–24:00"
    expect waiting(meeting) == "G 09:00 to 09:35"
  })
}

test "a slot may start at 00:00, and no earlier" {
  play(() => {
    meeting = two_days()
    for _ in 0..2 { meeting.shift(1, -240) }
    expect meeting.shift(1, -61) fails e
      and e.message == "The slot at 01:00–01:25 would start before 00:00."
    meeting.shift(1, -60)
    expect hours(meeting) == "00:00–00:25 00:30–00:55 01:00–01:25 05:00–05:25 09:00–09:25"
  })
}

test "a shift is of 1 to 240 whole minutes" {
  play(() => {
    meeting = two_days()
    (minutes, status) =
      each(("1", 200), ("240", 200), ("0", 400), ("241", 400), ("-1", 400), ("1.5", 400))
    request = `{"slot_id": "ID", "direction": "later", "minutes": MINUTES}`
      .replace("MINUTES", minutes)
      .replace("ID", meeting.slot_id(2))
    reply = meeting.admin.post("/_calls/shifts/preview", "\{\"request\": {request}}")
    expect reply.status() == status
  })
}

test "a member can neither ask for a shift nor accept one" {
  play(() => {
    meeting = two_days()
    (shown, member) = (meeting.preview_shift(2, 15), copy meeting.speakers["C"])
    expect member.send(Server.shifts.preview(shown.request)) fails e and e.kind is :forbidden
    expect member.send(Server.shifts.accept(Seen.of(shown))) fails e and e.kind is :forbidden
    expect hours(meeting) == at_first
  })
}

test "a shift is refused if it's no longer just what was shown, or is made up" {
  play(() => {
    (meeting, (olga, _)) = (two_days(), invited("olga", :organizer))
    var shown = meeting.preview_shift(2, 15)
    match each(0..4) {
      0 => {
        meeting.shift(4, 10)
        expect hours(meeting) == "09:00–09:25 09:30–09:55 10:00–10:25 14:10–14:35 09:00–09:25"
      }
      1 => meeting.admin.send(Server.slots.add(session(8, 16, 1)))
      2 => meeting.remove_slot(3)
      else => shown.moves[2].to = shown.moves[2].from
    }

    before = hours(meeting)
    expect olga.send(Server.shifts.accept(Seen.of(shown))) fails e and e.code == "changed_elsewhere"
    expect hours(meeting) == before
  })
}

test "a shift before the first publishing isn't shown to members, and leaves nothing waiting" {
  play(() => {
    meeting = two_days(stage: each(Stage.preparing, Stage.talks, Stage.wishes, Stage.planning))
    meeting.shift(2, 15)
    member = copy meeting.speakers["C"]
    expect member.send(Server.timetable.published()) is none
    go_to(meeting.admin, :published)
    expect member.send(Server.timetable.published())?.all_slots[1].span.hours() == "09:45–10:10"
    expect meeting.picture() == two_days_picture and waiting(meeting) == ""
  })
}

test "a day that's over can be shifted" {
  play(() => {
    meeting = two_days()
    move_clock(10 * 24h)
    later = Pictured { ..meeting, admin: signed_in("admin") }
    later.shift(2, 15)
    expect hours(later) == running_late
  })
}

const blocked = "A talk can't go to a time that its speaker has ruled out. First move or unplace"

test "a shift can't carry a talk into a time that its speaker has ruled out" {
  play(() => {
    (meeting, since) = (two_days(), checkpoint())
    shown = meeting.preview_shift(2, 15)
    for speaker in ["A", "C", "D"] { meeting.rule_out(speaker, 3) }
    expect meeting.admin.send(Server.shifts.accept(Seen.of(shown))) fails e
      and e.message == "{blocked} “C”, “D”."
    expect meeting.preview_shift(2, 6) fails e and e.message == "{blocked} “C”, “D”."
    expect meeting.preview_shift(2, 5).moves.size == 3
    expect hours(meeting) == at_first and meeting.picture() == two_days_picture

    meeting.move("C", "Annex", 4)
    meeting.admin.send(Server.arranging.take_out(meeting.sighting("D")))
    meeting.shift(2, 15)
    expect hours(meeting) == running_late and mailed(since).is_empty()

    // The time that was ruled out is still 10:00–10:25, which two slots now overlap.
    expect meeting.speakers["C"].send(Server.availability.mine()).ruled_out
      == [meeting.slot_id(2), meeting.slot_id(3)]
  })
}

test "if two organizers accept one shift at once, the slots move once" {
  play(() => {
    meeting = two_days()
    accepting = Server.shifts.accept(Seen.of(meeting.preview_shift(2, 15)))
    replies = simulate(only: [], () => tasks.map_index(2, _ => meeting.admin.post_call(accepting)))
    expect replies.count(reply => reply.status() == 200) == 1 and hours(meeting) == running_late
  })
}

fn dialog_for_slot_2(meeting: Pictured) -> BrowserTab {
  tab = meeting.admin.open_tab("/organize/venue")
  tab.click("Shift slots")
  tab.type("First slot to shift", "Monday, Mar 8, 09:30–09:55")
  tab
}

fn old_and_new(tab: BrowserTab) -> List<Text> {
  tab.texts(css("dialog tbody tr > *")).chunks(2).map(cells => cells.join(" to "))
}

test "an organizer picks a slot, reads the old and new times, and cancels or accepts"
    with test_tabs {
  play(() => {
    meeting = two_days()
    tab = dialog_for_slot_2(meeting)
    tab.type("Minutes", "15")
    tab.click("Show the new times")
    expect tab.is_visible("15 minutes later on Monday, Mar 8")
    expect old_and_new(tab)
      == ["09:30–09:55 to 09:45–10:10", "10:00–10:25 to 10:15–10:40", "14:00–14:25 to 14:15–14:40"]

    (button, expected) = each(("Accept", running_late), ("Cancel", at_first))
    tab.click(button)
    expect tab.count(css(".shift-dialog")) == 0 and hours(meeting) == expected
    expect tab.texts(css(".slot-chip span")).join(" ") == expected
  })
}

test "the page says why a shift is refused, and can ask again" with test_tabs {
  play(() => {
    meeting = two_days()
    tab = dialog_for_slot_2(meeting)
    tab.type("Later or earlier", "Earlier")
    for (minutes, reason) in [
      ("0", "Choose from 1 to 240 minutes."),
      ("241", "Choose from 1 to 240 minutes."),
      ("6", "09:24–09:49 would overlap the slot at 09:00–09:25."),
    ] {
      tab.type("Minutes", minutes)
      tab.click("Show the new times")
      expect tab.screen().contains(reason) and not tab.is_visible("Accept")
    }

    tab.type("Minutes", "5")
    tab.click("Show the new times")
    meeting.shift(4, 10)
    tab.click("Accept")
    expect tab.screen().contains("this has changed since you saw it")

    for label in ["Back", "Show the new times"] { tab.click(label) }
    expect old_and_new(tab)
      == ["09:30–09:55 to 09:25–09:50", "10:00–10:25 to 09:55–10:20", "14:10–14:35 to 14:05–14:30"]
    tab.click("Accept")
    expect hours(meeting) == "09:00–09:25 09:25–09:50 09:55–10:20 14:05–14:30 09:00–09:25"
  })
}

test "there's nothing to shift until there's a slot" with test_tabs {
  play(() => {
    tab = signed_in("admin").open_tab("/organize/venue")
    expect tab.is_visible("Time slots") and not tab.is_visible("Shift slots")
  })
}

test "a slot isn't removed if it has been shifted since it was shown" with test_tabs {
  play(() => {
    meeting = two_days()
    seen = Seen.of(nth_slot(meeting.admin, 2))
    tab = meeting.admin.open_tab("/organize/venue")
    tab.click("Remove Monday, Mar 8, 09:30–09:55")
    meeting.shift(2, 15)
    wait(5s)
    tab.click("Remove")
    expect meeting.admin.send(Server.slots.remove(seen)) fails e and e.code == "changed_elsewhere"
    expect hours(meeting) == running_late and meeting.picture() == two_days_picture

    for label in ["Remove Monday, Mar 8, 09:45–10:10", "Remove"] { tab.click(label) }
    expect meeting.picture() == "A B | E – | F – | G –"
  })
}

test "a speaker doesn't rule out a slot's new times by answering for its old ones" with test_tabs {
  play(() => {
    meeting = two_days()
    (slot, speaker) = (nth_slot(meeting.admin, 2), copy meeting.speakers["C"])
    tab = speaker.open_tab("/speaking")
    tab.click("Rule out Monday, Mar 8, 09:30–09:55")
    meeting.shift(2, 15)
    wait(5s)
    tab.click("Rule it out")
    expect tab.screen().contains("That wasn't saved, because this has changed")
    expect speaker.send(Server.availability.set_away(slot.id, Seen.of(slot.span), true)) fails e
      and e.code == "changed_elsewhere"
    expect speaker.send(Server.availability.mine()).ruled_out.is_empty()

    for label in ["Rule out Monday, Mar 8, 09:45–10:10", "Rule it out"] { tab.click(label) }
    expect meeting.picture() == "A B | – D | E – | F – | G –"
  })
}
