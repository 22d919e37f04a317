import test_tabs { css }
import server/scenarios { TestClient, wait }
import ./account { joined, signed_in }
import ./main { play }
import ./availability
import ./rooms

with scenarios

// Scenes start on March 1, 2027. These slots last 25 minutes, and start every half hour.
pub fn session(day: Int, hour: Int, count: SlotCount) -> Session {
  Session {
    day: time.Date.of(2027, 3, day) else panic("no such day"),
    starts: time.TimeOfDay.of(hour, 0, 0) else panic("no such hour"),
    count,
    minutes: 25,
    gap: 5,
  }
}

// Adds one slot on this day of March. `starts` is as in "14:10".
pub fn add_one_slot(organizer: TestClient, day: Int, starts: Str, minutes: TalkMinutes) {
  at = time.TimeOfDay.parse(starts) else panic("no such time")
  organizer.send(Server.slots.add(Session { ..session(day, 0, 1), starts: at, minutes }))
}

// Scenes count slots from 1, in order of time.
pub fn nth_slot(member: TestClient, slot: Int) -> Slot {
  member.send(Server.availability.mine()).all_slots[slot - 1]
}

pub fn remove_slot(organizer: TestClient, slot: Int) {
  organizer.send(Server.slots.remove(Seen.of(nth_slot(organizer, slot))))
}

test "slots are listed by day and time, whatever order they were added in" with test_tabs {
  play(() => {
    admin = signed_in("admin")
    admin.send(Server.slots.add(session(9, 9, 1)))
    admin.send(Server.slots.add(session(8, 14, 1)))
    tab = admin.open_tab("/organize/venue")
    tab.type("Day", "2027-03-08")
    tab.type("Slots", "3")
    tab.type("Minutes each", "40")
    tab.click("Add slots")
    expect tab.texts(css(".day-chips h3")) == ["Monday, Mar 8", "Tuesday, Mar 9"]
    expect tab.texts(css(".slot-chip span"))
      == ["09:00–09:40", "09:45–10:25", "10:30–11:10", "14:00–14:25", "09:00–09:25"]

    tab.click("Remove Monday, Mar 8, 09:45–10:25")
    tab.click("Remove")
    expect tab.texts(css(".slot-chip span"))
      == ["09:00–09:40", "10:30–11:10", "14:00–14:25", "09:00–09:25"]

    for name in ["Hall", "Annex", "Attic"] { admin.send(Server.rooms.add(name)) }
    tab.reload()
    expect tab.is_visible("3 rooms × 4 slots = space for 12 talks")
  })
}

test "a session that overlaps a slot adds nothing, but one may start as another ends" {
  play(() => {
    admin = signed_in("admin")
    admin.send(Server.slots.add(session(8, 10, 1)))
    expect admin.send(Server.slots.add(Session { ..session(8, 9, 2), minutes: 30 })) fails e
      and e.message == "09:35–10:05 would overlap the slot at 10:00–10:25."
    expect admin.send(Server.slots.list()).size == 1
    admin.send(Server.slots.add(Session { ..session(8, 9, 2), minutes: 30, gap: 0 }))
  })
}

test "slots can't be in the past, run past midnight, be too many or come from a member" {
  play(() => {
    expect joined("ann").send(Server.slots.add(session(8, 9, 1))) fails e and e.kind is :forbidden
    wait(27h)
    admin = signed_in("admin")
    expect admin.send(Server.slots.add(session(1, 9, 1))) fails e
      and e.message == "That day has already passed."
    expect admin.send(Server.slots.add(session(8, 23, 3))) fails e
      and e.message == "Those slots would run past midnight."
    for day in 2..6 { admin.send(Server.slots.add(session(day, 14, 20))) }
    expect admin.send(Server.slots.add(session(8, 9, 1))) fails e
      and e.message == "A meeting can have 80 slots."
  })
}
