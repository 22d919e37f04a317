// Each of these plays a scene twice, changing only a secret. The outsiders then call every query
// and mutation, and the test fails if any reply differs.
import calls { Seen }
import test_tabs
import server/scenarios { TestClient, anonymous, checkpoint }
import server/two_worlds
import ./account { joined, mailed_code }
import ./arranging { Sighting }
import ./availability { rule_out }
import ./building { build_and_publish }
import ./fixtures { Cast, fixed_four, four_talks, rename_hall }
import ./main { play }
import ./organizing { go_to }
import ./people { invited }
import ./shifts { Direction }
import ./talks { find_talk }
import ./wishes { wish_for }
import ./reset

with scenarios

// two_worlds can't make up arguments for these exports, so each outsider tries them here, on
// every talk and slot. The admin looks up what to send, and gives them something to announce.
pub fn try_hard_writes(outsiders: [TestClient], admin: TestClient) {
  timetable = admin.send(Server.drafts.current()).timetable
  talk_ids = timetable.entries.map(entry => entry.talk.id)
  for number, outsider in outsiders {
    for entry in timetable.entries {
      for points in [100, 0] {
        _ = outsider.post_call(Server.wishes.give(entry.talk.id, points))
      }

      seen = Seen.of(Sighting { talk_id: entry.talk.id, place: entry.place })
      for is_pinned in [true, false] {
        _ = outsider.post_call(Server.arranging.set_pinned(seen, is_pinned))
      }
    }

    for slot in timetable.all_slots {
      _ = outsider.post_call(Server.availability.set_away(slot.id, Seen.of(slot.span), false))
      _ = outsider.post_call(Server.availability.free_stretch(Seen.of(slot.span)))
      _ = outsider.post_call(Server.repairs.preview(talk_ids, slot.id))
      for direction in Direction.all {
        request = Request { slot_id: slot.id, minutes: 30, direction }
        _ = outsider.post_call(Server.shifts.preview(request))
      }
    }

    choices = talk_ids.flat_map(id => admin.send(Server.arranging.choices(id)))
    if choices.first_where(it => it.refusal is none) is some(choice) {
      _ = outsider.post_call(Server.arranging.move(Seen.of(choice.move)))
    }

    rename_hall(admin)
    _ = outsider.post_call(Server.changes.announce(Seen.of(admin.send(Server.changes.waiting()))))

    // It's a spare account's password, since a reset signs its owner out.
    (_, since) = (joined("spare{number}"), checkpoint())
    outsider.send(Server.reset.send_link("spare{number}@example.com"))
    outsider.send(Server.reset.set_password(mailed_code("spare{number}", since), "a-new-password"))
  }
}

test "nobody can tell which talk someone wished for, not even an admin" {
  set_time_limit(10m)
  two_worlds.run(play, worlds => {
    (Cast { admin, ann, bo, .. }, di) = (fixed_four(), joined("di"))
    (primes, waves) = (find_talk(di, "Primes").id, find_talk(di, "Waves").id)
    outsiders = [copy admin, copy ann, bo, anonymous()]
    _ = worlds.secretly_either(
      owner: di,
      outsiders: outsiders,
      () => di.post_call(Server.wishes.give(primes, 90)),
      () => di.post_call(Server.wishes.give(waves, 3)),
    )

    wish_for(ann, "Waves", 100)
    build_and_publish(admin)
    try_hard_writes(outsiders, admin)
  })
}

// The speakers' times leave only one timetable, so all that differs is the points that it loses.
test "an organizer who speaks can't tell how many points were lost" {
  set_time_limit(10m)
  two_worlds.run(play, worlds => {
    Cast { admin, ann, .. } = fixed_four()
    fans = ["di", "ed", "flo", "gus", "hal"].map(name => joined(name))
    for fan in fans { wish_for(fan, "Waves", 50) }
    knots = find_talk(ann, "Knots").id
    _ = worlds.secretly_either(
      owner: fans[0],
      outsiders: [copy admin, copy ann],
      () => fans[0].post_call(Server.wishes.give(knots, 50)),
      () => fans[0].post_call(Server.wishes.give(knots, 1)),
    )

    build_and_publish(admin)
    try_hard_writes([copy admin, ann], admin)
  })
}

// Ann can't make the slot that Waves has to be in, so whatever she gives it is lost.
test "an organizer who doesn't speak can't tell what a speaker gave a talk" {
  set_time_limit(10m)
  two_worlds.run(play, worlds => {
    (Cast { admin, ann, .. }, (olga, _)) = (fixed_four(), invited("olga", :organizer))
    for name in ["di", "ed", "flo", "gus"] { wish_for(joined(name), "Waves", 25) }
    waves = find_talk(ann, "Waves").id
    _ = worlds.secretly_either(
      owner: ann,
      outsiders: [copy olga],
      () => ann.post_call(Server.wishes.give(waves, 100)),
      () => ann.post_call(Server.wishes.give(waves, 25)),
    )

    build_and_publish(olga)
    _ = olga.send(Server.drafts.current())
    try_hard_writes([olga], admin)
  })
}

test "attendees can't tell when a speaker is away, or what's in the draft" {
  set_time_limit(10m)
  two_worlds.run(play, worlds => {
    Cast { admin, ann, bo, .. } = four_talks()
    [early, late] = ann.send(Server.availability.mine()).all_slots else panic("there are two")
    _ = worlds.secretly_either(
      owner: ann,
      outsiders: [copy bo, anonymous()],
      () => ann.post_call(Server.availability.set_away(early.id, Seen.of(early.span), true)),
      () => ann.post_call(Server.availability.set_away(late.id, Seen.of(late.span), true)),
    )

    go_to(admin, :planning)
    admin.send(Server.building.build())

    // The draft is kept when wish lists reopen, and points can only be given then.
    go_to(admin, :wishes)
    try_hard_writes([bo, anonymous()], admin)
    go_to(admin, :planning)
  })
}

// The shift takes both slots away from the time that Ann ruled out. Bo tries to free each of those.
test "attendees can't tell which stretch of time a speaker has ruled out" {
  set_time_limit(10m)
  two_worlds.run(play, worlds => {
    Cast { admin, ann, bo, .. } = four_talks()
    [early, late] = ann.send(Server.availability.mine()).all_slots else panic("there are two")
    _ = worlds.secretly_either(
      owner: ann,
      outsiders: [copy bo, anonymous()],
      () => ann.post_call(Server.availability.set_away(early.id, Seen.of(early.span), true)),
      () => ann.post_call(Server.availability.set_away(late.id, Seen.of(late.span), true)),
    )

    request = Request { slot_id: early.id, minutes: 120, direction: :later }
    admin.send(Server.shifts.accept(Seen.of(admin.send(Server.shifts.preview(request)))))
    for slot in [early, late] {
      _ = bo.post_call(Server.availability.free_stretch(Seen.of(slot.span)))
    }

    expect ann.send(Server.availability.mine()).stretches.size == 1
    try_hard_writes([bo, anonymous()], admin)
  })
}

// Primes loses its place, and Waves is withdrawn.
test "an announcement doesn't show who wished for its talks, or for one that's withdrawn" {
  set_time_limit(10m)
  two_worlds.run(play, worlds => {
    (Cast { admin, ann, bo, .. }, di) = (fixed_four(), joined("di"))
    build_and_publish(admin)
    (primes, waves) = (find_talk(di, "Primes").id, find_talk(di, "Waves").id)
    outsiders = [copy admin, copy ann, copy bo]
    _ = worlds.secretly_either(
      owner: di,
      outsiders: outsiders,
      () => di.post_call(Server.wishes.give(primes, 90)),
      () => di.post_call(Server.wishes.give(waves, 3)),
    )

    rule_out(ann, 1)
    bo.send(Server.talks.withdraw(Seen.of(find_talk(bo, "Waves"))))
    wish_for(di, "Graphs", 1)
    try_hard_writes(outsiders, admin)
    expect ann.send(Server.announcements.list())?.size == 1
  })
}

// Ann speaks and then is away, and Di has a clash, so between them they have every kind of stop
// that shows points.
test "no screen that offers to print shows how many points its reader gave" with test_tabs {
  set_time_limit(5m)
  play(() => {
    (Cast { admin, ann, .. }, di) = (fixed_four(), joined("di"))
    build_and_publish(admin)
    for reader in [ann, di] {
      printed = printouts(reader, [("Graphs", 46), ("Waves", 21), ("Knots", 7)])
      expect not printed.is_empty()
      expect printed == printouts(reader, [("Graphs", 3), ("Waves", 2), ("Knots", 1)])
    }
  })
}

// Gives these points, and prints each screen in the menu that has a button for that.
fn printouts(reader: TestClient, given: [(Str, Int)]) -> List<Text> {
  for (title, points) in given { wish_for(reader, title, points) }
  tab = reader.open_tab("/")
  var printed = List<Text>()
  for link in tab.texts(test_tabs.css("nav[aria-label=Main] a")) {
    tab.click(link)
    if not tab.is_visible("Print") { continue }
    tab.set_printing(true)
    printed.push(tab.screen())
    tab.set_printing(false)
  }

  tab.close()
  printed
}
