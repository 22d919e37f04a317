// Each of these plays a scene twice, changing only a secret. The outsiders then call every query
// and mutation, and the test fails if any reply differs.
import server/scenarios { anonymous }
import server/two_worlds
import ./account { joined }
import ./availability { rule_out, slot_id }
import ./building { Cast, build_and_publish, four_talks }
import ./itinerary { fixed_four }
import ./main { play }
import ./organizing { go_to }
import ./talks { find_talk }
import ./wishes { wish_for }

with scenarios

test "nobody can tell which talk someone wished for, not even an admin" {
  set_time_limit(5m)
  two_worlds.run(play, worlds => {
    (Cast { admin, ann, bo, .. }, di) = (fixed_four(), joined("di"))
    (primes, waves) = (find_talk(di, "Primes").id, find_talk(di, "Waves").id)
    _ = worlds.secretly_either(
      owner: di,
      outsiders: [copy admin, copy ann, bo, anonymous()],
      () => di.post_call(Server.wishes.give(primes, 90)),
      () => di.post_call(Server.wishes.give(waves, 3)),
    )

    wish_for(ann, "Waves", 100)
    build_and_publish(admin)
  })
}

// The speakers' times leave only one timetable, so all that differs is the points that it loses.
test "an organizer who speaks can't tell how many points were lost" {
  set_time_limit(5m)
  two_worlds.run(play, worlds => {
    Cast { admin, ann, .. } = fixed_four()
    fans = ["di", "ed", "flo", "gus", "hal"].map(name => joined(name))
    for fan in fans { wish_for(fan, "Waves", 50) }
    knots = find_talk(ann, "Knots").id
    _ = worlds.secretly_either(
      owner: fans[0],
      outsiders: [copy admin, ann],
      () => fans[0].post_call(Server.wishes.give(knots, 50)),
      () => fans[0].post_call(Server.wishes.give(knots, 1)),
    )

    build_and_publish(admin)
  })
}

test "attendees can't tell when a speaker is away, or what's in the draft" {
  set_time_limit(5m)
  two_worlds.run(play, worlds => {
    Cast { admin, ann, bo, .. } = four_talks()
    (early, late) = (slot_id(ann, 0), slot_id(ann, 1))
    _ = worlds.secretly_either(
      owner: ann,
      outsiders: [bo, anonymous()],
      () => ann.post_call(Server.availability.set_away(early, true)),
      () => ann.post_call(Server.availability.set_away(late, true)),
    )

    go_to(admin, :planning)
    admin.send(Server.building.build())
  })
}
