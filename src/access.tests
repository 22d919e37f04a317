import calls { Edit, Seen }
import server/access_test { Customer }
import server/scenarios { anonymous }
import server/two_worlds
import ./account { joined, signed_in }
import ./availability { rule_out, seen_stretch }
import ./building { build_and_publish }
import ./fixtures { open_meeting, rename_hall }
import ./main { play }
import ./organizing { go_to }
import ./people { invited }
import ./privacy { try_hard_writes }
import ./slots { remove_slot, session }
import ./talks { enter_talk, find_talk, titled }
import ./wishes { wish_for }
import ./changes

// This fails if a user can see or change what's another's, or use what's only for organizers. It
// finds each export by itself, and lists the ones that are meant to be shared.
test "each route keeps users apart" with scenarios {
  set_time_limit(5m)
  access_test.run(with_meeting, set_up_users, shared + [:untested("/_calls/changes/announce")])
}

// Among all the other routes, the search above doesn't find an announcement that goes through.
test "announcing keeps users apart too" with scenarios {
  set_time_limit(5m)
  others = "/_calls/* except /_calls/changes/* /_calls/account/my_name"
  access_test.run(with_meeting, set_up_users, shared + [:untested(others)])
}

const shared: List<access_test.Exception> = [
  :shared("/_calls/account/join"),
  :shared("/_calls/reset/*"),
  :shared("/_calls/meeting/overview"),
  :shared("/_calls/talks/list"),
  :shared("/_calls/timetable/published"),
  :shared_reply("/_calls/announcements/list"),
  :shared_reply("/_calls/itinerary/mine"),
  :shared_input("/_calls/wishes/give", "talk_id"),
]

// The test above lets a `:shared` route send anything. This one plays a scene twice, changing only
// a secret, and fails if any route then sends an outsider something different. privacy.tests has
// more like it.
test "only staff can tell what a member's email address is" with scenarios {
  set_time_limit(5m)
  two_worlds.run(with_meeting, worlds => {
    (admin, (bo, _)) = (signed_in("admin"), invited("bo"))
    go_to(admin, :talks)
    _ = enter_talk(bo, "Waves")  // so that he has times to rule out
    go_to(admin, :published)
    _ = worlds.secretly_either(
      owner: admin,
      outsiders: [copy bo, anonymous()],
      () => admin.post_call(Server.people.invite("Ann", "ann@example.com", :member)),
      () => admin.post_call(Server.people.invite("Ann", "amy@example.com", :member)),
    )

    try_hard_writes([bo, anonymous()], admin)
  })
}

// List what a lower role may use after `except`, so that a route that's added later is refused too.
const only_for_admins = """
  /_calls/people/* except /_calls/people/list /_calls/people/invite /_calls/people/withdraw
  /_calls/people/set_disabled
  """

fn with_meeting(scene: fn()) {
  play(() => {
    admin = open_meeting(slot_count: 4)
    _ = enter_talk(admin, "Opening remarks")
    build_and_publish(admin)
    rename_hall(admin)
    admin.send(Server.changes.announce(Seen.of(admin.send(Server.changes.waiting()))))
    scene()
  })
}

// This is called for each of two users, on one server. It goes through every stage, so that each
// export is seen to work.
fn set_up_users(name: Str) -> Customer {
  (user, signed_out, admin) = (joined(name), joined("old-{name}"), signed_in("admin"))
  expect signed_out.post("/_calls/sign_out", "").status() == 204
  ((clerk, _), (leaver, leaver_id)) =
    (invited("clerk-{name}", :organizer), invited("left-{name}", :organizer))

  go_to(admin, :talks)
  title: Text = "A talk by {name}"
  id = enter_talk(user, "A draft by {name}")
  _ = user.send(Server.talks.revise(id, Edit.of(titled("A draft by {name}"), titled(title))))
  _ = enter_talk(user, "A mistake by {name}")
  user.send(Server.talks.withdraw(Seen.of(find_talk(user, "A mistake by {name}"))))
  rule_out(user, 2)

  // This leaves them two stretches of ruled-out time, and they free one.
  admin.send(Server.slots.add(session(9, 9, 2)))
  for slot in [5, 6] { rule_out(user, slot) }
  for slot in [6, 5] { remove_slot(admin, slot) }
  user.send(Server.availability.free_stretch(seen_stretch(user)))

  _ = enter_talk(leaver, "A talk by left-{name}")
  go_to(admin, :wishes)
  wish_for(user, "A talk by left-{name}", 7)
  go_to(admin, :published)
  rename_hall(admin)

  Customer {
    people: [user],
    staff: [copy admin, copy clerk],  // They may see every user's data.
    staff_only: [
      "/_calls/people/*", "/_calls/arranging/*", "/_calls/building/*", "/_calls/drafts/*",
      "/_calls/organizing/*", "/_calls/rooms/*", "/_calls/slots/*", "/_calls/changes/*",
      "/_calls/repairs/*", "/_calls/shifts/*",
    ],
    refused: [(signed_out, "/_calls/account/my_name"), (clerk, only_for_admins)],
    leavers: [(leaver, admin.new_call(Server.people.set_disabled(leaver_id, true)))],
  }
}
