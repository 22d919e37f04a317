import calls { Seen }
import random
import server/backend
import server/scenarios { TestClient }
import server/store
import ./state { Talk }
import ./account { joined }
import ./availability { rule_out }
import ./fixtures { Cast, drawn_meeting, four_talks, open_meeting }
import ./main { play }
import ./organizing { go_to }
import ./people { invited }
import ./pictures { Pictured, entered }
import ./talks { TalkDetails, enter_talk, find_talk }
import ./timetable { listing }
import ./wishes { wish_for }
import ./rooms
import ./itinerary

with scenarios

pub fn build_and_publish(admin: TestClient) {
  go_to(admin, :planning)
  admin.send(Server.building.build())
  go_to(admin, :published)
}

// Each published slot's talks, in the order of entry.
fn titles_by_slot(reader: TestClient) -> List<List<Text>> {
  shown = reader.send(Server.timetable.published()) else panic("it isn't published")
  shown.all_slots.map(slot => {
    shown.entries.filter(it => it.place?.slot_id == slot.id).map(it => Text(it.talk.details.title))
  })
}

test "talks that one person wants are kept apart, and out of slots that were ruled out" {
  play(() => {
    (Cast { admin, ann, .. }, di) = (four_talks(), joined("di"))
    rule_out(ann, 1)
    for title in ["Primes", "Graphs"] { wish_for(di, title, 50) }
    wish_for(ann, "Waves", 10)
    build_and_publish(admin)
    expect listing(di) == [
      "Primes 09:30–09:55 Hall",
      "Waves 09:00–09:25 Hall",
      "Graphs 09:00–09:25 Annex",
      "Knots 09:30–09:55 Annex",
    ]
  })
}

// The timetable that's built if this person's is the only list, and has 100 points for talk B.
fn built_for_fan_of_b(meeting: Pictured, fan: TestClient) -> List<Text> {
  go_to(meeting.admin, :wishes)
  wish_for(fan, "B", 100)
  build_and_publish(meeting.admin)
  wish_for(fan, "B", 0)
  listing(meeting.admin)
}

// Builds and publishes the meeting, and returns each slot's talks, as in ["A D", "B C"].
fn built(meeting: Pictured) -> List<Text> {
  build_and_publish(meeting.admin)
  titles_by_slot(meeting.admin).map(here => here.join(" "))
}

test "a build doesn't show that a talk is wanted by the speaker of a pinned one" {
  play(() => {
    meeting = entered(["A", "B", "C", "D"], room_count: 2, slot_count: 2)
    meeting.pin("A", slot: 1)
    meeting.pin("D", slot: 2)
    for_listener = built_for_fan_of_b(meeting, joined("fan"))
    expect built_for_fan_of_b(meeting, meeting.speakers["A"]) == for_listener
    expect built_for_fan_of_b(meeting, meeting.speakers["D"]) == for_listener
  })
}

test "a build doesn't show that a talk is wanted by a speaker who ruled out a slot" {
  play(() => {
    meeting = entered(["A", "B", "C"], room_count: 1, slot_count: 3)
    meeting.pin("A", slot: 3)
    meeting.rule_out("A", 1)
    expect built_for_fan_of_b(meeting, meeting.speakers["A"])
      == built_for_fan_of_b(meeting, joined("fan"))
  })
}

test "a speaker's list counts in full, and their route still goes to their own talk" {
  play(() => {
    Pictured { admin, speakers } = entered(["A", "B", "C", "D"], room_count: 2, slot_count: 2)
    for title in ["B", "D"] { wish_for(speakers["A"], title, 50) }
    build_and_publish(admin)
    by_slot = titles_by_slot(admin)
    expect by_slot.all(here => here.has("B") != here.has("D"))

    route = speakers["A"].send(Server.itinerary.mine()) else panic("it's published")
    expect route.stops.map(stop => Text(stop.going_to?.talk.details.title else "")) == by_slot.map(
      here => Text(if here.has("A") { "A" } else if here.has("B") { "B" } else { "D" })
    )
  })
}

test "a much wanted talk isn't given a slot to itself, but the rival that costs least" {
  play(() => {
    meeting = entered(["A", "B", "C", "D"], room_count: 3, slot_count: 2)
    for (rival, points) in [("B", 40), ("C", 30), ("D", 20)] {
      fan = joined("fan{points}")
      wish_for(fan, "A", 100 - points)
      wish_for(fan, rival, points)
    }

    expect built(meeting).sorted() == ["A D", "B C"]
  })
}

test "two talks don't share a slot while one of them could have an empty one" {
  play(() => {
    (meeting, fan) = (entered(["A", "B"], room_count: 2, slot_count: 2), joined("fan"))
    meeting.rule_out("B", 2)
    if each(false, true) {
      for title in ["A", "B"] { wish_for(fan, title, 50) }
    }

    (is_pinned, expected) = each((false, "B | A"), (true, "A B | "))
    if is_pinned { meeting.pin("A", slot: 1) }
    expect built(meeting).join(" | ") == expected
  })
}

test "two talks move along so that each has a slot to itself" {
  play(() => {
    meeting = entered(["A", "B", "C"], room_count: 2, slot_count: 3)
    for (speaker, slot) in [("A", 3), ("B", 1), ("C", 2), ("C", 3)] {
      meeting.rule_out(speaker, slot)
    }

    expect built(meeting) == ["C", "A", "B"]
  })
}

test "two days are evenly filled, though the last speakers to enter can only make the first" {
  play(() => {
    (monday_only, on_monday, on_tuesday) =
      each((8, [2, 2, 2, 2], [2, 2, 2, 2]), (10, [2, 2, 3, 3], [1, 1, 2, 2]))
    admin = open_meeting(["Hall", "Annex", "Loft"], slot_count: 4)
    admin.send(Server.slots.add(slots.session(9, 9, 4)))
    for number in 0..16 {
      speaker = joined("speaker{number}")
      _ = enter_talk(speaker, "Talk {number}")
      if number < 16 - monday_only { continue }
      for slot in 5..=8 { rule_out(speaker, slot) }
    }

    build_and_publish(admin)
    sizes = titles_by_slot(admin).map(here => Int(here.size))
    expect sizes[..4].sorted() == on_monday and sizes[4..].sorted() == on_tuesday
  })
}

test "with too many talks, second talks and then late ones are left out, however wanted" {
  play(() => {
    admin = open_meeting(["Hall"])
    (ann, bo, cy) = (joined("ann"), joined("bo"), joined("cy"))
    for title in ["First", "Second"] { _ = enter_talk(ann, title) }
    _ = enter_talk(bo, "Prompt")
    _ = enter_talk(cy, "Late")
    go_to(admin, :wishes)
    for title in ["Second", "Late"] { wish_for(bo, title, 50) }
    build_and_publish(admin)
    expect listing(bo).filter(line => line.ends_with("unplaced"))
      == ["Second unplaced", "Late unplaced"]
  })
}

// Builds a meeting that has one room, with these talks pinned in its first slots. Returns each
// slot's talk.
fn built_around(pinned: [Str], titles: [Str], slot_count: Int) -> List<Text> {
  meeting = entered(titles, room_count: 1, slot_count: slot_count)
  for i, title in pinned { meeting.pin(title, slot: i + 1) }
  built(meeting)
}

test "pinning a speaker's second talk doesn't cost another speaker their only one" {
  play(() => {
    expect built_around(["A2"], ["A1", "A2", "B"], slot_count: 2) == ["A2", "B"]
  })
}

test "with two talks pinned, a speaker's next one is a third talk" {
  play(() => {
    expect built_around(["A2", "A3"], ["A1", "A2", "A3", "B1", "B2"], slot_count: 4)
      == ["A2", "A3", "B1", "B2"]
  })
}

test "a talk that a pin has made a second talk keeps its place in the order of entry" {
  play(() => {
    expect built_around(["A2"], ["A1", "B1", "B2", "A2"], slot_count: 3) == ["A2", "B1", "A1"]
  })
}

test "rooms go by subject, and not by points or the order of entry" {
  play(() => {
    (admin, ann, bo) = (open_meeting(slot_count: 1), joined("ann"), joined("bo"))
    ann.send(Server.talks.enter(TalkDetails { title: "Waves", subject: :analysis }))
    _ = enter_talk(bo, "Primes")
    go_to(admin, :wishes)
    wish_for(admin, each("Waves", "Primes"), 100)
    build_and_publish(admin)
    expect listing(bo) == ["Waves 09:00–09:25 Annex", "Primes 09:00–09:25 Hall"]
  })
}

test "disabling someone and rebuilding shows nothing of their list" {
  play(() => {
    (Cast { admin, bo, cy, .. }, (di, di_id)) = (four_talks(), invited("di"))
    rule_out(admin, 1)

    // Primes would be the best talk to run beside Knots, at 09:30, if Di didn't count.
    for speaker in [copy bo, cy] { wish_for(speaker, "Knots", 1) }
    for title in ["Knots", "Primes"] { wish_for(di, title, 50) }
    build_and_publish(admin)
    with_di = listing(admin)
    admin.send(Server.people.set_disabled(di_id, true))
    build_and_publish(admin)
    expect listing(admin) == with_di and with_di[0].starts_with("Primes 09:00")
  })
}

test "a talk is unplaced when its slot is ruled out or removed, or its room is" {
  play(() => {
    Cast { admin, ann, bo, cy } = four_talks()
    rule_out(ann, 2)
    rule_out(cy, 2)
    build_and_publish(admin)
    rule_out(bo, 1)
    rule_out(ann, 1)
    expect listing(bo)[..3]
      == ["Primes unplaced", "Waves 09:30–09:55 Hall", "Graphs 09:00–09:25 Annex"]

    admin.send(Server.rooms.remove(Seen.of(admin.send(Server.rooms.list())[0])))
    slots.remove_slot(admin, 1)
    expect listing(bo)
      == ["Primes unplaced", "Waves unplaced", "Graphs unplaced", "Knots 09:30–09:55 Annex"]

    admin.send(Server.talks.withdraw(Seen.of(find_talk(admin, "Knots"))))
    expect listing(bo).size == 3
  })
}

test "only an organizer builds, only while planning, and nobody else sees the draft" {
  play(() => {
    Cast { admin, ann, .. } = four_talks()
    expect admin.send(Server.building.build()) fails e
      and e.message == "Close the wish lists first."
    go_to(admin, :planning)
    expect go_to(admin, :published) fails e and e.message == "Build the timetable first."
    expect ann.send(Server.building.build()) fails e and e.kind is :forbidden
    admin.send(Server.building.build())
    expect ann.send(Server.timetable.published()) is none
    go_to(admin, :published)
    expect admin.send(Server.building.build()) fails e and e.message.starts_with("Unpublish")
  })
}

test "a timetable isn't published if it has changed since the organizer saw it" {
  play(() => {
    Cast { admin, ann, .. } = four_talks()
    go_to(admin, :planning)
    admin.send(Server.building.build())
    seen = Seen.of(admin.send(Server.organizing.progress()))
    for slot in [1, 2] { rule_out(ann, slot) }
    expect admin.send(Server.organizing.move_on(seen)) fails e and e.code == "changed_elsewhere"
  })
}

test "a build is saved whole or not at all, even if the server crashes" {
  play(() => {
    Cast { admin, .. } = four_talks()
    go_to(admin, :planning)
    _ = simulate(() => admin.post_call(Server.building.build()))
    expect admin.send(Server.organizing.progress()).placed.size is 0 | 4
  })
}

fn give_drawn_points(edit db: State, people: [Text], edit rng: random.Rng) {
  for id in people {
    for talk_id in db.talks.all().keys() {
      if db.may_be_wished_by(id, talk_id) and rng.chance(0.4) {
        wishes.give(backend.fake_user(id), edit db, talk_id, rng.below(12))
      }
    }
  }
}

test "a build leaves a talk out only if no free place would do, whatever the points" (seed: u32) {
  var rng = random.new(seed), db = State {}
  people = drawn_meeting(edit db, edit rng)
  var unwished = copy db
  rebuild(edit unwished)
  give_drawn_points(edit db, people, edit rng)
  rebuild(edit db)
  expect db.placements.all().keys() == unwished.placements.all().keys()

  for talk_id in db.talks.all().keys().filter(id => not db.placements.has(id)) {
    for slot_id in db.slots.all().keys() {
      for room_id in db.rooms.all().keys() {
        expect placing.place(edit db, talk_id, Place { slot_id, room_id }, is_pinned: false) fails _
      }
    }
  }
}

// How many talks this one's speaker has in the timetable.
fn share_of(db: State, talk_id: Str) -> Int {
  speaker_id = db.talks.get(talk_id)?.speaker_id
  db.placements.all().values().count(placed => placed.speaker_id == speaker_id)
}

// This goes only by the finished timetable, in which pinned talks count like any other. Ids sort in
// the order of entry.
test "nobody loses a place to a speaker with more talks, or as many and a later one" (seed: u32) {
  var rng = random.new(seed), db = State {}
  people = drawn_meeting(edit db, edit rng)
  give_drawn_points(edit db, people, edit rng)
  rebuild(edit db)

  for (winner, placed) in db.placements.all().to_list() {
    if placed.is_pinned { continue }
    at = Place { slot_id: placed.slot_id, room_id: placed.room_id }
    for loser in db.talks.all().keys().filter(id => not db.placements.has(id)) {
      var trial = copy db
      placing.unplace(edit trial, winner)
      if (share_of(trial, loser), loser) < (share_of(trial, winner), winner) {
        expect placing.place(edit trial, loser, at, is_pinned: false) fails _
      }
    }
  }
}

// Each slot's id, once for every talk that it has.
fn slots_in_use(db: State) -> List<Text> {
  db.placements.all().values().map(placed => placed.slot_id).sorted()
}

test "each slot has as many talks as it would if nobody had a list" (seed: u32) {
  var rng = random.new(seed), db = State {}
  people = drawn_meeting(edit db, edit rng)
  var unwished = copy db
  rebuild(edit unwished)
  give_drawn_points(edit db, people, edit rng)
  rebuild(edit db)
  expect slots_in_use(db) == slots_in_use(unwished)
}

test "no talk that isn't pinned could go to a slot that has two fewer" (seed: u32) {
  var rng = random.new(seed), db = State {}
  people = drawn_meeting(edit db, edit rng)
  give_drawn_points(edit db, people, edit rng)
  rebuild(edit db)

  in_use = slots_in_use(db)
  for (talk_id, placed) in db.placements.all().to_list() {
    if placed.is_pinned { continue }
    var trial = copy db
    placing.unplace(edit trial, talk_id)
    for slot_id in db.slots.all().keys() {
      if in_use.count(id => id == slot_id) + 2 > in_use.count(id => id == placed.slot_id) {
        continue
      }

      for room_id in db.rooms.all().keys() {
        expect placing.place(
          edit trial,
          talk_id,
          Place { slot_id, room_id },
          is_pinned: false,
        ) fails _
      }
    }
  }
}

// People who don't speak and have no list, one for each of these.
fn newcomers_for(people: [Text]) -> List<Text> { people.map(id => Text("new{id}")) }

// Gives each person's list to a taker who's drawn from those who could have written it, and fills
// it in in another order.
fn with_lists_redealt(
  db: State,
  people: [Text],
  take takers: List<Text>,
  edit rng: random.Rng,
) -> State {
  var redealt = copy db
  redealt.wish_lists = store.Table()
  for owner in people {
    var list = wishes.mine(backend.fake_user(owner), db)
    rng.shuffle(edit list)
    rng.shuffle(edit takers)
    taker = takers.first_where(id => {
      not redealt.wish_lists.has(id) and list.all(wish => db.may_be_wished_by(id, wish.talk_id))
    }) else panic("a newcomer can take any list")

    for wish in list {
      wishes.give(backend.fake_user(taker), edit redealt, wish.talk_id, wish.points)
    }
  }

  redealt
}

test "whose list is whose never changes the timetable" (seed: u32) {
  var rng = random.new(seed), db = State {}
  people = drawn_meeting(edit db, edit rng)
  give_drawn_points(edit db, people, edit rng)
  var redealt = with_lists_redealt(db, people, people + newcomers_for(people), edit rng)
  rebuild(edit db)
  rebuild(edit redealt)
  expect redealt.placements.all().to_list() == db.placements.all().to_list()
}

// The planner and the routes share no code, so this checks all that the build counts.
test "the points that a build counts are those of routes of people who don't speak" (seed: u32) {
  var rng = random.new(seed), db = State {}
  people = drawn_meeting(edit db, edit rng)
  give_drawn_points(edit db, people, edit rng)
  rebuild(edit db)

  redealt = with_lists_redealt(db, people, newcomers_for(people), edit rng)
  var heard = 0, missed = 0
  for id in newcomers_for(people) {
    route = itinerary.mine(backend.fake_user(id), redealt) else panic("it's published")
    heard += route.stops.sum(stop => stop.going_to?.points else 0)
    missed += route.stops.sum(stop => stop.others.sum(offer => offer.points))
  }

  (candidates, slot_ids) = (priority.in_order(db, :pinned), slots.ids(db))
  audience = audience_for(saved_lists(db), candidates)
  slot_of = candidates.map(it => {
    Size.of(try slot_ids.find_where(id => db.placements.get(it.id)?.slot_id == id))
  })

  expect clashes.points_lost(audience, slot_of) == missed
  expect clashes.points_at_stake(audience, slot_of) == heard + missed
}
