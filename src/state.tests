// These tests break each rule and invariant on purpose. The mutations never do, so nothing else
// would notice if a rule were weakened or removed.
import time

// Olga is the organizer. Ann speaks on primes at nine in the hall, has an unplaced talk on knots,
// and can't make ten. Bo's talk on waves is unplaced.
fn sample_state() -> State {
  var db = State {}
  for id in ["hall", "annex"] { db.rooms.insert(id, "A room") }
  db.slots.insert("nine", hour_from(9 * 60))
  db.slots.insert("ten", hour_from(10 * 60))
  db.talks.insert("primes", talk_by("ann"))
  db.speakers.insert("ann", Speaker { away: [hour_from(10 * 60)] })
  db.talks.insert("knots", talk_by("ann"))
  db.talks.insert("waves", talk_by("bo"))
  db.speakers.insert("bo", Speaker {})
  put_talk(edit db, "primes", "nine", "hall")
  db
}

fn put_talk(edit db: State, id: Str, slot_id: Str, room_id: Str) {
  speaker_id = db.talks.get(id)?.speaker_id else "nobody"
  db.placements.put(id, Placement { speaker_id, slot_id, room_id })
}

fn talk_by(speaker_id: Str) -> Talk { Talk { speaker_id, title: "A talk", subject: :other } }

fn hour_from(starts: Int) -> Span {
  Span { day: time.date(Moment.epoch()), starts, ends: starts + 60 }
}

// Returns the name of the rule that stops this edit, if any does.
fn broken_by(user_id: Str, make_edit: fn(edit State)) -> Text? {
  broken_from(sample_state(), user_id, make_edit)
}

fn broken_from(before: State, user_id: Str, make_edit: fn(edit State)) -> Text? {
  role = if user_id == "olga" { Role.organizer } else { Role.member }
  var after = copy before, tx = saved_state.fake_tx(user_id, Moment.epoch(), role.rank())
  make_edit(edit after)
  saved_state.run_rules(before, after, edit tx)
  tx.broken_rule.map(error => Text("{error.text()}"))
}

test "only an organizer can set someone else's name" {
  expect broken_by(each("ann", "olga"), db => db.names.put("ann", "Ann")) is none
  expect broken_by("bo", db => db.names.put("ann", "Ann"))
    == "only an organizer can set someone else's name"
}

test "only an organizer can set up the meeting" {
  rule = "only an organizer can set up the meeting"
  expect broken_by("olga", db => db.rooms.put("attic", "Attic")) is none
  expect broken_by("ann", db => db.rooms.put(each("attic", "annex"), "Attic")) == rule
  expect broken_by("ann", db => db.rooms.remove("annex")) == rule
  expect broken_by("ann", db => db.slots.put("noon", hour_from(12 * 60))) == rule
  expect broken_by("ann", db => { db.stage = :published }) == rule
  expect broken_by("ann", db => { db.meeting.venue = "Elsewhere" }) == rule
}

test "no two slots overlap" {
  expect broken_by("olga", db => db.slots.put("eleven", hour_from(11 * 60))) is none
  expect broken_by("olga", db => db.slots.put("eleven", hour_from(11 * 60 - 1)))
    == "no two slots overlap"
}

test "only its speaker can write a talk, and only they or an organizer can withdraw it" {
  rule = "only its speaker can write a talk, and only they or an organizer can withdraw it"
  expect broken_by("bo", db => db.talks.put("new", talk_by("bo"))) is none
  expect broken_by(each("bo", "olga"), db => db.talks.put("new", talk_by("ann"))) == rule
  expect broken_by("olga", db => db.talks.put("primes", talk_by("olga"))) == rule
  expect broken_by("bo", db => db.talks.remove("knots")) == rule
  expect broken_by(each("ann", "olga"), db => db.talks.remove("knots")) is none
}

test "a speaker stays one, and only they can rule out their time" {
  rule = "a speaker stays one, and only they can rule out their time"
  expect broken_by("ann", db => db.speakers.put("ann", Speaker {})) is none
  expect broken_by(each("bo", "olga"), db => db.speakers.put("ann", Speaker {})) == rule
  expect broken_by("ann", db => db.speakers.remove("ann")) == rule
}

fn upgrade_ann(edit db: State, slot_ids: List<Text>, away_from: Int = 10 * 60) {
  db.are_speakers_upgraded = true
  db.speakers.put("ann", Speaker { away: [hour_from(away_from)], slot_ids })
}

test "the upgrade records just the slots that were ruled out, and happens only once" {
  rule = "a speaker stays one, and only they can rule out their time"
  expect broken_by("", db => upgrade_ann(edit db, ["ten"])) is none
  expect broken_by("", db => upgrade_ann(edit db, ["ten", "noon"])) == rule
  expect broken_by("", db => upgrade_ann(edit db, ["ten"], away_from: 11 * 60)) == rule

  upgraded = State { ..sample_state(), are_speakers_upgraded: true }
  expect broken_from(upgraded, "", db => upgrade_ann(edit db, ["ten"])) == rule
  expect broken_from(upgraded, "olga", db => { db.are_speakers_upgraded = false })
    == "speakers are upgraded only once"
}

test "every talk's speaker is recorded" {
  expect broken_by("cy", db => db.talks.put("new", talk_by("cy")))
    == "every talk's speaker is recorded"
  expect broken_by("cy", db => {
    db.talks.put("new", talk_by("cy"))
    db.speakers.put("cy", Speaker {})
  }) is none
}

fn wish_for_primes(edit db: State, id: Str, owner: Str) {
  var list = WishList {}
  list.points["primes"] = 10
  db.wish_lists.put(id, Private(owner, list))
}

test "only its owner can change a wish list" {
  rule = "only its owner can change a wish list"
  expect broken_by("bo", db => wish_for_primes(edit db, "bo", "bo")) is none
  expect broken_by("olga", db => wish_for_primes(edit db, "bo", each("bo", "olga"))) == rule
  expect broken_by("bo", db => wish_for_primes(edit db, "bo", "olga")) == rule
}

test "points only go to other people's talks" {
  expect broken_by("ann", db => wish_for_primes(edit db, "ann", "ann"))
    == "points only go to other people's talks"
}

test "only an organizer can arrange talks" {
  rule = "only an organizer can arrange talks"
  expect broken_by("olga", db => put_talk(edit db, "waves", "nine", "annex")) is none
  expect broken_by("bo", db => put_talk(edit db, "waves", "nine", "annex")) == rule
  expect broken_by("bo", db => db.placements.remove("primes")) == rule
  expect broken_by("ann", db => db.placements.remove("primes")) is none
}

test "neither a speaker nor a room is booked twice in a slot" {
  expect broken_by("olga", db => put_talk(edit db, "knots", "nine", "annex"))
    == "no speaker is in two rooms at once"
  expect broken_by("olga", db => put_talk(edit db, "waves", "nine", "hall"))
    == "no room has two talks at once"
}

test "no speaker is in a slot that they ruled out" {
  rule = "no speaker is in a slot that they ruled out"
  expect broken_by("olga", db => put_talk(edit db, each("knots", "primes"), "ten", "hall")) == rule
  expect broken_by("ann", db => db.speakers.put("ann", Speaker { away: [hour_from(9 * 60 + 59)] }))
    == rule
  expect broken_by("ann", db => db.speakers.put("ann", Speaker { slot_ids: ["nine"] })) == rule
  expect broken_by("olga", db => {
    db.slots.remove("ten")
    db.slots.put("nine", hour_from(10 * 60))
  }) == rule

  expect broken_by("olga", db => db.slots.put("nine", hour_from(8 * 60))) is none

  var shifted = sample_state()
  shifted.speakers.put("bo", Speaker { away: [hour_from(8 * 60)], slot_ids: ["ten"] })
  expect broken_from(shifted, "olga", db => put_talk(edit db, "waves", "ten", "hall")) == rule
}

test "a placement's talk, speaker, room and slot are real" {
  rule = "a placement's talk, speaker, room and slot are real"
  expect broken_by("olga", db => put_talk(edit db, "ghost", "ten", "hall")) == rule
  expect broken_by("olga", db => put_talk(edit db, "waves", "noon", "hall")) == rule
  expect broken_by("olga", db => put_talk(edit db, "waves", "ten", "attic")) == rule

  in_another_name = Placement { speaker_id: "bo", slot_id: "ten", room_id: "hall" }
  expect broken_by("olga", db => db.placements.put("knots", in_another_name)) == rule
}

test "a placement's talk, room and slot aren't removed" {
  rule = "a placement's talk, room and slot aren't removed"
  expect broken_by("olga", db => db.talks.remove("primes")) == rule
  expect broken_by("olga", db => db.rooms.remove("hall")) == rule
  expect broken_by("olga", db => db.slots.remove("nine")) == rule
}

fn primes_at(starts: Int) -> AnnouncedTalk {
  place = Whereabouts { span: hour_from(starts), room: "A room" }
  AnnouncedTalk { speaker_id: "ann", title: "A talk", place }
}

// It's published with Primes announced for eight, so its move to nine is waiting.
fn published_state() -> State {
  var db = sample_state()
  db.stage = :published
  db.was_published = true
  db.announced.put("primes", primes_at(8 * 60))
  db
}

test "changes count from the first publishing" {
  rule = "changes count from the first publishing"
  expect broken_by("olga", db => { db.stage = :published }) == rule
  expect broken_by("olga", db => { db.was_published = true }) == rule
  expect broken_from(published_state(), "olga", db => { db.was_published = false }) == rule
  expect broken_from(published_state(), "olga", db => { db.stage = :planning }) is none
}

test "a change doesn't stop waiting until it's announced" {
  rule = "a change doesn't stop waiting until it's announced"
  before = published_state()
  expect broken_from(before, "olga", db => db.announced.put("primes", primes_at(9 * 60))) == rule
  expect broken_from(before, "olga", db => db.announced.remove("primes")) == rule
  expect broken_by("olga", db => { db = published_state() }) == rule
}

fn tell(edit db: State, from: Int, to: Int) {
  AnnouncedTalk { speaker_id, title, place } = primes_at(to)
  change = Change {
    talk_id: "primes",
    speaker_id,
    title,
    speaker: "Ann",
    from: primes_at(from).place,
    to: :placed(place),
  }

  number = db.announcements.size()
  db.announcements.insert(number, Announcement { at: Moment.epoch(), changes: [change] })
  db.announced.put("primes", primes_at(to))
}

test "only an organizer announces, while it's published, and announcements never change" {
  rule = "only an organizer announces, while it's published, and announcements never change"
  var before = published_state()
  expect broken_from(before, "olga", db => tell(edit db, 8 * 60, 9 * 60)) is none
  expect broken_from(before, "ann", db => tell(edit db, 8 * 60, 9 * 60)) == rule
  expect broken_from(before, "olga", db => {
    db.stage = :planning
    tell(edit db, 8 * 60, 9 * 60)
  }) == rule

  tell(edit before, 8 * 60, 9 * 60)
  blank = Announcement { at: Moment.epoch(), changes: [] }
  expect broken_from(before, "olga", db => db.announcements.put(each(0, 2), blank)) == rule
  expect broken_from(before, "olga", db => db.announcements.remove(0)) == rule
}

test "an announced change was waiting, and then isn't" {
  rule = "an announced change was waiting, and then isn't"
  var before = published_state()
  expect broken_from(before, "olga", db => tell(edit db, 7 * 60, 9 * 60)) == rule
  expect broken_from(before, "olga", db => tell(edit db, 8 * 60, 10 * 60)) == rule
  expect broken_from(before, "olga", db => {
    tell(edit db, 8 * 60, 9 * 60)
    db.announced.put("primes", primes_at(8 * 60))
  }) == rule

  tell(edit before, 8 * 60, 9 * 60)
  expect broken_from(before, "olga", db => tell(edit db, 9 * 60, 9 * 60)) == rule
}
