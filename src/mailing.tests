import calls { Seen }
import random
import test_tabs { css }
import server/scenarios {
  Checkpoint, OutgoingCall, Reply, checkpoint, day, kill, last_as_reply, set_peer, start, wait,
}
import ./fixtures { take_drawn_step, with_a_moved_and_b_withdrawn }
import ./main { play }
import ./organizing { go_to }
import ./people { invited }
import ./pictures { planned, published, two_days }
import ./timetable { places_seen_by }
import ./changes
import ./arranging
import ./talks
import ./announcements

with scenarios

// Gives the mail time to go, and returns the name before the @ of everyone who has had one, once
// for each mail.
pub fn mailed(since: Checkpoint) -> List<Text> {
  wait(30s)
  since.outgoing_calls("MAIL").map(call => Text(call.text["MAIL ".size..].cut('@').0)).sorted()
}

pub fn last_mail(since: Checkpoint, name: Str) -> Reply {
  last_as_reply(since.outgoing_calls("MAIL {name}@example.com"))
}

const a_moved = """
  “A” by a
    From: Monday, Mar 8, 09:00–09:25, Hall
    To: Monday, Mar 8, 10:00–10:25, Annex
  """

const b_withdrawn = """
  “B” by b
    From: Monday, Mar 8, 09:00–09:25, Annex
    To: withdrawn
  """

fn telling(paragraphs: [Str], number: Int = 1) -> Text {
  """
    The timetable has changed. This is announcement {number}.
    Where two announcements disagree, the higher number holds.

    {paragraphs.join("\n\n")}

    Every announcement is at https://app.example/changes
    """
}

test "each member gets one mail with every change, their own talk first, and no other address" {
  play(() => {
    meeting = with_a_moved_and_b_withdrawn()
    (_, _) = (invited("fan"), invited("otto", :organizer))
    meeting.admin.send(Server.people.set_disabled(invited("gone").1, true))
    meeting.admin.send(Server.people.invite("Late", "late@example.com", :member))
    wait(30s)

    since = checkpoint()
    meeting.announce()
    everyone: List<Text> = ["a", "admin", "b", "c", "d", "e", "fan", "otto"]
    expect mailed(since) == everyone
    for name in everyone {
      in_order = if name == "b" { [b_withdrawn, a_moved] } else { [a_moved, b_withdrawn] }
      expect last_mail(since, name).body.lines().join("\n") == telling(in_order)
    }

    // A mail's Message-ID is hex digits and @example.com, so it can look like a's or c's address.
    for name in ["admin", "fan", "otto"] {
      expect since.places_reached("{name}@example.com").filter(it => it is :mail(_))
        == [:mail("{name}@example.com")]
    }
  })
}

test "nobody is mailed for publishing, unpublishing, a move, or an announcement that's refused" {
  play(() => {
    (meeting, since) = (planned("A B | C –"), checkpoint())
    go_to(meeting.admin, :published)
    meeting.move("B", "Annex", 2)
    seen = Seen.of(meeting.admin.send(Server.changes.waiting()))
    go_to(meeting.admin, :planning)
    meeting.move("A", "Hall", 2)
    expect meeting.announce() fails _
    go_to(meeting.admin, :published)
    expect meeting.admin.send(Server.changes.announce(seen)) fails _
    expect mailed(since).is_empty()

    meeting.announce()
    expect mailed(since) == ["a", "admin", "b", "c"]
  })
}

test "an announcement's mail outlasts a long outage and a restart, unless its reader is disabled" {
  play(() => {
    (meeting, (_, gone_id)) = (published("A | –"), invited("gone"))
    meeting.admin.send(Server.arranging.take_out(meeting.sighting("A")))
    set_peer("smtp", :down)
    meeting.announce()
    expect meeting.waiting().is_empty()
    meeting.retitle("A", "A, revised")
    meeting.admin.send(Server.people.set_disabled(gone_id, true))
    wait(day * 5, jumps: 10)
    kill()
    start([])

    since = checkpoint()
    set_peer("smtp", :ok)
    wait(30m)
    expect mailed(since) == ["a", "admin"]
    expect last_mail(since, "a").body.lines().join("\n")
      == telling(["“A” by a\n  From: Monday, Mar 8, 09:00–09:25, Hall\n  To: no place"])
  })
}

test "an announcement is mailed just if it's saved, even if the server crashes" {
  play(() => {
    meeting = published("A | –")
    meeting.move("A", "Hall", 2)
    announcing = Server.changes.announce(Seen.of(meeting.admin.send(Server.changes.waiting())))
    since = checkpoint()
    _ = simulate(() => meeting.admin.post_call(announcing))
    wait(15m, jumps: 10)

    // A crash just after the relay takes a mail can have it sent again.
    readers = Set.of(mailed(since))
    expect readers.size == if meeting.waiting().is_empty() { 2 } else { 0 }
  })
}

test "a title can't add lines to a mail, or stop it from being sent" {
  play(() => {
    (meeting, title) = (published("A | –", unplaced: ["B"]), "B\r\n.\r\n  To: withdrawn\u{0}")
    meeting.move("B", "Hall", 2)
    meeting.retitle("B", title)
    since = checkpoint()
    meeting.announce()
    expect mailed(since) == ["a", "admin", "b"]
    expect last_mail(since, "a").body.lines().join("\n") == telling([
      "“B  .    To: withdrawn ” by b\n  From: no place\n  To: Monday, Mar 8, 09:30–09:55, Hall",
    ])
  })
}

test "after an outage, each mail says which announcement it is, as Changes does" with test_tabs {
  play(() => {
    meeting = two_days()
    set_peer("smtp", :down)
    for _ in 0..2 {
      meeting.shift(5, 15)
      meeting.announce()
      wait(20s)
    }

    kill()
    start([])
    since = checkpoint()
    set_peer("smtp", :ok)
    wait(30m)
    for name in ["admin", "a", "b", "c", "d", "e", "f", "g"] {
      [first, second] = since.outgoing_calls("MAIL {name}@example.com")
          .sorted_by(it => it.header("Subject"))
        else panic("there are two")
      expect first.header("Subject") == "Announcement 1: changes to the timetable"
      expect first.body.lines().join("\n") == telling([g_moved("09:00–09:25", "09:15–09:40")])
      expect second.header("Subject") == "Announcement 2: changes to the timetable"
      expect second.body.lines().join("\n")
        == telling([g_moved("09:15–09:40", "09:30–09:55")], number: 2)
    }

    tab = meeting.speakers["A"].open_tab("/changes")
    expect tab.texts(css("main h2")) == ["Announcement 2", "Announcement 1"]
    expect tab.texts(css(".changes td:last-child"))
      == ["Tuesday, Mar 9, 09:30–09:55, Hall", "Tuesday, Mar 9, 09:15–09:40, Hall"]
  })
}

fn g_moved(from: Str, to: Str) -> Text {
  "“G” by g\n  From: Tuesday, Mar 9, {from}, Hall\n  To: Tuesday, Mar 9, {to}, Hall"
}

fn number_of(letter: OutgoingCall) -> Int? {
  (try letter.header("Subject").strip_prefix("Announcement ")).cut(':').0.to_int()
}

// Where a reader takes each talk to be, by its title, if the highest number holds.
fn believed_from(letters: [OutgoingCall]) -> Map<Text, Text> {
  var places = Map<Text, Text>(), title = ""
  for line in letters.sorted_by(it => number_of(it) else 0).flat_map(it => it.body.lines()) {
    if line.strip_prefix("“") is some(rest) { title = rest.cut_text("”").0 }
    if line.strip_prefix("  To: ") is some(place) { places[title] = place }
  }

  places
}

test "in whatever order mail arrives, its numbers lead to where each talk is" (seed: u32) {
  set_time_limit(2m)
  play(() => {
    meeting = published("A B | C – | D E", unplaced: ["F"])
    (reader, since) = (copy meeting.speakers["F"], checkpoint())
    var rng = random.new(seed)
    for _ in 0..4 {
      set_peer("smtp", if rng.chance(0.7) { :down } else { :ok }, optional: true)
      for _ in 0..3 {
        take_drawn_step(meeting, edit rng) catch e { expect e.kind is :invalid }
      }

      meeting.announce() catch e { expect e.kind is :invalid }
      wait(20s)
    }

    set_peer("smtp", :ok, optional: true)
    wait(30m)

    // There's nothing for a member to read if a build has left nothing to publish.
    announced = reader.send(Server.announcements.list()) else return
    var letters = since.outgoing_calls("MAIL f@example.com")
    rng.shuffle(edit letters)
    numbers = List.filled_by(announced.size, i => Int(i) + 1)
    expect letters.filter_map(number_of).sorted() == numbers and letters.size == numbers.size
    expect announced.map(it => it.number) == numbers.reversed()

    (places, talks) = (places_seen_by(reader), reader.send(Server.talks.list()))
    for title, believed in believed_from(letters) {
      talk = talks.first_where(it => it.details.title == title) else continue
      expect believed
        == (places.get(talk.id).map(it => Text("Monday, Mar 8, {it.span.hours()}, {it.room}"))
          else "no place")
    }
  })
}
