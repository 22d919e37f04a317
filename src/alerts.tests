import calls { Seen }
import server/scenarios { Checkpoint, checkpoint, kill, set_peer, start, wait }
import ./building { build_and_publish }
import ./fixtures { Cast, four_talks }
import ./mailing { last_mail, mailed }
import ./main { play }
import ./organizing { go_to }
import ./people { invited }
import ./pictures { published, two_days }
import ./talks { find_talk }
import ./arranging
import ./rooms
import ./availability

with scenarios

test "each organizer gets one mail when a speaker rules out their talk's slot" {
  play(() => {
    (meeting, _) = (published("A B | C D | E –"), invited("olga", :organizer))
    meeting.admin.send(Server.people.set_disabled(invited("gone", :organizer).1, true))
    meeting.admin.send(Server.people.invite("Late", "late@example.com", :organizer))
    wait(30s)

    since = checkpoint()
    for slot in [2, 1, 1, 3] { meeting.rule_out("A", slot) }
    expect mailed(since) == ["admin", "olga"]
    expect last_mail(since, each("admin", "olga")).body.lines() == [
      "“A” is unplaced, since its speaker has ruled out its slot.",
      "",
      "Its place was Monday, Mar 8, 09:00–09:25, Hall.",
      "",
      "The timetable is at https://app.example/organize/timetable",
    ]
  })
}

fn subjects(since: Checkpoint) -> List<Text> {
  since.outgoing_calls("MAIL").map(letter => Text(letter.header("Subject")))
}

test "an alert takes no number from the announcement that follows it" {
  play(() => {
    (meeting, before_alert) = (two_days(), checkpoint())
    meeting.rule_out("E", 3)
    expect mailed(before_alert) == ["admin"]
    expect subjects(before_alert) == ["A talk has left the timetable"]

    after_alert = checkpoint()
    meeting.announce()
    expect mailed(after_alert) == ["a", "admin", "b", "c", "d", "e", "f", "g"]
    expect subjects(after_alert).all(it => it == "Announcement 1: changes to the timetable")
  })
}

test "an alert is about the talk that was withdrawn, and the place that it had then" {
  play(() => {
    meeting = published("A1 B | A2 – | – –")
    meeting.move("A2", "Annex", 3)
    since = checkpoint()
    meeting.withdraw("A2")
    expect mailed(since) == ["admin"]
    expect last_mail(since, "admin").body.lines()[..3] == [
      "“A2” has been withdrawn by its speaker.",
      "",
      "Its place was Monday, Mar 8, 10:00–10:25, Annex.",
    ]
  })
}

test "an organizer who withdraws their own talk is a speaker like any other" {
  play(() => {
    Cast { admin, .. } = four_talks()
    build_and_publish(admin)
    (_, since) = (invited("olga", :organizer), checkpoint())
    admin.send(Server.talks.withdraw(Seen.of(find_talk(admin, "Knots"))))
    expect mailed(since) == ["admin", "olga"]
  })
}

test "there's no alert for what an organizer does, an unplaced talk or a draft" {
  play(() => {
    (meeting, since) = (published("A B C | D E – | F G –", unplaced: ["H"]), checkpoint())
    admin = copy meeting.admin
    admin.send(Server.talks.withdraw(Seen.of(find_talk(admin, "A"))))
    admin.send(Server.arranging.take_out(meeting.sighting("B")))
    admin.send(Server.rooms.remove(Seen.of(meeting.room("Loft"))))
    meeting.remove_slot(3)
    meeting.rule_out("H", 1)
    meeting.withdraw("H")
    availability.rule_out(meeting.speakers["D"], 2, is_away: false)
    go_to(admin, :planning)
    meeting.rule_out("D", 2)
    meeting.withdraw("E")
    expect mailed(since).is_empty() and meeting.picture() == "– – | – –"
  })
}

test "an alert outlasts an outage and a restart, but isn't sent to someone who's been demoted" {
  play(() => {
    (meeting, (_, olga_id)) = (published("A | B"), invited("olga", :organizer))
    set_peer("smtp", :down)
    meeting.rule_out("A", 1)
    expect meeting.picture() == "– | B"
    meeting.admin.send(Server.people.set_role(olga_id, :member))
    wait(1m)
    kill()
    start([])

    since = checkpoint()
    set_peer("smtp", :ok)
    wait(5m)
    expect mailed(since) == ["admin"] and last_mail(since, "admin").contains("“A” is unplaced")
  })
}
