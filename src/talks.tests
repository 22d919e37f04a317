import test_tabs { css }
import server/scenarios { TestClient, anonymous, kill, start, wait }
import ./account { joined }
import ./fixtures { open_meeting }
import ./main { play }
import ./organizing { go_to }

with scenarios

pub fn titled(title: Str) -> TalkDetails { TalkDetails { title, subject: :algebra } }

// Returns the new talk's id.
pub fn enter_talk(speaker: TestClient, title: Str) -> Text {
  speaker.send(Server.talks.enter(titled(title)))
  find_talk(speaker, title).id
}

pub fn find_talk(reader: TestClient, title: Str) -> Talk {
  listed = reader.send(Server.talks.list())
  listed.first_where(talk => talk.details.title == title) else panic("no such talk")
}

test "a speaker enters, edits and withdraws a talk, and their screen has nobody else's"
    with test_tabs {
  play(() => {
    _ = enter_talk(open_meeting(), "Knots")
    tab = joined("ann").open_tab("/speaking")
    tab.click("Enter a talk")
    tab.type("Title", " ")
    tab.type("Subject", "Analysis")
    tab.type("Your affiliation", "Leeds")
    tab.click("Save talk")
    expect tab.is_visible("Enter a title of up to 160 characters.")
    tab.type("Title", "Primes")
    tab.click("Save talk")
    expect tab.texts(css(".talk h3")) == ["Primes"] and tab.is_visible("Analysis")

    tab.click("Edit Primes")
    tab.type("Co-authors", "Bo Li")
    tab.click("Save talk")
    expect tab.is_visible("ann (Leeds), with Bo Li")

    tab.click("Withdraw Primes")
    tab.click("Withdraw")
    expect tab.count(css(".talk")) == 0
  })
}

test "a speaker's talks follow a change of their name" with test_tabs {
  play(() => {
    admin = open_meeting()
    _ = enter_talk(admin, "Knots")
    tab = admin.open_tab("/account")
    tab.type("Your name, as it's shown with your talks", "Emmy Noether")
    tab.click("Save name")
    expect find_talk(joined("ann"), "Knots").speaker == "Emmy Noether"
  })
}

test "a talk is entered once, even if the reply is lost or the server restarts" with test_tabs {
  play(() => {
    (admin, tab) = (open_meeting(), joined("ann").open_tab("/speaking"))
    tab.click("Enter a talk")
    tab.type("Title", "Primes")
    tab.type("Subject", "Analysis")
    tab.set_network(:lost_reply(1))
    tab.click("Save talk")
    kill()
    start([])
    wait(45s)
    expect admin.send(Server.talks.list()).size == 1
  })
}

test "a speaker gives at most three talks, and enters them only while the call is open"
    with test_tabs {
  play(() => {
    (admin, ann, bo) = (open_meeting(), joined("ann"), joined("bo"))
    for title in ["One", "Two", "Three"] { _ = enter_talk(ann, title) }
    expect enter_talk(ann, "Four") fails e and e.message == "You can give up to 3 talks."
    expect not ann.open_tab("/speaking").is_visible("Enter a talk")
    go_to(admin, each(:preparing, :wishes))
    expect enter_talk(bo, "Late") fails e and e.message == "The call for talks isn't open."
    expect not bo.open_tab("/speaking").is_visible("Enter a talk")
  })
}

test "only its speaker can edit a talk, though an organizer can withdraw it" {
  play(() => {
    (admin, ann, bo) = (open_meeting(), joined("ann"), joined("bo"))
    id = enter_talk(ann, "Primes")
    revising = Server.talks.revise(id, Edit.of(titled("Primes"), titled("Twin primes")))
    expect bo.send(revising) fails e and e.message == "That isn't your talk."
    expect admin.send(revising) fails e and e.kind is :forbidden
    expect bo.send(Server.talks.withdraw(Seen.of(find_talk(bo, "Primes")))) fails e
      and e.kind is :forbidden
    expect anonymous().send(Server.talks.list()) fails e and e.kind is :signed_out

    as_it_was = Seen.of(find_talk(admin, "Primes"))
    _ = ann.send(revising)
    expect admin.send(Server.talks.withdraw(as_it_was)) fails e and e.code == "changed_elsewhere"
    admin.send(Server.talks.withdraw(Seen.of(find_talk(admin, "Twin primes"))))
    expect ann.send(revising) fails e and e.message == "That talk has been withdrawn."
  })
}
