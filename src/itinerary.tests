import test_tabs { css, open_blank_tab }
import server/scenarios { becomes_true, wait }
import ./account { joined, sign_in_by_form }
import ./availability { rule_out }
import ./building { build_and_publish }
import ./fixtures { Cast, fixed_four }
import ./main { play }
import ./pictures { two_days }
import ./slots { add_one_slot }
import ./wishes { wish_for }

with scenarios

test "a route takes the most wanted talk in each slot, and names what it misses" with test_tabs {
  play(() => {
    (Cast { admin, bo, .. }, di) = (fixed_four(), joined("di"))
    for (title, points) in [("Primes", 20), ("Graphs", 45), ("Waves", 7), ("Knots", 1)] {
      wish_for(di, title, points)
    }

    tab = di.open_tab("/route")
    expect tab.is_visible("Your route will be here once the timetable is published.")
    build_and_publish(admin)
    expect becomes_true(5s, () => tab.texts(css(".stop h3")) == ["Graphs", "Waves"])
    expect tab.texts(css(".when")) == ["09:00–09:25", "09:30–09:55"]
    expect tab.texts(css(".whereabouts")) == ["Annex", "Hall"]
    expect tab.texts(css(".reason")) == ["45 points", "7 points"]
    expect tab.texts(css(".clash"))
      == ["Clashes with Primes in Hall (20 points)", "Clashes with Knots in Annex (1 point)"]
    expect tab.texts(css(".stats dd")) == ["2 of 4", "52 of 73"]

    rule_out(bo, 2)
    expect becomes_true(5s, () => tab.texts(css(".stop h3")) == ["Graphs", "Knots"])
    expect tab.texts(css(".unplaced p")) == ["Waves, by bo"]
    expect tab.texts(css(".stats dd")) == ["2 of 4", "46 of 73"]
  })
}

test "a speaker is sent to their own talk, and to nothing in a slot that they can't make"
    with test_tabs {
  play(() => {
    Cast { admin, ann, .. } = fixed_four()
    wish_for(ann, "Graphs", 70)
    wish_for(ann, "Knots", 30)
    build_and_publish(admin)
    tab = ann.open_tab("/route")
    expect tab.texts(css(".stop h3")) == ["Primes"] and tab.is_visible("You're speaking")
    expect tab.texts(css(".stats dd")) == ["0 of 2", "0 of 100"]
    expect tab.is_visible("You'll miss Knots in Annex (30 points)")
  })
}

test "where someone wished for nothing, they're shown what's on" with test_tabs {
  play(() => {
    Cast { admin, .. } = fixed_four()
    di = joined("di")
    wish_for(di, "Graphs", 5)
    build_and_publish(admin)
    tab = di.open_tab("/route")
    expect tab.texts(css(".drop-in")) == ["Waves in Hall", "Knots in Annex"]
  })
}

test "a latecomer gets a route by giving points, and a tie goes to the earlier talk" {
  play(() => {
    build_and_publish(fixed_four().admin)
    di = joined("di")
    for title in ["Knots", "Waves"] { wish_for(di, title, 10) }
    route = di.send(Server.itinerary.mine()) else panic("it's published")
    expect route.stops.map(stop => stop.going_to?.talk.details.title else "") == ["", "Waves"]
  })
}

test "on the day, the slot that's running is marked by the device's clock" with test_tabs {
  play(() => {
    build_and_publish(fixed_four().admin)
    wait(7 * 24h - 20m)  // It's now just after 09:40 in Berlin on March 8.
    (_, tab) = (joined("di"), open_blank_tab())
    tab.set_time_zone("Europe/Berlin")
    tab.visit("/route")
    sign_in_by_form(tab, "di", "a-password")
    expect tab.has_text(css(".route [aria-current]"), "09:30–09:55")
    wait(20m)
    expect tab.count(css(".route [aria-current]")) == 0
  })
}

test "a route is downloaded as a calendar, with just the talks that it goes to" with test_tabs {
  play(() => {
    (Cast { admin, .. }, di) = (fixed_four(), joined("di"))
    for (title, points) in [("Waves", 5), ("Knots", 30)] { wish_for(di, title, points) }
    build_and_publish(admin)
    tab = di.open_tab("/route")
    tab.click("Add to calendar")
    file = tab.downloads()[0].text()
    lines = file.split_text("\r\n").list()
    expect lines.filter(
      line => not line.starts_with("UID") and not line.starts_with("DTSTAMP")
    )[3..]
      == [
        "BEGIN:VEVENT",
        "DTSTART:20270308T093000",
        "DTEND:20270308T095500",
        "SUMMARY:Knots",
        "DESCRIPTION:Admin",
        "LOCATION:Annex",
        "END:VEVENT",
        "END:VCALENDAR",
        "",
      ]
  })
}

test "in a calendar, a talk that ends at 24:00 ends at the start of the next day" with test_tabs {
  play(() => {
    meeting = two_days()
    add_one_slot(meeting.admin, 8, "23:30", minutes: 30)
    meeting.move("G", "Hall", 5)
    tab = meeting.speakers["G"].open_tab("/route")
    tab.click("Add to calendar")
    file = tab.downloads()[0].text()
    expect file.contains("DTSTART:20270308T233000\r\nDTEND:20270309T000000\r\nSUMMARY:G\r\n")
  })
}

test "a printed route leaves out the points" with test_tabs {
  play(() => {
    (Cast { admin, .. }, di) = (fixed_four(), joined("di"))
    for (title, points) in [("Primes", 21), ("Graphs", 46)] { wish_for(di, title, points) }
    build_and_publish(admin)
    tab = di.open_tab("/route")
    tab.set_printing(true)
    printed = tab.screen()
    expect printed.contains("Graphs") and printed.contains("Clashes with Primes in Hall")
    for points in ["21", "46", "67"] { expect not printed.contains(points) }
  })
}
