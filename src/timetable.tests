import calls { Edit }
import random
import test_tabs { BrowserTab, css }
import server/scenarios { TestClient, becomes_true }
import ../share/whereabouts { Whereabouts }
import ./account { joined, signed_in }
import ./availability { rule_out }
import ./building { build_and_publish }
import ./fixtures { Cast, four_talks, open_meeting }
import ./main { play }
import ./organizing { go_to }
import ./pictures { published }
import ./slots { session }
import ./talks { enter_talk }
import ./wishes { wish_for }

with scenarios, test_tabs

// Each published talk and its place, if it has one, in the order of entry.
fn published_places(reader: TestClient) -> List<(Talk, Whereabouts?)> {
  shown = reader.send(Server.timetable.published()) else panic("it isn't published")
  shown.entries.map(
    entry => (
      entry.talk,
      entry.place.map(at => {
        slot = shown.all_slots.first_where(it => it.id == at.slot_id) else panic("no such slot")
        room = shown.all_rooms.first_where(it => it.id == at.room_id) else panic("no such room")
        Whereabouts { span: slot.span, room: room.name }
      }),
    )
  )
}

// Each published talk, as in "Primes 09:00–09:25 Hall".
pub fn listing(reader: TestClient) -> List<Text> {
  published_places(reader).map(((talk, found)) => {
    place = found else return "{talk.details.title} unplaced"
    "{talk.details.title} {place.span.hours()} {place.room}"
  })
}

// The placed talks' places, by their ids.
pub fn places_seen_by(reader: TestClient) -> Map<Text, Whereabouts> {
  var places = Map<Text, Whereabouts>()
  for (talk, found) in published_places(reader) {
    if found is some(place) { places[talk.id] = place }
  }

  places
}

// The title in each place, a row at a time, or "" where there's no talk.
pub fn grid_titles(tab: BrowserTab) -> List<Text> {
  var titles = List<Text>()
  for row in 1..=2 {
    for column in 2..=3 {
      cell: Text = ".timetable tbody tr:nth-of-type({row}) > :nth-child({column})"
      titles.push(tab.texts(css("{cell} .tile-title")).join(" and "))
    }
  }

  titles
}

test "the timetable appears when it's published, with each talk once and the reader's own points" {
  play(() => {
    Cast { admin, ann, bo, cy } = four_talks()
    rule_out(ann, 1)
    rule_out(admin, 1)
    for slot in [1, 2] { rule_out(cy, slot) }
    wish_for(bo, "Knots", 35)
    wish_for(cy, "Knots", 20)
    tab = bo.open_tab("/timetable")
    expect tab.is_visible("The timetable hasn't been published yet.")

    build_and_publish(admin)
    expect becomes_true(5s, () => tab.is_visible("Monday, Mar 8"))
    expect tab.texts(css(".timetable thead th")) == ["Time", "Hall", "Annex"]
    expect tab.texts(css(".timetable tbody .hours")) == ["09:00–09:25", "09:30–09:55"]
    expect grid_titles(tab) == ["Waves", "", "Primes", "Knots"]
    expect tab.texts(css(".unplaced .tile-title")) == ["Graphs"]
    expect tab.texts(css(".mark")) == ["You", "35"]

    tab.click(css(".tile-title", text: "Knots"))
    expect tab.is_visible("Monday, Mar 8, 09:30–09:55, Annex")
  })
}

test "a speaker sees where their talk is, and is asked before they rule out its slot" {
  play(() => {
    Cast { admin, ann, .. } = four_talks()
    rule_out(ann, 1)
    build_and_publish(admin)
    tab = ann.open_tab("/speaking")
    expect tab.texts(css(".whereabouts")) == ["Monday, Mar 8, 09:30–09:55, Hall"]
    tab.click("Rule out Monday, Mar 8, 09:30–09:55")
    tab.click("Rule it out")
    expect tab.texts(css(".whereabouts")) == ["Unplaced"]
  })
}

// What A4 has between a browser's default margins, in pixels.
const upright = 718
const landscape = 1047

fn is_between(point: F64, start: F64, length: F64) -> Bool { start <= point <= start + length }

// Reads the printout as a person would, by the headings that are above and beside each talk.
// Nothing may be wider than the paper, since a browser would shrink the type or cut that off.
fn printed_talks(tab: BrowserTab, paper_width: Int) -> List<Text> {
  tab.resize(paper_width, 1000)
  tab.set_printing(true)
  expect not tab.overflows_horizontally(css("html, .data-table, th, td, .tile, .tile > span"))
  [tiles, headings, rooms, hours] = [".tile", "main h2", "th", "td.hours"].map(selector => {
    (texts, boxes) = (tab.texts(css(selector)), tab.bounding_boxes(css(selector)))
    List.filled_by(texts.size, i => (texts[i], boxes[i]))
  }) else panic("there are four")

  page = tab.texts(css("main")).join("")
  tab.set_printing(false)
  expect tab.texts(css(".tile-title")).all(title => page.split_text(title).list().size == 2)
  tiles
    .map(((talk, tile)) => {
      (x, y) = (tile.x + tile.width / 2.0, tile.y + tile.height / 2.0)
      heading = headings.last_where(((_, box)) => box.y < y)?.0 else "no day"
      if heading == "Unplaced talks" { return Text("{talk}: unplaced") }
      time = hours.first_where(((_, box)) => is_between(y, box.y, box.height))?.0 else "no time"
      room = rooms.last_where(((_, box)) => box.y < y and is_between(x, box.x, box.width))?.0
      Text("{talk}: {heading}, {time}, {room else "no room"}")
    })
    .sorted()
}

// The same, from what the server has.
fn published_talks(reader: TestClient) -> List<Text> {
  lines = published_places(reader).map(((talk, found)) => {
    name: Text = "{talk.details.title} {talk.speaker}"
    place = found else return Text("{name}: unplaced")
    day = if place.span.day.day == 8 { "Monday, Mar 8" } else { "Tuesday, Mar 9" }
    Text("{name}: {day}, {place.span.hours()}, {place.room}")
  })

  lines.sorted()
}

test "a meeting of 6 or 12 rooms prints whole on A4, without the reader's points" {
  set_time_limit(3m)
  play(() => {
    (room_count, talk_count, unplaced_count) = each((12, 37, 1), (6, 18, 0))
    names = List.filled_by(room_count, room => Text("Room {room + 1}"))
    admin = open_meeting(names.map(name => name[..]), slot_count: 3)
    speakers = List.filled_by(talk_count.ceil_div(3), number => joined("speaker{number}"))
    for talk in 0..talk_count {
      title: Text = "On the cohomology of moduli spaces {talk / 3 + 1}.{talk % 3 + 1}"
      _ = enter_talk(speakers[talk / 3], title)
    }

    build_and_publish(admin)
    reader = joined("di")
    wish_for(reader, "On the cohomology of moduli spaces 3.1", 87)
    tab = reader.open_tab("/timetable")
    for paper_width in [upright, landscape] {
      printed = printed_talks(tab, paper_width)
      expect printed == published_talks(reader) and printed.size == talk_count
      expect printed.count(line => line.ends_with("unplaced")) == unplaced_count
    }

    // On the screen, a day is still one table.
    expect tab.texts(css("th")) == ["Time"] + names and tab.texts(css(".mark")) == ["87"]
    expect tab.texts(css(".tile")).size == talk_count
  })
}

test "a day prints in tables of up to four rooms, in the order that those were added" {
  set_time_limit(3m)
  play(() => {
    (rooms_added, tables): (Str, List<Str>) = each(
      ("D C B A", ["D C B A"]),
      ("E D C B A", ["E D C", "B A"]),
      ("I H G F E D C B A", ["I H G", "F E D", "C B A"]),
      ("J I H G F E D C B A", ["J I H G", "F E D C", "B A"]),
    )

    admin = open_meeting(rooms_added.split(' ').list())
    _ = enter_talk(admin, "Primes")
    build_and_publish(admin)
    tab = admin.open_tab("/timetable")
    tab.set_printing(true)
    expect tab.texts(css("thead tr")) == tables.map(rooms => Text("Monday, Mar 8 {rooms}"))
  })
}

// It's short, or else as long as it may be, with or without anywhere to break it.
fn drawn_text(start: Str, limit: Int, edit rng: random.Rng) -> Text {
  filler = ["", "W", " wide"][rng.below(3)]
  Text("{start}{filler.repeat(limit)}".first_bytes(limit).trim())
}

test "any timetable prints each talk once, whole and in its place, for anyone" {
  set_time_limit(3m)
  play(() => {
    (admin, room_count) = (signed_in("admin"), each(1..=12))
    var rng = random.new(u32(room_count))
    for room in 0..room_count {
      admin.send(Server.rooms.add(drawn_text("R{room}", 40, edit rng)))
    }

    for day in [8, 9] {
      admin.send(Server.slots.add(session(day, 9, 1 + rng.below(2))))
    }

    go_to(admin, :talks)
    for number in 0..1 + rng.below(room_count + 1) {
      speaker = joined("s{number}")
      name = drawn_text("S{number}", 100, edit rng)
      _ = speaker.send(Server.account.rename(Edit.of("s{number}", name)))
      for talk in 0..3 {
        _ = enter_talk(speaker, drawn_text("T{number}.{talk}", 160, edit rng))
      }
    }

    build_and_publish(admin)
    for address in ["/timetable", "/organize/timetable"] {
      tab = admin.open_tab(address)

      // An organizer may be in the middle of moving a talk.
      if address != "/timetable" { tab.click(css("[aria-label^='Pick up T0.0']")) }
      for paper_width in [upright, landscape] {
        expect printed_talks(tab, paper_width) == published_talks(admin)
      }

      tab.close()
    }
  })
}

test "a route and the changes fit the paper too, however long a word is" {
  play(() => {
    meeting = published("A B | C –", unplaced: ["D"])
    for title in ["A", "B", "D"] { wish_for(meeting.admin, title, 10) }
    for title in ["A", "B", "C", "D"] { meeting.retitle(title, title.pad_end(160, fill: 'W')) }
    meeting.rename_room("Hall", "W".repeat(40))
    meeting.announce()
    tab = meeting.admin.open_tab(each("/route", "/changes"))
    tab.resize(upright, 1000)
    tab.set_printing(true)
    expect tab.has_text(css("main"), "C".pad_end(160, fill: 'W'))
    expect not tab.overflows_horizontally(css("html, .data-table, td, .stop"))
  })
}
