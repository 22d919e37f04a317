import time
import server/scenarios { stored_rows }
import ../share/whereabouts { Whereabouts }
import ./availability { away_slot_ids }
import ./changes { waiting_in }
import ./main { play }
import ./placing

with scenarios

test "a meeting that an older version published counts as announced as it stands" {
  var db = State {}
  db.stage = :published
  span = Span { day: time.date(Moment.epoch()), starts: 0, ends: 30 }
  db.rooms.insert("hall", "Hall")
  db.slots.insert("first", span)
  db.talks.insert("a", state.Talk { speaker_id: "ann", title: "A", subject: :other })
  placing.place(edit db, "a", placing.Place { slot_id: "first", room_id: "hall" }, is_pinned: false)
  start_counting_changes(edit db)
  expect waiting_in(db).is_empty()

  placing.unplace(edit db, "a")
  start_counting_changes(edit db)  // as at the next start
  expect waiting_in(db).map(change => change.from) == [some(Whereabouts { span, room: "Hall" })]
}

test "the server has upgraded its speakers before it takes a call" {
  play(() => {
    expect stored_rows("are_speakers_upgraded").map(row => row.value) == ["true"]
  })
}

fn half_hour_from(starts: Int) -> Span {
  Span { day: time.date(Moment.epoch()), starts, ends: starts + 30 }
}

test "each slot that an older version had as ruled out stays so, wherever it's shifted" {
  var db = State {}
  for (id, starts) in [("a", 0), ("b", 30), ("c", 60), ("d", 90)] {
    db.slots.put(id, half_hour_from(starts))
  }

  db.speakers.put("ann", Speaker { away: [half_hour_from(0), half_hour_from(75)] })
  upgrade_speakers(edit db)
  for (id, starts) in [("a", 45), ("b", 75), ("c", 105), ("d", 135)] {
    db.slots.put(id, half_hour_from(starts))
  }

  upgrade_speakers(edit db)  // as at the next start
  expect away_slot_ids(db, "ann") == ["a", "b", "c", "d"]
  db.slots.put("b", half_hour_from(200))
  expect away_slot_ids(db, "ann") == ["a", "c", "d"]
}
