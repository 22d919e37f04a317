// Draws histories of a meeting, and compares each speaker's times with a plain record of what they
// answered.
import calls { Seen }
import random
import test_tabs
import time
import server/scenarios { kill, start }
import ../share/span { clock_time }
import ./availability { rule_out, stretches_shown }
import ./main { play }
import ./pictures { Pictured, planned }
import ./slots { Session, Slot, session }
import ./building
import ./drafts
import ./repairs
import ./talks

with scenarios

// What a speaker has ruled out and not freed: slots by their ids, and time by the minute.
data Answers { slot_ids: Set<Text> = Set(), minutes: Set<Int> = Set() }

fn minutes_in(span: Span) -> List<Int> {
  List.filled_by(span.ends - span.starts, i => span.day.day_number() * 24 * 60 + span.starts + i)
}

fn Answers.answer(edit self, slot: Slot, is_away: Bool) {
  if is_away { @slot_ids.add(slot.id) } else { _ = @slot_ids.swap_remove(slot.id) }
  for minute in minutes_in(slot.span) {
    if is_away { @minutes.add(minute) } else { _ = @minutes.swap_remove(minute) }
  }
}

fn Answers.excludes(self, slot: Slot) -> Bool {
  @slot_ids.has(slot.id) or minutes_in(slot.span).any(minute => @minutes.has(minute))
}

// `answers` are by the speaker's letter.
data History { meeting: Pictured, answers: Map<Text, Answers> }

fn History.new() -> History {
  meeting = planned("A | B | – | –")
  History { answers: Map.of(meeting.speakers.keys(), letter => (letter, Answers {})), meeting }
}

// The step may be refused.
fn History.take_drawn_step(edit self, edit rng: random.Rng) {
  (admin, letter) = (copy @meeting.admin, copy @answers.keys()[rng.below(@answers.size)])
  all_slots = admin.send(Server.slots.list())
  slot = 1 + rng.below(all_slots.size)
  match rng.below(18) {
    0..=5 => {
      is_away = rng.chance(0.7)
      rule_out(@meeting.speakers[letter], slot, is_away: is_away)
      @answers[letter].answer(all_slots[slot - 1], is_away)
    }
    6..=9 => @meeting.shift(slot, [-30, -5, 5, 15, 30, 120][rng.below(6)])
    10 => if all_slots.size > 1 { @meeting.remove_slot(slot) }
    11 => {
      starts = time.TimeOfDay.of(9 + rng.below(2), 5 * rng.below(12), 0) else panic("it's a time")
      admin.send(Server.slots.add(Session {
        ..session(8 + rng.below(2), 9, 1),
        starts,
        minutes: 10,
      }))
    }
    12 => @meeting.move(letter, "Hall", slot)
    13 => admin.send(Server.building.build())
    14 => {
      ticked = admin.send(Server.talks.list()).map(talk => talk.id)
      repair = admin.send(Server.repairs.preview(ticked, all_slots[0].id))
      admin.send(Server.repairs.accept(Seen.of(repair)))
    }
    15 | 16 => {
      speaker = copy @meeting.speakers[letter]
      stretch = speaker.send(Server.availability.mine()).stretches.last() else return
      speaker.send(Server.availability.free_stretch(Seen.of(stretch)))
      for minute in minutes_in(stretch) { _ = @answers[letter].minutes.swap_remove(minute) }
    }
    else => {
      kill()
      start([])
    }
  }
}

fn History.check_slots(self) {
  shown = @meeting.admin.send(Server.drafts.current()).timetable
  for letter, answers in @answers {
    excluded = shown.all_slots.filter(slot => answers.excludes(slot)).map(slot => slot.id)
    own = shown.entries.filter(entry => entry.talk.details.title == letter)
    expect own.all(entry => not excluded.any(id => entry.place?.slot_id == id))
    times = @meeting.speakers[letter].send(Server.availability.mine())
    expect times.ruled_out.sorted() == excluded.sorted()
  }
}

test "whatever happens, a speaker's slots are ruled out just as they answered" (seed: u32) {
  set_time_limit(3m)
  play(() => {
    var rng = random.new(seed), history = History()
    for _ in 0..20 {
      history.take_drawn_step(edit rng) catch e { expect e.kind is :invalid }
      history.check_slots()
    }
  })
}

// The runs of ruled-out minutes that are in no slot, as the page names them.
fn Answers.stretches(self, all_slots: [Slot]) -> List<Text> {
  covered = Set.of(all_slots.flat_map(slot => minutes_in(slot.span)))
  var found = List<Text>()
  for (day, name) in [(8, "Monday, Mar 8"), (9, "Tuesday, Mar 9")] {
    midnight = session(day, 0, 1).day.day_number() * 24 * 60
    var starts: Int? = none
    for minute in 0..=24 * 60 {
      at = midnight + minute
      if minute < 24 * 60 and @minutes.has(at) and not covered.has(at) {
        starts = starts else minute
      } else if starts.take() is some(first) {
        found.push("{name}, {clock_time(first)}–{clock_time(minute)}")
      }
    }
  }

  found
}

test "whatever happens, a speaker sees all of their ruled-out time, and can free it" (seed: u32)
    with test_tabs {
  set_time_limit(3m)
  play(() => {
    var rng = random.new(seed), history = History()
    for _ in 0..20 {
      history.take_drawn_step(edit rng) catch e { expect e.kind is :invalid }
    }

    all_slots = history.meeting.admin.send(Server.slots.list())
    for letter, answers in history.answers {
      if rng.chance(0.5) { history.meeting.withdraw(letter) }
      tab = history.meeting.speakers[letter].open_tab("/speaking")
      expect stretches_shown(tab) == answers.stretches(all_slots)
      for stretch in stretches_shown(tab) { tab.click("Free {stretch}") }
      for slot in all_slots.filter(slot => answers.excludes(slot)) {
        day = if slot.span.day.day == 8 { "Monday, Mar 8" } else { "Tuesday, Mar 9" }
        tab.click("Rule out {day}, {slot.span.hours()}")
      }

      tab.close()
    }

    // Slots that take up every minute would show any time that's left.
    for _ in all_slots { history.meeting.remove_slot(1) }
    for day in [8, 9] {
      history.meeting.admin.send(Server.slots.add(Session {
        ..session(day, 0, 6),
        minutes: 240,
        gap: 0,
      }))
    }

    for letter in history.answers.keys() {
      expect history.meeting.speakers[letter].send(Server.availability.mine()).ruled_out.is_empty()
    }
  })
}
