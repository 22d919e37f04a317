// Draws histories of a meeting, and compares each speaker's times with a plain record of what they
// answered.
import calls { Seen }
import random
import time
import server/scenarios { kill, start }
import ./availability { rule_out }
import ./main { play }
import ./pictures { Pictured, planned }
import ./slots { Session, Slot, session }
import ./building
import ./drafts
import ./repairs
import ./talks

with scenarios

// What a speaker has ruled out and not freed: slots by their ids, and time by the minute.
data Answers { slot_ids: Set<Text> = Set(), minutes: Set<Int> = Set() }

fn minutes_in(span: Span) -> List<Int> {
  List.filled_by(span.ends - span.starts, i => span.day.day_number() * 24 * 60 + span.starts + i)
}

fn Answers.answer(edit self, slot: Slot, is_away: Bool) {
  if is_away { @slot_ids.add(slot.id) } else { _ = @slot_ids.swap_remove(slot.id) }
  for minute in minutes_in(slot.span) {
    if is_away { @minutes.add(minute) } else { _ = @minutes.swap_remove(minute) }
  }
}

fn Answers.excludes(self, slot: Slot) -> Bool {
  @slot_ids.has(slot.id) or minutes_in(slot.span).any(minute => @minutes.has(minute))
}

// `answers` are by the speaker's letter.
data History { meeting: Pictured, answers: Map<Text, Answers> }

fn History.new() -> History {
  meeting = planned("A | B | – | –")
  History { answers: Map.of(meeting.speakers.keys(), letter => (letter, Answers {})), meeting }
}

// The step may be refused.
fn History.take_drawn_step(edit self, edit rng: random.Rng) {
  (admin, letter) = (copy @meeting.admin, copy @answers.keys()[rng.below(@answers.size)])
  all_slots = admin.send(Server.slots.list())
  position = rng.below(all_slots.size)
  match rng.below(16) {
    0..=5 => {
      is_away = rng.chance(0.7)
      rule_out(@meeting.speakers[letter], position, is_away: is_away)
      @answers[letter].answer(all_slots[position], is_away)
    }
    6..=9 => @meeting.shift(position + 1, [-30, -5, 5, 15, 30, 120][rng.below(6)])
    10 => if all_slots.size > 1 { @meeting.remove_slot(position + 1) }
    11 => {
      starts = time.TimeOfDay.of(9 + rng.below(2), 5 * rng.below(12), 0) else panic("it's a time")
      admin.send(Server.slots.add(Session {
        ..session(8 + rng.below(2), 9, 1),
        starts,
        minutes: 10,
      }))
    }
    12 => @meeting.move(letter, "Hall", position + 1)
    13 => admin.send(Server.building.build())
    14 => {
      ticked = admin.send(Server.talks.list()).map(talk => talk.id)
      repair = admin.send(Server.repairs.preview(ticked, all_slots[0].id))
      admin.send(Server.repairs.accept(Seen.of(repair)))
    }
    else => {
      kill()
      start([])
    }
  }
}

fn History.check_slots(self) {
  shown = @meeting.admin.send(Server.drafts.current()).timetable
  for letter, answers in @answers {
    excluded = shown.all_slots.filter(slot => answers.excludes(slot)).map(slot => slot.id)
    own = shown.entries.filter(entry => entry.talk.details.title == letter)
    expect own.all(entry => not excluded.any(id => entry.place?.slot_id == id))
    times = @meeting.speakers[letter].send(Server.availability.mine())
    expect times.ruled_out.sorted() == excluded.sorted()
  }
}

test "whatever happens, a speaker's slots are ruled out just as they answered" (seed: u32) {
  set_time_limit(3m)
  play(() => {
    var rng = random.new(seed), history = History()
    for _ in 0..20 {
      history.take_drawn_step(edit rng) catch e { expect e.kind is :invalid }
      history.check_slots()
    }
  })
}
