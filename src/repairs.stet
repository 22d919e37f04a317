// Organizers fit unplaced talks into the timetable, without rebuilding it.
import calls { Seen }
import server/backend { Staff }
import server/store
import ../share/whereabouts { Whereabouts }
import ./account
import ./arranging
import ./changes { Change }
import ./placing
import ./placing { Place }
import ./planner/board { Problem, Request }
import ./planner/repairing
import ./planner/repairing { Background, Seat }
import ./priority
import ./rooms
import ./rooms { Room }
import ./slots
import ./slots { Slot }
import ./state { State, Talk }

// What an organizer is shown. Both lists are in the talks' order of entry.
pub data Repair { first_slot_id: Text, moves: List<Change>, wont_fit: List<LeftOut> }
pub data LeftOut { key talk_id: Text, title: Text }

// Ids that aren't those of unplaced talks are passed over.
export query preview(_: Staff, db: State, ticked: List<Text>, first_slot_id: Text) -> Repair {
  plan(without_wishes(db), ticked, first_slot_id).shown
}

// allow(mass-assignment): What was seen only says what to plan, and is then compared.
export mutation accept(_: Staff, edit db: State, seen: Seen<Repair>) {
  claim if succeeds { placing.only_repairs(old db, db, seen.value.first_slot_id) }

  Repair { first_slot_id, moves, wont_fit } = seen.value
  ticked =
    moves.filter(it => it.from is none).map(it => it.talk_id) + wont_fit.map(it => it.talk_id)
  var bare = without_wishes(db)
  planned = plan(bare, ticked, first_slot_id)
  seen.check_unchanged(planned.shown)
  placing.move_unpinned(edit bare, planned.places, first_slot_id)
  db.placements = bare.placements
}

// A repair works on this copy, so that it can't go by points.
fn without_wishes(db: State) -> State {
  var bare = copy db
  bare.wish_lists = store.Table()
  bare
}

// `places` has the new place of each talk that moves.
data Plan { shown: Repair, places: List<(Text, Place)> }

fn plan(db: State, ticked: [Text], first_slot_id: Str) -> Plan {
  arranging.check_stage(db)
  (all_slots, all_rooms) = (slots.all(db), rooms.all(db))
  first_slot = all_slots.find_where(slot => slot.id == first_slot_id)
    else fail calls.not_found("That slot has been removed.")
  lineup = in_order_of_priority(db, ticked)
  problem = Problem {
    talks: lineup.map(((id, talk)) => Request {
      speaker: lineup.find_where(((_, it)) => it.speaker_id == talk.speaker_id)
        else panic("it's listed"),
      may_use: usable_slots(db, id, talk.speaker_id, all_slots, first_slot),
    }),
    slot_count: all_slots.size,
    room_count: all_rooms.size,
  }

  backgrounds = lineup.map(((id, talk)) => background_of(db, id, talk, all_slots, all_rooms))
  var shown = Repair { first_slot_id, moves: [], wont_fit: [] }, places = List<(Text, Place)>()
  for number, found in repairing.repair(problem, backgrounds) {
    (talk_id, talk) = lineup[number]
    if found is some(seat) {
      if seat == backgrounds[number].home { continue }
      (slot, room) = (all_slots[seat.slot], all_rooms[seat.room])
      places.push((talk_id, Place { slot_id: slot.id, room_id: room.id }))
      shown.moves.push(Change {
        talk_id,
        title: talk.title,
        speaker: account.name_of(db, talk.speaker_id),
        from: db.whereabouts(talk_id),
        to: :placed(Whereabouts { span: slot.span, room: room.name }),
      })
    } else {
      shown.wont_fit.push(LeftOut { talk_id, title: talk.title })
    }
  }

  shown.moves.sort_by(it => it.talk_id)
  shown.wont_fit.sort_by(it => it.talk_id)
  Plan { shown, places }
}

// The talks that are placed or ticked. A speaker's placed ones count as their earliest.
fn in_order_of_priority(db: State, ticked: [Text]) -> List<(Text, Talk)> {
  placed_ids = db.placements.all().keys()
  lineup = db.talks.all().to_list().filter(((id, _)) => db.placements.has(id) or ticked.has(id))
  lineup.sorted_by(((id, talk)) => priority.turn_of(id, talk.speaker_id, db.talks, placed_ids))
}

// A talk may use none if it has to stay where it is.
fn usable_slots(
  db: State,
  talk_id: Str,
  speaker_id: Str,
  all_slots: [Slot],
  first_slot: Size,
) -> List<Bool> {
  is_fixed = db.placements.get(talk_id) is some(placed)
    and (placed.is_pinned or all_slots[..first_slot].any(slot => slot.id == placed.slot_id))
  List.filled_by(all_slots.size, slot => {
    not is_fixed and slot >= first_slot and not db.is_away(speaker_id, all_slots[slot].id)
  })
}

fn background_of(
  db: State,
  id: Str,
  talk: Talk,
  all_slots: [Slot],
  all_rooms: [Room],
) -> Background {
  announced_span = db.announced.get(id)?.place.span
  Background {
    subject: Int(talk.subject),
    home: placing.place_of(db, id).map(at => Seat {
      slot: all_slots.find_where(it => it.id == at.slot_id)
        else panic("a placement's slot is real"),
      room: all_rooms.find_where(it => it.id == at.room_id)
        else panic("a placement's room is real"),
    }),
    announced_slot: all_slots.find_where(slot => slot.span == announced_span),
  }
}
