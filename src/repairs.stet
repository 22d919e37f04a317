// Organizers fit unplaced talks into the timetable, without rebuilding it.
import calls { Seen }
import server/backend { Staff }
import ../share/whereabouts { Whereabouts }
import ./account
import ./arranging
import ./changes { Change }
import ./placing
import ./placing { Place }
import ./planner/repairing
import ./planner/repairing { Background, Seat }
import ./planner_input { problem_for }
import ./priority
import ./priority { Candidate }
import ./slots
import ./slots { Slot }
import ./state { State }

// What an organizer is shown. Both lists are in the talks' order of entry.
pub data Repair { first_slot_id: Text, moves: List<Change>, wont_fit: List<LeftOut> }
pub data LeftOut { key talk_id: Text, title: Text }

// A talk that a repair moves, or that it can't fit in, for which `to` is none.
data Outcome { talk_id: Text, to: Place? }

// Ids that aren't those of unplaced talks are passed over.
export query preview(_: Staff, db: State, ticked: List<Text>, first_slot_id: Text) -> Repair {
  bare = db.without_wishes()
  to_show(bare, plan(bare, ticked, first_slot_id), first_slot_id)
}

// allow(mass-assignment): What was seen only says what to plan, and is then compared.
export mutation accept(_: Staff, edit db: State, seen: Seen<Repair>) {
  claim if succeeds { placing.only_repairs(old db, db, seen.value.first_slot_id) }

  Repair { first_slot_id, moves, wont_fit } = seen.value
  ticked =
    moves.filter(it => it.from is none).map(it => it.talk_id) + wont_fit.map(it => it.talk_id)
  var bare = db.without_wishes()
  outcomes = plan(bare, ticked, first_slot_id)
  seen.check_unchanged(to_show(bare, outcomes, first_slot_id))

  // The talks are moved in the copy too. `move_unpinned` loops over the whole State, so given `db`,
  // the proof in private_changes.stet couldn't see that it reads no wish list.
  placing.move_unpinned(edit bare, new_places(outcomes), first_slot_id)
  db.placements = bare.placements
}

// The planner is told nothing of the slots before the first, or of their talks. The outcomes are
// in the talks' order of entry.
fn plan(db: State, ticked: [Text], first_slot_id: Str) -> List<Outcome> {
  arranging.check_stage(db)
  grid = Grid.starting_at(db, first_slot_id)
  lineup = priority.in_order(db, :placed).filter(it => {
    if it.is_settled { grid.seat_of(db, it.id) is not none } else { ticked.has(it.id) }
  })

  backgrounds = lineup.map(it => background_of(db, it, grid))
  seats = repairing.repair(problem_for(db, lineup, grid.slots.map(slot => slot.id)), backgrounds)
  var outcomes = List<Outcome>()
  for talk, found in seats {
    if found is not none and found == backgrounds[talk].home { continue }
    outcomes.push(Outcome { talk_id: lineup[talk].id, to: found.map(seat => grid.place_at(seat)) })
  }

  outcomes.sorted_by(it => it.talk_id)
}

fn background_of(db: State, talk: Candidate, grid: Grid) -> Background {
  announced_span = db.announced.get(talk.id)?.place.span
  Background {
    subject: talk.subject,
    home: grid.seat_of(db, talk.id),
    announced_slot: grid.slots.find_where(slot => slot.span == announced_span),
  }
}

// The slots that a repair may touch and the rooms, which the planner knows by their positions.
data Grid { slots: List<Slot>, room_ids: List<Text> }

fn Grid.starting_at(db: State, first_slot_id: Str) -> Grid {
  all_slots = slots.all(db)
  first = all_slots.find_where(slot => slot.id == first_slot_id)
    else fail calls.not_found("That slot has been removed.")
  Grid { slots: all_slots[first..], room_ids: db.rooms.all().keys() }
}

// This is none for a talk that's unplaced, or in an earlier slot.
fn Grid.seat_of(self, db: State, talk_id: Str) -> Seat? {
  at = try placing.place_of(db, talk_id)
  Seat {
    slot: try @slots.find_where(slot => slot.id == at.slot_id),
    room: @room_ids.find_where(id => id == at.room_id) else panic("a placement's room is real"),
  }
}

fn Grid.place_at(self, seat: Seat) -> Place {
  Place { slot_id: @slots[seat.slot].id, room_id: @room_ids[seat.room] }
}

fn to_show(db: State, outcomes: [Outcome], first_slot_id: Str) -> Repair {
  var repair = Repair { first_slot_id, moves: [], wont_fit: [] }
  for outcome in outcomes {
    talk_id = outcome.talk_id
    talk = db.talks.get(talk_id) else panic("only real talks are planned")
    if outcome.to is some(to) {
      (some(span), some(room)) = (db.slots.get(to.slot_id), db.rooms.get(to.room_id))
        else panic("only real places are planned")
      repair.moves.push(Change {
        talk_id,
        title: talk.title,
        speaker: account.name_of(db, talk.speaker_id),
        from: db.whereabouts(talk_id),
        to: :placed(Whereabouts { span, room }),
      })
    } else {
      repair.wont_fit.push(LeftOut { talk_id, title: talk.title })
    }
  }

  repair
}

fn new_places(outcomes: [Outcome]) -> List<(Text, Place)> {
  outcomes.filter_map(it => (it.talk_id, try it.to))
}
