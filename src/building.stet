// Builds the timetable. It reports no total or count of the wishes, since an organizer chooses
// which talks are placed and where, and so could make any such figure be about one talk or one
// person.
part audience
part laying_out
part owners

import calls
import server/backend { Staff }
import server/private_rows
import ./placing
import ./placing { Place }
import ./planner/clashes { Attendee, Interest }
import ./planner/planner
import ./planner/seating
import ./planner_input { problem_for }
import ./priority
import ./priority { Candidate, pin_of }
import ./slots
import ./state { State, WishList }

// Pinned talks stay where they are, and the rest are placed afresh.
export mutation build(_: Staff, edit db: State) {
  if db.stage is :published {
    fail calls.invalid("Unpublish the timetable before rebuilding it.")
  }

  if db.stage is not :planning { fail calls.invalid("Close the wish lists first.") }
  rebuild(edit db)
}

// This reads everyone's wish list, so it returns nothing.
pub fn rebuild(edit db: State) {
  claim if succeeds { placing.only_adds_sound(old db, db) }
  claim if succeeds { placing.keeps_pins(old db, db) }

  // Of all that this calls, only `saved_lists` can open anyone's list.
  claim never uses private_rows.read_as except [saved_lists]

  // Points never decide who is left out. `seat` does, and it's given none.
  spec queue = priority.in_order(old db, :pinned)
  spec seated = seating.seat(problem_for(old db, queue, slots.ids(old db))).slot_of
  claim if succeeds {
    every talk, candidate in queue {
      db.placements.has(candidate.id)
        == (candidate.pin is not none or seated.get(talk) is some(some(_)))
    }
  }

  // Each talk that isn't pinned gets the slot that the planner chooses from everyone's lists.
  spec all_slots = slots.ids(old db)
  spec everyone = audience_for(saved_lists(old db), queue)
  spec planned = planner.plan(problem_for(old db, queue, all_slots), everyone)
  claim if succeeds {
    every talk, it in queue {
      if it.pin is none and planned.get(talk) is some(some(slot)) {
        db.placements.row(it.id)?.slot_id == all_slots.get(slot)
      }
    }
  }

  // The timetable isn't left empty if there's a room, and a slot that some speaker can make.
  spec has_space = (old db).rooms.size() > 0 and any it in queue {
    any slot_id in slots.ids(old db) { not (old db).is_away(it.speaker_id, slot_id) }
  }

  claim if succeeds and has_space {
    any it in queue { db.placements.has(it.id) }
  }

  // Points never decide who gets which room. That follows from which talks share a slot.
  claim if succeeds {
    every slot_id in slots.ids(old db) { has_given_rooms(db, queue, slot_id) }
  }

  candidates = priority.in_order(db, :pinned)
  slot_ids = slots.ids(db)
  audience = audience_for(saved_lists(db), candidates)
  problem = problem_for(db, candidates, slot_ids)
  slot_of = planner.plan(problem, audience)

  // Where there's space, `seat` places some talk.
  prove every talk, it in candidates {
    every slot, slot_id in slot_ids {
      if it.pin is none and not db.is_away(it.speaker_id, slot_id) and problem.room_count > 0 {
        any at in seated { at is not none }
      }
    }
  } by {
    prove problem.talks[talk].may_use.get(slot) == true
  }

  lay_out(edit db, candidates, slot_ids, slots_by_talk(candidates, slot_ids, slot_of))
}
