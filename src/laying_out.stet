// Saves the slots that the planner chose, and gives out the rooms.
part of building

// Each slot's id, by the id of a talk that's pinned there or that the planner put there.
fn slots_by_talk(candidates: [Candidate], slot_ids: [Text], slot_of: [Size?]) -> Map<Text, Text> {
  proved require candidates.all_distinct(it => it.id)
  claim every talk, candidate in candidates {
    if candidate.pin is some(pin) {
      result.get(candidate.id) == pin.slot_id
    } else if slot_of.get(talk) is some(some(slot)) {
      slot < slot_ids.size and result.get(candidate.id) == slot_ids[slot]
    } else {
      not result.has(candidate.id)
    }
  }

  var chosen = Map<Text, Text>()
  for talk, candidate in candidates {
    if candidate.pin is some(pin) {
      chosen[candidate.id] = pin.slot_id
    } else if slot_of[talk] is some(slot) {
      chosen[candidate.id] = slot_ids[slot]
    }
  }

  chosen
}

// Saves each talk in the slot that's chosen for it.
fn lay_out(edit db: State, candidates: [Candidate], slot_ids: [Text], chosen: Map<Text, Text>) {
  proved require every it in candidates { it.pin == pin_of(db, it.id) }
  proved require every it in candidates {
    if it.pin is some(pin) {
      chosen.get(it.id) == pin.slot_id
    } else if chosen.get(it.id) is some(slot_id) {
      slot_ids.has(slot_id)
    }
  }

  claim if succeeds {
    placing.only_adds_sound(old db, db) and placing.keeps_pins(old db, db)
  }

  claim if succeeds {
    every it in candidates { db.placements.row(it.id)?.slot_id == chosen.get(it.id) }
  }

  claim if succeeds {
    every slot_id in slot_ids { has_given_rooms(db, candidates, slot_id) }
  }

  room_ids = db.rooms.all().keys()
  var places = List<(Text, Place)>()
  for done, slot_id in slot_ids {
    invariant every (id, at) in places { chosen.get(id) == at.slot_id and pin_of(db, id) is none }
    invariant every it in candidates {
      if it.pin is none and chosen.get(it.id) is some(wanted) and slot_ids[..done].has(wanted) {
        any listed in places { listed.0 == it.id }
      }
    }

    invariant every earlier in slot_ids[..done] {
      here = candidates.filter(it => chosen.get(it.id) == earlier)
      given = give_rooms(here, earlier, room_ids)
      serves_all(given, here) and every entry in given { places.has(entry) }
    }

    places.append(
      give_rooms(candidates.filter(it => chosen.get(it.id) == slot_id), slot_id, room_ids)
    )
  }

  placing.replace_unpinned(edit db, places)
}

// A slot's talks are in the rooms that `give_rooms` finds, which is told only who they are.
spec fn has_given_rooms(db: State, candidates: [Candidate], slot_id: Text) -> Bool {
  here = candidates.filter(it => db.placements.row(it.id)?.slot_id == slot_id)
  given = give_rooms(here, slot_id, db.rooms.all().keys())
  serves_all(given, here) and every (id, at) in given { placing.place_of(db, id) == at }
}

// Each of these talks that isn't pinned is given a place.
spec fn serves_all(given: [(Text, Place)], talks: [Candidate]) -> Bool {
  every it in talks {
    it.pin is not none or any entry in given { entry.0 == it.id }
  }
}

// Finds a place for each of a slot's talks that isn't pinned. Rooms go by subject, so that a
// subject tends to stay in one. If they went by points, a small room would tell a speaker that few
// people wanted their talk.
fn give_rooms(chosen: [Candidate], slot_id: Str, room_ids: [Text]) -> List<(Text, Place)> {
  // Just the talks that aren't pinned get a place, which is in this slot.
  claim every (id, at) in result {
    at.slot_id == slot_id and any it in chosen { it.id == id and it.pin is none }
  }

  claim serves_all(result, chosen)

  free_rooms = room_ids.filter(room_id => not chosen.any(it => it.pin?.room_id == room_id))
  unpinned = chosen.filter(it => it.pin is none).sorted_by(it => it.subject)
  List.filled_by(unpinned.size, i => (unpinned[i].id, Place { slot_id, room_id: free_rooms[i] }))
}
