// Proves that whose list is whose never changes the timetable. Nothing calls this code.
part of building

// Builds one meeting twice, the second time with the same lists given to other people. Each talk
// gets the same slot and room, or is unplaced both times.
pub fn owners_change_no_build(db: State, redealt: State) -> ProofOnly<Bool> {
  proved require is_permutation(saved_lists(db), saved_lists(redealt))
  claim if succeeds { result }

  var one = copy db, other = copy db

  // allow(lost-edit): Nothing here is saved.
  other.wish_lists = copy redealt.wish_lists

  // The planner is given the same problem and audience both times.
  spec queue = priority.in_order(one, :pinned)
  spec slot_ids = slots.ids(one)
  prove identical(saved_lists(other), saved_lists(redealt))
  prove identical(slots.ids(other), slot_ids)
  prove identical(priority.in_order(other, :pinned), queue)
  prove identical(problem_for(one, queue, slot_ids), problem_for(other, queue, slot_ids))
  proof owners_are_hidden(saved_lists(one), saved_lists(other), queue)

  // allow(lost-edit): These builds aren't saved either.
  rebuild(edit one)
  rebuild(edit other)

  // So the talks get the same slots.
  prove every it in queue { one.placements.has(it.id) == other.placements.has(it.id) }
  prove every it in queue {
    one.placements.row(it.id)?.slot_id == other.placements.row(it.id)?.slot_id
  }

  // A pinned talk keeps its room, and the others' rooms follow from their slots.
  prove every it in queue {
    if it.pin is not none {
      placing.place_of(one, it.id) == placing.place_of(other, it.id)
    }
  }

  prove every it in queue {
    if it.pin is none and one.placements.row(it.id) is some(at) { slot_ids.has(at.slot_id) }
  }

  prove every slot_id in slot_ids {
    every it in queue {
      if it.pin is none and one.placements.row(it.id)?.slot_id == slot_id {
        placing.place_of(one, it.id) == placing.place_of(other, it.id)
      }
    }
  } by {
    same_rooms(one, other, queue, slot_id)
  }

  prove every it in queue {
    placing.place_of(one, it.id) == placing.place_of(other, it.id)
  }

  proof_only(
    every id: Text {
      if db.talks.has(id) { placing.place_of(one, id) == placing.place_of(other, id) }
    }
  )
}

// The planner is told just the same, whoever has which list.
proof fn owners_are_hidden(one: [WishList], other: [WishList], candidates: [Candidate]) {
  require is_permutation(one, other)

  claim identical(audience_for(one, candidates), audience_for(other, candidates))

  sorts_alike(
    one.map(list => attendee_for(list, candidates)),
    other.map(list => attendee_for(list, candidates)),
  )
}

proof fn sorts_alike(one: [Attendee], other: [Attendee]) {
  require is_permutation(one, other)

  claim identical(one.sorted(), other.sorted())
}

// If the talks have the same slots, they're given the same rooms.
proof fn same_rooms(one: State, other: State, queue: [Candidate], slot_id: Text) {
  require identical(one.rooms, other.rooms)
  require every it in queue {
    one.placements.row(it.id)?.slot_id == other.placements.row(it.id)?.slot_id
  }

  require has_given_rooms(one, queue, slot_id), has_given_rooms(other, queue, slot_id)

  claim every it in queue {
    if it.pin is none and one.placements.row(it.id)?.slot_id == slot_id {
      placing.place_of(one, it.id) == placing.place_of(other, it.id)
    }
  }

  filter_same(
    queue,
    it => one.placements.row(it.id)?.slot_id == slot_id,
    it => other.placements.row(it.id)?.slot_id == slot_id,
  )
}
