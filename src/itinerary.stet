// Each attendee's own route through the published timetable.
import server/backend { User }
import ./access
import ./slots
import ./slots { Slot }
import ./state { State }
import ./talks
import ./talks { Talk }
import ./wishes

// A talk, with the points that this attendee gave it. `room` is "" if it's unplaced.
pub data Offer { talk: Talk, room: Text, points: Size }

// `going_to` is none if they've ruled the slot out, or wished for nothing in it. `others` has the
// rest of its talks.
pub data Stop { slot: Slot, is_away: Bool, going_to: Offer?, others: List<Offer> }

pub data Route { stops: List<Stop>, unplaced_wishes: List<Offer> }

// This is none until the timetable is published.
export query mine(user: User, db: State) -> Route? {
  claim if succeeds { (result is none) == (db.stage is not :published) }

  // It has a stop for each slot, in the timetable's order.
  claim if succeeds and result is some(route) {
    route.stops.map(stop => stop.slot) == slots.all(db)
  }

  claim if succeeds and result is some(route) {
    every stop in route.stops {
      stop.is_away == db.is_away(user.id, stop.slot.id)
        and stop.chooses_well()
        and lists_slot(db, user.id, stop.slot.id, stop.offers())
    }
  }

  claim if succeeds and result is some(route) {
    lists_unplaced_wishes(db, user.id, route.unplaced_wishes)
  }

  // So with the timetable that rules.stet keeps, no wish goes missing from the route,
  claim if succeeds and result is some(route) and db.has_real_places() {
    every id: Text {
      if wishes.points_for(db, user.id, id) > 0 { route.names(id) }
    }
  }

  // and a speaker is sent to each of their own talks that's placed.
  claim if succeeds
      and result is some(route)
      and db.has_real_places()
      and db.books_nothing_twice() {
    every id: Text {
      if db.talks.row(id)?.speaker_id == user.id and db.placements.has(id) {
        any stop in route.stops { stop.going_to?.talk.id == id }
      }
    }
  }

  if not access.may_see_timetable(db) { return none }
  listed = listings(db, user.id, wishes.current(db, user))
  Route {
    stops: slots.all(db).map(slot => stop_in(db, user.id, slot, listed)),
    unplaced_wishes: unplaced_wishes(listed),
  }
}

// `slot_id` is none if the talk is unplaced.
data Listing { offer: Offer, slot_id: Text? }

// In the order that the talks were entered.
fn listings(db: State, user_id: Str, points: Map<Text, state.Points>) -> List<Listing> {
  proved require every id: Text {
    (points.get(id) else 0) == wishes.points_for(db, user_id, id)
  }

  claim lists_every_talk(db, user_id, result)

  db.talks.all().to_list().map(((id, saved)) => {
    offer = Offer {
      talk: talks.shown(db, user_id, id, saved),
      room: "",
      points: points.get(id) else 0,
    }

    place = db.placements.get(id) else return Listing { offer, slot_id: none }
    room = db.rooms.get(place.room_id) else panic("a placement's room is real")
    Listing { offer: Offer { ..offer, room }, slot_id: place.slot_id }
  })
}

fn stop_in(db: State, user_id: Str, slot: Slot, listed: [Listing]) -> Stop {
  proved require lists_every_talk(db, user_id, listed)
  claim result.slot == slot
    and result.is_away == db.is_away(user_id, slot.id)
    and result.chooses_well()
  claim lists_slot(db, user_id, slot.id, result.offers())
  claim if db.has_real_places() and db.books_nothing_twice() {
    every id: Text {
      if db.talks.row(id)?.speaker_id == user_id and db.placements.row(id)?.slot_id == slot.id {
        result.going_to?.talk.id == id
      }
    }
  }

  offers = listed.filter_map(it => if it.slot_id == slot.id { some(it.offer) } else { none })
  prove lists_slot(db, user_id, slot.id, offers)
  stop_at(slot, db.is_away(user_id, slot.id), offers)
}

fn unplaced_wishes(listed: [Listing]) -> List<Offer> {
  listed.filter_map(it => if it.slot_id is none and it.offer.points > 0 {
    some(it.offer)
  } else {
    none
  })
}

fn stop_at(slot: Slot, is_away: Bool, take offers: List<Offer>) -> Stop {
  claim result.slot == slot and result.is_away == is_away and result.chooses_well()
  claim is_permutation(result.offers(), old offers)

  going_to = if not is_away and choose(offers) is some(best) {
    some(offers.remove(best))
  } else {
    none
  }

  Stop { slot, is_away, going_to, others: offers }
}

// Which of a slot's talks to go to. A tie goes to the one that was entered first.
fn choose(offers: [Offer]) -> Size? {
  claim (result is none) == offers.all(offer => not offer.talk.is_mine and offer.points == 0)

  // A speaker is never sent away from their own talk, and nobody else to one that they wanted less.
  claim if result is some(chosen) {
    if offers.any(offer => offer.talk.is_mine) {
      offers[chosen].talk.is_mine
    } else {
      every offer in offers { offer.points <= offers[chosen].points }
    }
  }

  if offers.find_where(offer => offer.talk.is_mine) is some(own) { return own }
  most = try offers.map(offer => offer.points).max()
  if most == 0 { none } else { offers.find_where(offer => offer.points == most) }
}

// Each talk is listed once, with its slot.
spec fn lists_every_talk(db: State, user_id: Str, listed: [Listing]) -> Bool {
  listed.all_distinct(it => it.offer.talk.id)
    and (every it in listed {
      is_true(db, user_id, it.offer) and it.slot_id == db.placements.row(it.offer.talk.id)?.slot_id
    })
    and every id: Text {
      if db.talks.has(id) {
        any it in listed { it.offer.talk.id == id }
      }
    }
}

// The offers are the slot's talks, once each.
spec fn lists_slot(db: State, user_id: Str, slot_id: Str, offers: [Offer]) -> Bool {
  offers.all_distinct(offer => offer.talk.id)
    and (every offer in offers {
      is_true(db, user_id, offer) and db.placements.row(offer.talk.id)?.slot_id == slot_id
    })
    and every id: Text {
      if db.talks.has(id) and db.placements.row(id)?.slot_id == slot_id {
        any offer in offers { offer.talk.id == id }
      }
    }
}

// The offers are the unplaced talks that they gave points to, once each.
spec fn lists_unplaced_wishes(db: State, user_id: Str, offers: [Offer]) -> Bool {
  offers.all_distinct(offer => offer.talk.id)
    and (every offer in offers {
      is_true(db, user_id, offer) and offer.points > 0 and not db.placements.has(offer.talk.id)
    })
    and every id: Text {
      if wishes.points_for(db, user_id, id) > 0 and not db.placements.has(id) {
        any offer in offers { offer.talk.id == id }
      }
    }
}

// It's a real talk, with its own room and the points that they gave it.
spec fn is_true(db: State, user_id: Str, offer: Offer) -> Bool {
  saved = db.talks.row(offer.talk.id) else return false
  offer.talk.is_mine == (saved.speaker_id == user_id)
    and offer.points == wishes.points_for(db, user_id, offer.talk.id)
    and if db.placements.row(offer.talk.id) is some(place) {
      db.rooms.row(place.room_id) == offer.room
    }
}

spec fn Route.names(self, talk_id: Str) -> Bool {
  (any stop in @stops {
    any offer in stop.offers() { offer.talk.id == talk_id }
  }) or any offer in @unplaced_wishes { offer.talk.id == talk_id }
}

spec fn Stop.offers(self) -> [Offer] {
  if @going_to is some(offer) { [offer] + @others } else { @others }
}

// It goes nowhere if they're away. Otherwise it goes to their own talk, or else to one that they
// gave the most points, if they gave any.
spec fn Stop.chooses_well(self) -> Bool {
  if @is_away { return @going_to is none }
  chosen = @going_to else return @others.all(other => not other.talk.is_mine and other.points == 0)
  chosen.talk.is_mine
    or (chosen.points > 0
      and @others.all(other => not other.talk.is_mine and other.points <= chosen.points))
}
