// Each attendee's own route through the published timetable.
import server/backend { User }
import ./access
import ./slots
import ./slots { Slot }
import ./state { State }
import ./talks
import ./talks { Talk }
import ./wishes

// A talk, with the points that this attendee gave it. `room` is "" if it's unplaced.
pub data Offer { talk: Talk, room: Text, points: Size }

// `going_to` is none if they've ruled the slot out, or wished for nothing in it. `others` has the
// rest of its talks.
pub data Stop { slot: Slot, is_away: Bool, going_to: Offer?, others: List<Offer> }

pub data Route { stops: List<Stop>, unplaced_wishes: List<Offer> }

// This is none until the timetable is published.
export query mine(user: User, db: State) -> Route? {
  if not access.may_see_timetable(db) { return none }
  points = wishes.current(db, user)
  var by_slot = Map<Text, List<Offer>>(), unplaced_wishes = List<Offer>()
  for (id, saved) in db.talks.all().to_list() {
    offer = Offer {
      talk: talks.shown(db, user.id, id, saved),
      room: "",
      points: points.get(id) else 0,
    }

    if db.placements.get(id) is some(place) {
      room = db.rooms.get(place.room_id) else panic("a placement's room is real")
      by_slot.get_or_insert(place.slot_id, []).push(Offer { ..offer, room })
    } else if offer.points > 0 {
      unplaced_wishes.push(offer)
    }
  }

  stops = slots.all(db).map(slot => {
    stop_at(slot, db.is_away(user.id, slot.id), by_slot.get(slot.id) else [])
  })

  Route { stops, unplaced_wishes }
}

fn stop_at(slot: Slot, is_away: Bool, take offers: List<Offer>) -> Stop {
  going_to = if not is_away and choose(offers) is some(best) {
    some(offers.remove(best))
  } else {
    none
  }

  Stop { slot, is_away, going_to, others: offers }
}

// Which of a slot's talks to go to. A tie goes to the one that was entered first.
fn choose(offers: [Offer]) -> Size? {
  claim (result is none) == offers.all(offer => not offer.talk.is_mine and offer.points == 0)

  // A speaker is never sent away from their own talk, and nobody else to one that they wanted less.
  claim if result is some(chosen) {
    if offers.any(offer => offer.talk.is_mine) {
      offers[chosen].talk.is_mine
    } else {
      every offer in offers { offer.points <= offers[chosen].points }
    }
  }

  if offers.find_where(offer => offer.talk.is_mine) is some(own) { return own }
  most = try offers.map(offer => offer.points).max()
  if most == 0 { none } else { offers.find_where(offer => offer.points == most) }
}
