// What a timetable costs its audience.

pub data Interest { talk: Size, points: Size }

// Someone with a wish list. If they're a speaker, they have talks to give and may be away.
pub data Attendee {
  interests: List<Interest>,
  own_talks: List<Size> = [],
  away_slots: List<Size> = [],
}

// The points that were given to placed talks. Those for an unplaced talk count nowhere, since no
// clash is to blame for them.
pub fn points_at_stake(audience: [Attendee], slot_of: [Size?]) -> Int {
  audience.sum(attendee => {
    attendee.interests.sum(it => if slot_of[it.talk] is none { 0 } else { it.points })
  })
}

// In each slot, an attendee hears the talk that they gave most, or none if they're speaking or
// away. The points that they gave the others are lost.
pub fn points_lost(audience: [Attendee], slot_of: [Size?]) -> Int {
  points_at_stake(audience, slot_of) - audience.sum(attendee => points_kept(attendee, slot_of))
}

fn points_kept(attendee: Attendee, slot_of: [Size?]) -> Int {
  var best_in = Map<Size, Size>()
  for interest in attendee.interests {
    slot = slot_of[interest.talk] else continue
    is_speaking = attendee.own_talks.any(own => slot_of[own] == slot)
    if is_speaking or attendee.away_slots.has(slot) { continue }
    best_in[slot] = max(interest.points, best_in.get(slot) else 0)
  }

  best_in.values().sum()
}
