// What a timetable costs its audience.

pub data Interest { talk: Size, points: Size }

pub Interest is Ordered

// Someone with a wish list. The planner isn't told who, and takes them to be free in every slot. If
// it kept a speaker's wishes away from their own talk, the timetable would show what those were.
pub data Attendee { interests: List<Interest> }

pub Attendee is Ordered

// The points that were given to placed talks. Those for an unplaced talk count nowhere, since no
// clash is to blame for them.
pub fn points_at_stake(audience: [Attendee], slot_of: [Size?]) -> Int {
  audience.sum(attendee => {
    attendee.interests.sum(it => if slot_of[it.talk] is none { 0 } else { it.points })
  })
}

// In each slot, an attendee hears the talk that they gave most. The points that they gave the
// others are lost.
pub fn points_lost(audience: [Attendee], slot_of: [Size?]) -> Int {
  points_at_stake(audience, slot_of) - audience.sum(attendee => points_kept(attendee, slot_of))
}

fn points_kept(attendee: Attendee, slot_of: [Size?]) -> Int {
  var best_in = Map<Size, Size>()
  for interest in attendee.interests {
    slot = slot_of[interest.talk] else continue
    best_in[slot] = max(interest.points, best_in.get(slot) else 0)
  }

  best_in.values().sum()
}
