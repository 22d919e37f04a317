// Each attendee's private wish list.
import calls
import server/backend { User }
import server/private_rows { Private }
import ../share/limits { point_budget }
import ./access
import ./state { State, WishList }

pub data Wish { talk_id: Text, points: Int }

export query mine(user: User, db: State) -> List<Wish> {
  current(db, user).map((talk_id, points) => Wish { talk_id, points })
}

// Their points, by talk id. Those that they gave to a talk that's since been withdrawn are left
// out, so they can be given again.
pub fn current(db: State, user: User) -> Map<Text, state.Points> {
  claim every talk_id, _ in result { db.may_be_wished_by(user.id, talk_id) }
  claim every talk_id: Text {
    (result.get(talk_id) else 0) == points_for(db, user.id, talk_id)
  }

  still_counting(db, user.id, access.own_wishes(db, user))
}

// This is given the list, so that privacy.stet's proof can see that it reads no other.
fn still_counting(db: State, user_id: Str, list: WishList) -> Map<Text, state.Points> {
  list.points.filter((talk_id, _) => db.may_be_wished_by(user_id, talk_id))
}

// The talks that they've given points, including those that have since been withdrawn.
pub fn wished_ids(db: State, user: User) -> List<Text> {
  list = access.own_wishes(db, user)
  list.withdrawn + list.points.keys()
}

// The points that someone has given a talk, if it's still there and isn't their own.
pub spec fn points_for(db: State, user_id: Str, talk_id: Str) -> Int {
  talk = db.talks.row(talk_id) else return 0
  if talk.speaker_id == user_id { 0 } else { access.saved_points(db, user_id, talk_id) else 0 }
}

// Giving a talk 0 takes it off the list.
export mutation give(user: User, edit db: State, talk_id: Text, points: Int) {
  claim if succeeds { (old db).stage is :wishes | :published }

  // It saves just the amount that was asked for, and their other talks keep theirs.
  claim if succeeds {
    every id: Text {
      points_for(db, user.id, id)
        == if id == talk_id { points } else { points_for(old db, user.id, id) }
    }
  }

  // Only their own list changes, and it names only other people's talks.
  claim if succeeds {
    db.wish_lists.differs_only_at(old db.wish_lists, user.id)
      and db.wish_lists.row(user.id) is some(stored)
      and stored.read(private_rows.read_as(user.id)) is some(saved)
      and every id, _ in saved.points { db.may_be_wished_by(user.id, id) }
  }

  if not db.stage.takes_wishes() { fail calls.invalid("Wish lists aren't open.") }
  if not db.talks.has(talk_id) { fail calls.not_found("That talk has been withdrawn.") }
  if not db.may_be_wished_by(user.id, talk_id) {
    fail calls.forbidden("You can't give points to your own talk.")
  }

  withdrawn = wished_ids(db, user).filter(id => not db.talks.has(id))
  list = WishList { ..with_points(current(db, user), talk_id, points), withdrawn }
  prove every id, _ in list.points { db.may_be_wished_by(user.id, id) }
  db.wish_lists.put(user.id, Private(user.id, list))
}

fn with_points(take given: Map<Text, state.Points>, talk_id: Str, points: Int) -> WishList {
  // Any amount that's within the budget is accepted, and the other talks keep theirs.
  spec elsewhere = (old given).values().sum() - ((old given).get(talk_id) else 0)
  claim succeeds == (0 <= points and elsewhere + points <= point_budget)
  claim if succeeds { (result.points.get(talk_id) else 0) == points }
  claim if succeeds {
    every id: Text {
      id == talk_id or result.points.get(id) == (old given).get(id)
    }
  }

  if points < 0 { fail calls.invalid("Points can't be negative.") }
  _ = given.swap_remove(talk_id)
  left = point_budget - given.values().sum()
  if points > left {
    fail calls.invalid("That's over your {point_budget} points. This talk can have up to {left}.")
  }

  if points > 0 { given[talk_id] = points }
  WishList { points: given }
}
