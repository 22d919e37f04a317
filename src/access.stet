// Who may see and do what. Queries and mutations get their rows from these functions, and don't
// test the user themselves. An export that's only for organizers takes `Staff` instead.
import calls
import server/backend { User }
import server/members { Member }
import server/private_rows
import ./roles { Role }
import ./state { Speaker, State, Talk, Topic, WishList }

pub fn is_organizer(user: User) -> Bool { user.role >= Role.organizer.rank() }

// Announcements go to every member, and alerts to every organizer.
pub fn is_mailed(member: Member, topic: Topic) -> Bool {
  is_active = not member.disabled and not member.invited
  is_active and (topic is :announcement(_) or member.role >= Role.organizer.rank())
}

pub type TalkAction = revise | withdraw

table may(action: TalkAction, is_speaker: Bool, is_organizing: Bool) -> Bool {
  _         | true | _    => true
  :withdraw | _    | true => true
  _         | _    | _    => false
}

// Returns the talk if `user` may do `action` to it.
pub fn talk(db: State, user: User, id: Str, action: TalkAction) -> Talk {
  saved = db.talks.get(id) else fail calls.not_found("That talk has been withdrawn.")
  if not may(action, saved.speaker_id == user.id, is_organizer(user)) {
    fail calls.forbidden("That isn't your talk.")
  }

  saved
}

pub fn own_speaker_row(db: State, user: User) -> Speaker {
  db.speakers.get(user.id) else fail calls.invalid("Enter a talk first.")
}

// This is the only way for a query to look inside a wish list.
pub fn own_wishes(db: State, user: User) -> WishList {
  claim before private_rows.read_as(owner) { owner == user.id }
  claim every talk_id: Text {
    result.points.get(talk_id) == saved_points(db, user.id, talk_id)
  }

  stored = db.wish_lists.get(user.id) else return WishList {}
  stored.read(private_rows.read_as(user.id)) else WishList {}
}

// What's on someone's saved list for a talk.
pub spec fn saved_points(db: State, user_id: Str, talk_id: Str) -> state.Points? {
  stored = try db.wish_lists.row(user_id)
  (try stored.read(private_rows.read_as(user_id))).points.get(talk_id)
}

// Organizers can see it sooner, as a draft.
pub fn may_see_timetable(db: State) -> Bool { db.stage is :published }
