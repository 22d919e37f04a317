// Who may see and do what. Queries and mutations get their rows from these functions, and don't
// test the user themselves. An export that's only for organizers takes `Staff` instead.
import calls
import server/backend { User }
import ./roles { Role }
import ./state { Speaker, State, Talk }

pub fn is_organizer(user: User) -> Bool { user.role >= Role.organizer.rank() }

pub type TalkAction = revise | withdraw

table may(action: TalkAction, is_speaker: Bool, is_organizing: Bool) -> Bool {
  _         | true | _    => true
  :withdraw | _    | true => true
  _         | _    | _    => false
}

// Returns the talk if `user` may do `action` to it.
pub fn talk(db: State, user: User, id: Str, action: TalkAction) -> Talk {
  saved = db.talks.get(id) else fail calls.not_found("That talk has been withdrawn.")
  if not may(action, saved.speaker_id == user.id, is_organizer(user)) {
    fail calls.forbidden("That isn't your talk.")
  }

  saved
}

pub fn own_speaker_row(db: State, user: User) -> Speaker {
  db.speakers.get(user.id) else fail calls.invalid("Enter a talk first.")
}
