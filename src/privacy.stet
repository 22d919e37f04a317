// Proves that what someone is sent doesn't depend on other people's secrets. Each proof makes the
// same call on two states that differ only in those, and compares the replies and any refusals.
//
// Nothing calls this code. Add a case for each new export that takes the saved data.
part private_changes

import calls { CallError }
import calls { Edit, Seen }
import server/backend { Staff, Tx, User }
import ../share/span { Span }
import ./account
import ./account { UserName }
import ./announcements
import ./arranging
import ./arranging { Move, Sighting }
import ./availability
import ./changes
import ./changes { Change }
import ./drafts
import ./itinerary
import ./meeting
import ./meeting { Details }
import ./organizing
import ./organizing { Progress }
import ./people
import ./repairs
import ./repairs { Repair }
import ./roles { Role }
import ./rooms
import ./rooms { Room, RoomName }
import ./shifts
import ./shifts { Request, Shift }
import ./slots
import ./slots { Session, Slot }
import ./state { State, WishList }
import ./talks
import ./talks { Talk, TalkDetails }
import ./timetable
import ./wishes

type Outcome<T, E> = replied(T) | refused(E)

fn outcome<T, E>(f: fn() -> T fails E) -> Outcome<T, E> {
  :replied(f() catch failure { return :refused(failure) })
}

fn is_same<T, E>(one: State, other: State, ask: fn(State) -> T fails E) -> ProofOnly<Bool> {
  (first, second) = (outcome(() => ask(one)), outcome(() => ask(other)))
  proof_only(identical(first, second))
}

// Returns `db`, but with the wish lists that are in `secrets`.
fn with_secrets_of(db: State, secrets: State) -> State {
  var other = copy db
  other.wish_lists = copy secrets.wish_lists
  other
}

pub type MemberQuery =
  | my_name
  | my_times
  | my_route
  | my_wishes
  | overview
  | all_talks
  | published
  | announced

// Everyone else's wish list could be anything, or missing.
pub fn points_change_no_member_query(
  db: State,
  secrets: State,
  user: User,
  query: MemberQuery,
) -> ProofOnly<Bool> fails nothing {
  proved require identical(secrets.wish_lists.row(user.id), db.wish_lists.row(user.id))
  claim result

  other = with_secrets_of(db, secrets)
  match query {
    :my_name => is_same(db, other, it => account.my_name(user, it))
    :my_times => is_same(db, other, it => availability.mine(user, it))
    :my_route => is_same(db, other, it => itinerary.mine(user, it))
    :my_wishes => is_same(db, other, it => wishes.mine(user, it))
    :overview => is_same(db, other, it => meeting.overview(user, it))
    :all_talks => is_same(db, other, it => talks.list(user, it))
    :published => is_same(db, other, it => timetable.published(user, it))
    :announced => is_same(db, other, it => announcements.list(user, it))
  }
}

// Nor does a member learn when anyone else is away, or anything of a draft or of which changes are
// waiting.
pub fn times_and_drafts_change_no_member_query(
  db: State,
  secrets: State,
  user: User,
  query: MemberQuery,
) -> ProofOnly<Bool> fails nothing {
  proved require identical(secrets.speakers.row(user.id), db.speakers.row(user.id))
  claim result

  var other = copy db

  // allow(lost-edit): Nothing here is saved.
  other.speakers = copy secrets.speakers
  other.announced = copy secrets.announced
  other.outbox = copy secrets.outbox
  if db.stage is not :published {
    other.placements = copy secrets.placements
    other.announcements = copy secrets.announcements
  }

  proof filter_same(
    db.slots.all().keys(),
    id => db.is_away(user.id, id),
    id => other.is_away(user.id, id),
  )
  match query {
    :my_name => is_same(db, other, it => account.my_name(user, it))
    :my_times => is_same(db, other, it => availability.mine(user, it))
    :my_route => is_same(db, other, it => itinerary.mine(user, it))
    :my_wishes => is_same(db, other, it => wishes.mine(user, it))
    :overview => is_same(db, other, it => meeting.overview(user, it))
    :all_talks => is_same(db, other, it => talks.list(user, it))
    :published => is_same(db, other, it => timetable.published(user, it))
    :announced => is_same(db, other, it => announcements.list(user, it))
  }
}

pub type StaffQuery =
  | choices(talk_id: Text)
  | draft
  | progress
  | turnout
  | submissions
  | all_rooms
  | all_slots
  | waiting
  | repair(ticked: List<Text>, first_slot_id: Text)
  | shift(request: Request)

// An organizer learns just how many people have begun a list.
pub fn points_change_no_staff_query(
  db: State,
  secrets: State,
  staff: Staff,
  query: StaffQuery,
) -> ProofOnly<Bool> fails nothing {
  proved require if query is :turnout { secrets.wish_lists.size() == db.wish_lists.size() }
  claim result

  other = with_secrets_of(db, secrets)
  match query {
    :choices(talk_id) => is_same(db, other, it => arranging.choices(staff, it, talk_id))
    :draft => is_same(db, other, it => drafts.current(staff, it))
    :progress => is_same(db, other, it => organizing.progress(staff, it))
    :turnout => is_same(db, other, it => organizing.turnout(staff, it))
    :submissions => is_same(db, other, it => organizing.submissions(staff, it))
    :all_rooms => is_same(db, other, it => rooms.list(staff, it))
    :all_slots => is_same(db, other, it => slots.list(staff, it))
    :waiting => is_same(db, other, it => changes.waiting(staff, it))
    :repair(ticked, first) => is_same(db, other, it => repairs.preview(staff, it, ticked, first))
    :shift(request) => is_same(db, other, it => shifts.preview(staff, it, request))
  }
}
