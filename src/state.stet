// What the server saves. Rows are held in memory, and each change is synced to a log on disk before
// the reply is sent. rules.stet says how they may change, and access.stet who may see them.
part invariants
part permissions
part rules

import json { Json }
import server/members
import server/private_rows { Private }
import server/saved_state
import server/store
import ../share/limits { point_budget }
import ../share/span { Span }
import ../share/stage { Stage }
import ../share/subject { Subject }
import ../share/whereabouts { Fate, Whereabouts }
import ./roles { Role }
import ./upgrades

// A form shows the message that follows each `where`.
pub type UserName = Text
  where not it.is_blank() and it.char_count() <= 100, "Enter a name of up to 100 characters."

pub type RoomName = Text
  where not it.is_blank() and it.char_count() <= 40, "Enter a name of up to 40 characters."

pub type MeetingName = Text
  where not it.is_blank() and it.char_count() <= 100, "Enter a name of up to 100 characters."

pub type Venue = Text where it.char_count() <= 200, "Keep the venue to 200 characters."
pub type Notice = Text where it.char_count() <= 1_000, "Keep the notice to 1,000 characters."

pub data Meeting {
  name: MeetingName = "Mathematics meeting",
  venue: Venue = "",
  notice: Notice = "",
}

pub type Title = Text
  where not it.is_blank() and it.char_count() <= 160, "Enter a title of up to 160 characters."

pub type Byline = Text where it.char_count() <= 160, "Keep this to 160 characters."
pub type Abstract = Text where it.char_count() <= 2_000, "Keep the abstract to 2,000 characters."

pub data Talk {
  speaker_id: Text,
  title: Title,
  subject: Subject,
  affiliation: Byline = "",
  coauthors: Byline = "",
  abstract: Abstract = "",
}

pub data TalkIndexes { speaker: store.Index<Text> }

pub TalkIndexes is store.Indexes<Text, Talk> {
  fn add_keys(edit self, _id: Text, talk: Talk) { @speaker.add(talk.speaker_id) }
}

// Someone who has entered a talk. They stay a speaker even if it's withdrawn.
//
// They can be away in two ways. By answer: `slot_ids` are the slots that they ruled out themselves,
// which may since have been shifted or removed. By the clock: `away` has the times that those had
// then, which stay where they are. A name that says neither, such as `is_away`, goes by both.
pub data Speaker { away: List<Span> = [], slot_ids: List<Text> = [] }

pub fn Speaker.is_away_by_clock(self, span: Span) -> Bool { @away.any(it => it.overlaps(span)) }

pub fn Speaker.is_away(self, slot_id: Str, span: Span) -> Bool {
  @slot_ids.has(slot_id) or @is_away_by_clock(span)
}

pub type Points = Int where 1 <= it <= point_budget

// By talk id. `points` may still name talks that have been withdrawn, which count for nothing.
// Their ids go to `withdrawn` when the list is next saved, so that announcements go on marking
// them.
pub data WishList { points: Map<Text, Points> = Map(), withdrawn: List<Text> = [] }
  where points.values().sum() <= point_budget

// Where a talk is given. One that's pinned stays there when the timetable is rebuilt.
pub data Placement { speaker_id: Text, slot_id: Text, room_id: Text, is_pinned: Bool = false }

// A talk's place as it was last announced. Its speaker and title are for if it's withdrawn.
pub data AnnouncedTalk { speaker_id: Text, title: Title, place: Whereabouts }

// It has its own copy of every name, so that later edits and removals don't alter it.
pub data Change {
  talk_id: Text,
  speaker_id: Text,
  title: Title,
  speaker: Text,
  from: Whereabouts?,
  to: Fate,
}

pub data Announcement { at: Moment, changes: List<Change> }

// Announcements are saved under keys from 0, and people see them numbered from 1.
pub fn announcement_number(key: Int) -> Int { key + 1 }

// An alert has its own text, since its talk or place may be gone by the time that it's sent.
pub type Topic = alert(Text) | announcement(Int)

pub Topic is Json

pub data Mailing { at: Moment, topic: Topic }
pub data MailingIndexes { due: store.Due }

pub MailingIndexes is store.Indexes<Text, Mailing> {
  fn add_keys(edit self, _id: Text, mailing: Mailing) { @due.add(mailing.at) }
}

pub type Outbox = store.Table<Text, Mailing, store.InMemory, MailingIndexes>

pub type State {
  pub meeting: Meeting = Meeting {},
  pub stage: Stage = :preparing,

  // By user id. Show these to others, and not email addresses.
  pub names: store.Table<Text, UserName> = store.Table(),

  // By id. Ids sort in the order that they were made.
  pub rooms: store.Table<Text, RoomName> = store.Table(),
  pub slots: store.Table<Text, Span> = store.Table(),
  pub talks: store.Table<Text, Talk, store.InMemory, TalkIndexes> = store.Table(),

  pub speakers: store.Table<Text, Speaker> = store.Table(),              // by user id
  pub wish_lists: store.Table<Text, Private<WishList>> = store.Table(),  // by user id

  // This is false until upgrades.stet has brought the speakers up to date.
  pub are_speakers_upgraded: Bool = false,

  // By talk id, so a talk can't be placed twice. One that has no row here is unplaced.
  pub placements: store.Table<Text, Placement> = store.Table(),

  // Whether the timetable has ever been published. Until then nothing counts as announced.
  pub was_published: Bool = false,

  // By talk id. One that has no row here has no announced place.
  pub announced: store.Table<Text, AnnouncedTalk> = store.Table(),

  pub announcements: store.Table<Int, Announcement> = store.Table(),  // oldest first

  // Mail that hasn't yet been addressed to its readers.
  pub outbox: Outbox = store.Table(),
}

// An older version saved a `report` of each build, which is dropped as its data is opened.
pub State is store.Tables { removed = ["report"] }

pub const database = saved_state.Database<State>.new()

// Users sign in with an email address that they've shown is theirs. Their session is in a cookie.
pub const store_options: saved_state.Options = saved_state.Options {
  members: members.Options {
    token_transport: :cookie,
    names: :confirmed_emails,
    top_role: Role.admin.rank(),  // so that an admin who leaves can be removed by another
  },
}

// Whether a speaker has ruled out a slot, either by their answer for it or by the clock.
pub fn State.is_away(self, speaker_id: Str, slot_id: Str) -> Bool {
  // The rules and the code both call this, so only this claim would notice a mistake in it.
  claim result
    == (@speakers.row(speaker_id) is some(who)
      and @slots.row(slot_id) is some(slot)
      and (who.slot_ids.has(slot_id) or any gone in who.away { gone.overlaps(slot) }))

  speaker = @speakers.get(speaker_id) else return false
  span = @slots.get(slot_id) else return false
  speaker.is_away(slot_id, span)
}

pub fn State.may_be_wished_by(self, attendee_id: Str, talk_id: Str) -> Bool {
  claim if @talks.row(talk_id)?.speaker_id == attendee_id { not result }

  @talks.get(talk_id) is some(talk) and talk.speaker_id != attendee_id
}

// This is none for a talk that's unplaced or withdrawn.
pub fn State.whereabouts(self, talk_id: Str) -> Whereabouts? {
  // The rules and the code both call this, so only this claim would notice a mistake in it.
  claim if @talks.has(talk_id)
      and @placements.row(talk_id) is some(at)
      and @slots.row(at.slot_id) is some(span)
      and @rooms.row(at.room_id) is some(room) {
    result == Whereabouts { span, room }
  } else {
    result is none
  }

  if not @talks.has(talk_id) { return none }
  placed = try @placements.get(talk_id)
  Whereabouts { span: try @slots.get(placed.slot_id), room: try @rooms.get(placed.room_id) }
}

// Code that works on this copy can't go by points, and the privacy proofs can see as much.
pub fn State.without_wishes(self) -> State {
  var bare = copy self
  bare.wish_lists = store.Table()
  bare
}

// Whether any talk's id and placement match.
pub fn State.has_placed(self, is_match: fn(Text, Placement) -> Bool) -> Bool {
  claim result == any id: Text { @placements.row(id) is some(placed) and is_match(id, placed) }

  @placements.all().to_map().any((id, placed) => is_match(id, placed))
}
