// The announcements, as a member reads them.
import server/backend { User }
import server/store
import ./access
import ./changes
import ./changes { Change }
import ./state { State }
import ./wishes

// `own` and `wished` are the ids of the reader's own talks, and of those that they've given points.
pub data Announcement {
  key number: Int,
  at: Moment,
  changes: List<Change>,
  own: List<Text>,
  wished: List<Text>,
}

// Newest first. This is none unless the timetable is published.
export query list(user: User, db: State) -> List<Announcement>? {
  if not access.may_see_timetable(db) { return none }
  marked_for(db.announcements, user.id, wishes.wished_ids(db, user))
}

// This is given only the table, so that privacy.stet's proof can see that it reads no other.
fn marked_for(
  saved: store.Table<Int, state.Announcement>,
  reader_id: Str,
  wished: [Text],
) -> List<Announcement> {
  saved.all().to_list().reversed().map(((key, it)) => Announcement {
    number: state.announcement_number(key),
    at: it.at,
    changes: it.changes.map(changes.shown),
    own: it.changes.filter(change => change.speaker_id == reader_id).map(change => change.talk_id),
    wished: it.changes.map(change => change.talk_id).filter(id => wished.has(id)),
  })
}
