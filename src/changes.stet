// How the timetable differs from the one that was last announced. That's found by comparing the
// two, so no way of changing the timetable can forget to report itself.
import calls { Seen }
import server/backend { Staff, Tx }
import server/store
import ../share/whereabouts { Fate, Whereabouts }
import ./account
import ./mailing
import ./state { AnnouncedTalk, State }

pub data Change { key talk_id: Text, title: Text, speaker: Text, from: Whereabouts?, to: Fate }

pub fn shown(saved: state.Change) -> Change {
  state.Change { talk_id, title, speaker, from, to, .. } = saved
  Change { talk_id, title, speaker, from, to }
}

export query waiting(_: Staff, db: State) -> List<Change> { unannounced(db).map(shown) }

// allow(mass-assignment): What was seen is only compared.
export mutation announce(_: Staff, edit db: State, edit tx: Tx, seen: Seen<List<Change>>) {
  if db.stage is not :published { fail calls.invalid("Publish the timetable first.") }
  changes = unannounced(db)
  seen.check_unchanged(changes.map(shown))
  if changes.is_empty() { fail calls.invalid("No changes are waiting.") }
  count_as_announced(edit db.announced, changes)
  number = db.announcements.size()
  db.announcements.insert(number, state.Announcement { at: tx.now, changes })
  mailing.send_later(edit db, edit tx, :announcement(number))
}

// In the talks' order of entry.
pub fn unannounced(db: State) -> List<state.Change> {
  if not db.was_published { return [] }
  withdrawn = db.announced.all().keys().filter(id => not db.talks.has(id))
  (db.talks.all().keys() + withdrawn).sorted().filter_map(id => change_for(db, id))
}

fn change_for(db: State, talk_id: Str) -> state.Change? {
  (announced, now) = (db.announced.get(talk_id), db.whereabouts(talk_id))
  if announced?.place == now { return none }
  (speaker_id, title, to) = if db.talks.get(talk_id) is some(talk) {
    (
      talk.speaker_id,
      talk.title,
      if now is some(place) { Fate.placed(place) } else { Fate.unplaced },
    )
  } else {
    gone = try announced
    (gone.speaker_id, gone.title, Fate.withdrawn)
  }

  speaker = account.name_of(db, speaker_id)
  state.Change { talk_id, speaker_id, title, speaker, from: announced?.place, to }
}

// The timetable counts as announced when it's first published.
pub fn start_if_published(edit db: State) {
  if db.was_published or db.stage is not :published { return }
  db.was_published = true
  count_as_announced(edit db.announced, unannounced(db))
}

// This is given only the table, so that privacy.stet's proof can see that it reads no other.
fn count_as_announced(edit announced: store.Table<Text, AnnouncedTalk>, changes: [state.Change]) {
  for change in changes {
    if change.to.place() is some(place) {
      talk = AnnouncedTalk { speaker_id: change.speaker_id, title: change.title, place }
      announced.put(change.talk_id, talk)
    } else {
      announced.remove(change.talk_id)
    }
  }
}

// A withdrawn talk is listed under its last title, which may not be the one that was announced.
pub fn keep_title(edit db: State, talk_id: Str, title: state.Title) {
  announced = db.announced.get(talk_id) else return
  db.announced.put(talk_id, AnnouncedTalk { ..announced, title })
}
