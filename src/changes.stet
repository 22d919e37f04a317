// How the timetable differs from the one that was last announced. That's found by comparing the
// two, so no way of changing the timetable can forget to report itself.
import calls { Seen }
import server/backend { Staff, Tx }
import server/store
import ../share/whereabouts { Fate, Whereabouts }
import ./account
import ./mailing
import ./state { AnnouncedTalk, State }

pub data Change { key talk_id: Text, title: Text, speaker: Text, from: Whereabouts?, to: Fate }

pub fn shown(saved: state.Change) -> Change {
  claim result.talk_id == saved.talk_id and result.from == saved.from and result.to == saved.to

  state.Change { talk_id, title, speaker, from, to, .. } = saved
  Change { talk_id, title, speaker, from, to }
}

export query waiting(_: Staff, db: State) -> List<Change> {
  claim if succeeds { result.all_distinct(sent => sent.talk_id) }
  claim if succeeds {
    every id: Text {
      (db.was_published and has_changed(db, id)) == any sent in result { sent.talk_id == id }
    }
  }

  claim if succeeds {
    every sent in result {
      sent.from == db.announced.row(sent.talk_id)?.place
        and sent.to.place() == db.whereabouts(sent.talk_id)
    }
  }

  unannounced(db).map(shown)
}

// allow(mass-assignment): What was seen is only compared.
export mutation announce(_: Staff, edit db: State, edit tx: Tx, seen: Seen<List<Change>>) {
  // It saves just the changes that were waiting, as the organizer saw them, and then none is.
  claim if succeeds {
    db.announcements.row((old db).announcements.size())?.changes == unannounced(old db)
      and seen.value == unannounced(old db).map(shown)
      and is_all_announced(db)
  }

  if db.stage is not :published { fail calls.invalid("Publish the timetable first.") }
  changes = unannounced(db)
  seen.check_unchanged(changes.map(shown))
  if changes.is_empty() { fail calls.invalid("No changes are waiting.") }
  count_as_announced(edit db.announced, changes)
  key = db.announcements.size()
  db.announcements.insert(key, state.Announcement { at: tx.now, changes })
  mailing.send_later(edit db.outbox, edit tx, :announcement(key))
}

// In the talks' order of entry.
fn unannounced(db: State) -> List<state.Change> {
  // None is made up, none is listed twice, and none is missed.
  claim every change in result { db.was_published and is_waiting(db, change) }
  claim result.all_distinct(change => change.talk_id)
  claim every id: Text {
    if db.was_published and has_changed(db, id) {
      any change in result { change.talk_id == id }
    }
  }

  if not db.was_published { return [] }
  withdrawn = db.announced.all().keys().filter(id => not db.talks.has(id))
  var ids = db.talks.all().keys() + withdrawn
  prove ids.all_distinct(id => id)
  ids.sort()
  prove ids.all_distinct(id => id)
  prove every id: Text {
    if has_changed(db, id) { ids.has(id) }
  }

  ids.filter_map(id => change_for(db, id))
}

// The talk, which may have been withdrawn, isn't where it was last announced to be.
spec fn has_changed(db: State, talk_id: Str) -> Bool {
  db.announced.row(talk_id)?.place != db.whereabouts(talk_id)
}

pub spec fn is_all_announced(db: State) -> Bool {
  every id: Text { not has_changed(db, id) }
}

// It leads from the talk's announced place to where that is now.
spec fn is_waiting(db: State, change: state.Change) -> Bool {
  has_changed(db, change.talk_id)
    and change.from == db.announced.row(change.talk_id)?.place
    and change.to.place() == db.whereabouts(change.talk_id)
    and (change.to is :withdrawn) == not db.talks.has(change.talk_id)
}

fn change_for(db: State, talk_id: Str) -> state.Change? {
  claim (result is not none) == has_changed(db, talk_id)
  claim if result is some(change) { change.talk_id == talk_id and is_waiting(db, change) }

  (announced, now) = (db.announced.get(talk_id), db.whereabouts(talk_id))
  if announced?.place == now { return none }
  (speaker_id, title, to) = if db.talks.get(talk_id) is some(talk) {
    (
      talk.speaker_id,
      talk.title,
      if now is some(place) { Fate.placed(place) } else { Fate.unplaced },
    )
  } else {
    gone = try announced
    (gone.speaker_id, gone.title, Fate.withdrawn)
  }

  speaker = account.name_of(db, speaker_id)
  state.Change { talk_id, speaker_id, title, speaker, from: announced?.place, to }
}

// The timetable counts as announced when it's first published.
pub fn start_if_published(edit db: State) {
  claim if db.was_published and not (old db).was_published { is_all_announced(db) }

  if db.was_published or db.stage is not :published { return }
  db.was_published = true
  count_as_announced(edit db.announced, unannounced(db))
}

// This is given only the table, so that privacy.stet's proof can see that it reads no other.
fn count_as_announced(edit announced: store.Table<Text, AnnouncedTalk>, changes: [state.Change]) {
  proved require changes.all_distinct(change => change.talk_id)
  claim every change in changes { announced.row(change.talk_id)?.place == change.to.place() }
  claim every id: Text {
    announced.row(id) == (old announced).row(id) or any change in changes { change.talk_id == id }
  }

  for change in changes {
    if change.to.place() is some(place) {
      talk = AnnouncedTalk { speaker_id: change.speaker_id, title: change.title, place }
      announced.put(change.talk_id, talk)
    } else {
      announced.remove(change.talk_id)
    }
  }
}

// A withdrawn talk is listed under its last title, which may not be the one that was announced.
pub fn keep_title(edit announced: store.Table<Text, AnnouncedTalk>, id: Str, title: state.Title) {
  claim every any_id: Text {
    announced.row(any_id)?.place == (old announced).row(any_id)?.place
  }

  if announced.get(id) is some(talk) { announced.put(id, AnnouncedTalk { ..talk, title }) }
}
