// Brings a meeting that an older version saved up to date. Each upgrade is here along with the
// exception that rules.stet has to make for it.
import server/rules
import server/store
import ../share/span { Span }
import ./changes
import ./state { Speaker, State, database }

// `main` calls this at every start, and only the first does anything.
pub fn run() {
  database.change(rules.no_caller(), (db, _) => start_counting_changes(edit db))
  database.change(rules.no_caller(), (db, _) => upgrade_speakers(edit db))
}

// The versions before announcements didn't record what they had published. The timetable counts as
// announced as it stands, just as if it had been published now.
fn start_counting_changes(edit db: State) { changes.start_if_published(edit db) }

// Until that's done, a meeting may be published and yet not count as announced.
pub fn has_yet_to_count_changes(before: State, after: State) -> Bool {
  before.stage is :published and not before.was_published and not after.was_published
}

// The versions before speakers' answers saved only their times. Each slot that those rule out
// counts as an answer, and the times stay as they were.
fn upgrade_speakers(edit db: State) {
  claim every id: Text {
    was = (old db).speakers.row(id)
    db.speakers.row(id)
      == if (old db).are_speakers_upgraded { was } else { was.map(it => upgraded(it, db.slots)) }
  }

  claim every id: Text {
    every slot_id: Text { db.is_away(id, slot_id) == (old db).is_away(id, slot_id) }
  }

  if db.are_speakers_upgraded { return }
  db.are_speakers_upgraded = true
  for (id, speaker) in db.speakers.all().to_list() {
    db.speakers.put(id, upgraded(speaker, db.slots))
  }
}

fn upgraded(speaker: Speaker, slots: store.Table<Text, Span>) -> Speaker {
  // The rules and the code both call this, so only these claims would notice a mistake in it.
  claim result.away == speaker.away
  claim every id: Text {
    result.slot_ids.has(id) == (slots.row(id) is some(span) and speaker.is_away(id, span))
  }

  slot_ids =
    slots.all().keys().filter(id => slots.get(id) is some(span) and speaker.is_away(id, span))
  Speaker { ..speaker, slot_ids }
}

// That's the one change to a speaker's row that isn't their own.
pub fn is_speaker_upgrade(before: State, after: State, was: Speaker?, now: Speaker?) -> Bool {
  after.are_speakers_upgraded
    and not before.are_speakers_upgraded
    and now == was.map(it => upgraded(it, before.slots))
}

// A second upgrade would take a slot that only overlaps a ruled-out time for an answer.
pub fn speakers_stay_upgraded(before: State, after: State) -> Bool {
  after.are_speakers_upgraded or not before.are_speakers_upgraded
}
