// The talks, which speakers enter and everyone may read.
import calls { Edit, Seen }
import server/backend { Tx, User }
import ../share/limits { max_talks_each }
import ../share/subject { Subject }
import ./access
import ./account
import ./alerts
import ./changes
import ./placing
import ./state { Abstract, Byline, State, Title }

// What a speaker writes.
pub data TalkDetails {
  title: Title,
  subject: Subject,
  affiliation: Byline = "",
  coauthors: Byline = "",
  abstract: Abstract = "",
}

pub data Talk { key id: Text, speaker: Text, details: TalkDetails, is_mine: Bool }

// Everyone reads the whole list, and a build has to be quick.
const max_talks = 400

pub fn shown(db: State, reader_id: Str, id: Str, saved: state.Talk) -> Talk {
  Talk {
    id,
    speaker: account.name_of(db, saved.speaker_id),
    details: details_of(saved),
    is_mine: saved.speaker_id == reader_id,
  }
}

fn details_of(saved: state.Talk) -> TalkDetails {
  state.Talk { title, subject, affiliation, coauthors, abstract, .. } = saved
  TalkDetails { title, subject, affiliation, coauthors, abstract }
}

fn to_save(speaker_id: Str, details: TalkDetails) -> state.Talk {
  TalkDetails { title, subject, affiliation, coauthors, abstract } = details
  state.Talk { speaker_id, title, subject, affiliation, coauthors, abstract }
}

// In the order that they were entered.
export query list(user: User, db: State) -> List<Talk> {
  db.talks.all().map(row => shown(db, user.id, row.key(), row.value()))
}

export mutation enter(user: User, edit db: State, edit tx: Tx, details: TalkDetails) {
  if db.stage is not :talks { fail calls.invalid("The call for talks isn't open.") }
  if db.talks.count_by(it => it.speaker, user.id) >= max_talks_each {
    fail calls.invalid("You can give up to {max_talks_each} talks.")
  }

  if db.talks.size() >= max_talks { fail calls.invalid("The meeting can't take any more talks.") }
  db.talks.insert(tx.new_id(), to_save(user.id, details))
  if not db.speakers.has(user.id) { db.speakers.insert(user.id, state.Speaker {}) }
}

export mutation revise(
  user: User,
  edit db: State,
  id: Text,
  change: Edit<TalkDetails>,
) -> TalkDetails {
  details = change.over(details_of(access.talk(db, user, id, :revise)))
  db.talks.put(id, to_save(user.id, details))
  details
}

export mutation withdraw(user: User, edit db: State, edit tx: Tx, seen: Seen<Talk>) {
  id = seen.value.id
  talk = access.talk(db, user, id, :withdraw)
  seen.check_unchanged(shown(db, user.id, id, talk))
  if talk.speaker_id == user.id { alerts.raise(edit db, edit tx, id, :withdrawn) }
  changes.keep_title(edit db.announced, id, talk.title)
  placing.unplace(edit db, id)
  db.talks.remove(id)
}
