// Who comes first if the talks don't all fit, in a build or a repair.
import server/store
import ./placing
import ./placing { Place }
import ./state { State, Talk, TalkIndexes }

// The talks that are sure of a place: the pinned ones in a build, and all that are placed in a
// repair.
pub type Settled = pinned | placed

// A talk that's to be placed. `turn` is how many of its speaker's talks come before it.
pub data Candidate {
  id: Text,
  speaker_id: Text,
  subject: Int,
  is_settled: Bool,
  turn: Int,
  pin: Place?,
}

// Settled talks come first, and count as their speaker's earliest. Then everyone's first talk comes
// before anyone's second, and otherwise it's first come, first served.
pub fn in_order(db: State, settled: Settled) -> List<Candidate> {
  // Each talk is listed once, with its own speaker, subject and pin.
  claim result.all_distinct(it => it.id)
  claim every id: Text {
    if db.talks.has(id) {
      any it in result { it.id == id }
    }
  }

  claim every it in result {
    db.talks.row(it.id) is some(talk)
      and it.speaker_id == talk.speaker_id
      and it.subject == Int(talk.subject)
      and it.pin == pin_of(db, it.id)
  }

  var candidates = List<Candidate>()
  saved = db.talks.all().to_list()
  placed = db.placements.all().to_list()
  settled_ids = placed.filter(((_, at)) => settled is :placed or at.is_pinned).map(((id, _)) => id)
  for done, (id, talk) in saved {
    // Ids are distinct in the table, and this carries that over, which makes the proof quicker.
    invariant candidates.size == done and every i in 0..done { candidates[i].id == saved[i].0 }

    is_pinned = db.placements.get(id)?.is_pinned == true
    turn = turn_of(id, talk.speaker_id, db.talks, settled_ids)
    candidates.push(Candidate {
      id,
      speaker_id: talk.speaker_id,
      subject: Int(talk.subject),
      is_settled: settled_ids.has(id),
      turn,
      pin: if is_pinned { placing.place_of(db, id) } else { none },
    })
  }

  // The sort then keeps them distinct.
  prove candidates.all_distinct(it => it.id)
  candidates.sorted_by(candidate => (not candidate.is_settled, candidate.turn))
}

pub spec fn pin_of(db: State, talk_id: Str) -> Place? {
  placed = try db.placements.row(talk_id)
  if placed.is_pinned { Place { slot_id: placed.slot_id, room_id: placed.room_id } } else { none }
}

// How many of its speaker's talks come before one that isn't settled: all that are, and the others
// that were entered earlier.
fn turn_of(
  talk_id: Str,
  speaker_id: Str,
  talks: store.Table<Text, Talk, store.InMemory, TalkIndexes>,
  settled_ids: [Text],
) -> Int {
  own_ids = talks.all_with_key(it => it.speaker, speaker_id).keys()
  own_ids.count(id => settled_ids.has(id) or id < talk_id)
}
