// Who comes first if the talks don't all fit, in a build or a repair: everyone's first talk comes
// before anyone's second, and otherwise it's first come, first served.
import server/store
import ./state { Talk, TalkIndexes }

// How many of its speaker's talks come before one that isn't settled: all that are, and the others
// that were entered earlier.
pub fn turn_of(
  talk_id: Str,
  speaker_id: Str,
  talks: store.Table<Text, Talk, store.InMemory, TalkIndexes>,
  settled_ids: [Text],
) -> Int {
  own_ids = talks.all_with_key(it => it.speaker, speaker_id).keys()
  own_ids.count(id => settled_ids.has(id) or id < talk_id)
}
