// The rules that every change has to follow, whichever mutation makes it. A change that breaks one
// saves nothing. Each `proved require` has `stet prove` show that no mutation ever tries to.
part of state

pub State is saved_state.Stored {
  keeps_members = true
  keeps_jobs = true
  staff_role = Role.organizer.rank()  // The lowest rank for an export that takes `Staff`.

  // Who may change what, and when.
  fn rules(before: State, after: State, edit tx: saved_state.Tx) {
    // A new table won't compile until it's listed here.
    State { meeting, stage, names, rooms, slots, talks, speakers, wish_lists } = after
    is_organizer = tx.role >= Role.organizer.rank()

    only_own_name = names.all_changes(before.names, (member_id, _, _) => member_id == tx.user_id)
    tx.guard_rule("only an organizer can set someone else's name", only_own_name or is_organizer)

    same_setup = meeting == before.meeting
      and stage == before.stage
      and rooms.all_changes(before.rooms, (_, _, _) => false)
      and slots.all_changes(before.slots, (_, _, _) => false)
    kept_setup =
      tx.keeps_rule("only an organizer can set up the meeting", same_setup or is_organizer)
    proved require kept_setup

    only_own_talks = talks.all_changes(before.talks, (_, old_talk, new_talk) => {
      was_theirs = old_talk is none or old_talk?.speaker_id == tx.user_id
      if new_talk is some(talk) {
        was_theirs and talk.speaker_id == tx.user_id
      } else {
        was_theirs or is_organizer
      }
    })

    kept_talks = tx.keeps_rule(
      "only its speaker can write a talk, and only they or an organizer can withdraw it",
      only_own_talks,
    )
    proved require kept_talks

    only_own_times = speakers.all_changes(before.speakers, (id, _, speaker) => {
      id == tx.user_id and speaker is not none
    })

    kept_times =
      tx.keeps_rule("a speaker stays one, and only they can rule out their time", only_own_times)
    proved require kept_times

    only_own_list = wish_lists.all_changes(before.wish_lists, (id, _, stored) => {
      id == tx.user_id and stored?.owner == id
    })

    kept_lists = tx.keeps_rule("only its owner can change a wish list", only_own_list)
    proved require kept_lists

    only_for_others = wish_lists.all_changes(before.wish_lists, (id, _, stored) => {
      list = stored?.read(private_rows.read_as(id)) else return true
      list.points.all((talk_id, _) => after.may_be_wished_by(id, talk_id))
    })

    kept_for_others = tx.keeps_rule("points only go to other people's talks", only_for_others)
    proved require kept_for_others
  }

  // What's true of the rows at all times.
  fn invariants(before: State, after: State, edit checks: saved_state.Checks) {
    State { slots, .. } = after

    are_apart = slots.all_changes(before.slots, (id, _, _) => after.is_slot_apart(id))

    kept_apart = checks.keeps_rule("no two slots overlap", are_apart)
    proved require kept_apart
  }
}

// Whether no other slot overlaps this one.
fn State.is_slot_apart(self, id: Str) -> Bool {
  claim result == @has_own_time(id)

  span = @slots.get(id) else return true
  not @slots.all().to_map().any((other_id, other) => other_id != id and other.overlaps(span))
}

pub spec fn State.has_own_time(self, id: Str) -> Bool {
  span = @slots.row(id) else return true
  every other_id: Text {
    if other_id != id and @slots.row(other_id) is some(other) { not other.overlaps(span) }
  }
}
