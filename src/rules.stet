// The rules that every change has to follow, whichever mutation makes it. A change that breaks one
// saves nothing. Each `proved require` has `stet prove` show that no mutation ever tries to.
part of state

pub State is saved_state.Stored {
  keeps_members = true
  keeps_jobs = true
  staff_role = Role.organizer.rank()  // The lowest rank for an export that takes `Staff`.

  // Who may change what, and when.
  fn rules(before: State, after: State, edit tx: saved_state.Tx) {
    // A new table won't compile until it's listed here.
    State {
      meeting,
      stage,
      names,
      rooms,
      slots,
      talks,
      speakers,
      wish_lists,
      are_speakers_upgraded: _,
      placements,
      was_published,
      announced,
      announcements,
      outbox: _,
    } = after

    is_organizer = tx.role >= Role.organizer.rank()

    only_own_name = names.all_changes(before.names, (member_id, _, _) => member_id == tx.user_id)
    tx.guard_rule("only an organizer can set someone else's name", only_own_name or is_organizer)

    same_setup = meeting == before.meeting
      and stage == before.stage
      and rooms.all_changes(before.rooms, (_, _, _) => false)
      and slots.all_changes(before.slots, (_, _, _) => false)
    kept_setup =
      tx.keeps_rule("only an organizer can set up the meeting", same_setup or is_organizer)
    proved require kept_setup

    only_own_talks = talks.all_changes(before.talks, (_, old_talk, new_talk) => {
      was_theirs = old_talk is none or old_talk?.speaker_id == tx.user_id
      if new_talk is some(talk) {
        was_theirs and talk.speaker_id == tx.user_id
      } else {
        was_theirs or is_organizer
      }
    })

    kept_talks = tx.keeps_rule(
      "only its speaker can write a talk, and only they or an organizer can withdraw it",
      only_own_talks,
    )
    proved require kept_talks

    upgrades_once = upgrades.speakers_stay_upgraded(before, after)
    kept_upgrade = tx.keeps_rule("speakers are upgraded only once", upgrades_once)
    proved require kept_upgrade

    only_own_times = speakers.all_changes(before.speakers, (id, was, speaker) => {
      speaker is not none
        and (id == tx.user_id or upgrades.is_speaker_upgrade(before, after, was, speaker))
    })

    kept_times =
      tx.keeps_rule("a speaker stays one, and only they can rule out their time", only_own_times)
    proved require kept_times

    only_own_list = wish_lists.all_changes(before.wish_lists, (id, _, stored) => {
      id == tx.user_id and stored?.owner == id
    })

    kept_lists = tx.keeps_rule("only its owner can change a wish list", only_own_list)
    proved require kept_lists

    only_for_others = wish_lists.all_changes(before.wish_lists, (id, _, stored) => {
      list = stored?.read(private_rows.read_as(id)) else return true
      list.points.all((talk_id, _) => after.may_be_wished_by(id, talk_id))
    })

    kept_for_others = tx.keeps_rule("points only go to other people's talks", only_for_others)
    proved require kept_for_others

    // A speaker unplaces their own talk by withdrawing it, or by ruling out its slot.
    only_unplaces_own = placements.all_changes(before.placements, (id, old_place, new_place) => {
      new_place is none and (old_place?.speaker_id == tx.user_id or not talks.has(id))
    })

    kept_arranging =
      tx.keeps_rule("only an organizer can arrange talks", only_unplaces_own or is_organizer)
    proved require kept_arranging

    starts_once = was_published == (before.was_published or stage is :published)
      or upgrades.has_yet_to_count_changes(before, after)
    kept_start = tx.keeps_rule("changes count from the first publishing", starts_once)
    proved require kept_start

    only_added = announcements.all_changes(before.announcements, (number, was, _) => {
      was is none and number == before.announcements.size() and is_organizer and stage is :published
    })

    kept_announcements = tx.keeps_rule(
      "only an organizer announces, while it's published, and announcements never change",
      only_added,
    )
    proved require kept_announcements

    told = newly_told(before, after)
    all_true = told.all(change => {
      (from, to) = (before.announced.get(change.talk_id)?.place, change.to.place())
      change.from == from
        and from != to
        and to == after.whereabouts(change.talk_id)
        and to == announced.get(change.talk_id)?.place
    })

    kept_true = tx.keeps_rule("an announced change was waiting, and then isn't", all_true)
    proved require kept_true

    is_start = was_published and not before.was_published
    all_told = announced.all_changes(before.announced, (id, was, now) => {
      was?.place == now?.place
        or told.any(change => change.talk_id == id)
        or (is_start and now?.place == after.whereabouts(id))
    })

    kept_told = tx.keeps_rule("a change doesn't stop waiting until it's announced", all_told)
    proved require kept_told
  }

  // What's true of the saved data at all times.
  fn invariants(before: State, after: State, edit checks: saved_state.Checks) {
    kept_apart = checks.keeps_rule("no two slots overlap", slots_are_apart(before, after))
    proved require kept_apart

    speaks_once = speakers_are_booked_once(before, after)
    kept_speakers = checks.keeps_rule("no speaker is in two rooms at once", speaks_once)
    proved require kept_speakers

    used_once = rooms_are_booked_once(before, after)
    kept_rooms = checks.keeps_rule("no room has two talks at once", used_once)
    proved require kept_rooms

    can_come = speakers_can_come(before, after)
    kept_away = checks.keeps_rule("no speaker is in a slot that they ruled out", can_come)
    proved require kept_away

    are_real = placements_are_real(before, after)
    kept_real = checks.keeps_rule("a placement's talk, speaker, room and slot are real", are_real)
    proved require kept_real

    are_whole = none_are_stranded(before, after)
    kept_whole = checks.keeps_rule("a placement's talk, room and slot aren't removed", are_whole)
    proved require kept_whole

    // Those look only at what changed. This shows that they miss no way to spoil the timetable.
    // `begins_well` can't fail if they've passed, but the proof needs it for the rows at a start.
    begins_well = before.placements.size() > 0 or after.has_no_double_booking()
    checks.guard_rule("a new timetable books nothing twice", begins_well)
    proved require if checks.have_passed() and begins_well and speaks_once and used_once {
      if before.books_nothing_twice() { after.books_nothing_twice() }
    }

    proved require if checks.have_passed() and can_come and are_real and are_whole {
      if before.has_real_places() { after.has_real_places() }
    }

    // Only someone who's recorded as a speaker can rule out a time.
    are_recorded = speakers_are_recorded(before, after)
    kept_recorded = checks.keeps_rule("every talk's speaker is recorded", are_recorded)
    proved require kept_recorded
    proved require if before.records_every_speaker() and are_recorded and checks.have_passed() {
      after.records_every_speaker()
    }
  }
}

// The changes in the announcement that this change adds, if it adds one.
fn newly_told(before: State, after: State) -> List<Change> {
  number = before.announcements.size()
  if before.announcements.has(number) { return [] }
  after.announcements.get(number)?.changes else []
}
