// The rules that every change has to follow, whichever mutation makes it. A change that breaks one
// saves nothing. Each `proved require` has `stet prove` show that no mutation ever tries to.
// The tests themselves are in permissions.stet and invariants.stet.
part of state

pub State is saved_state.Stored {
  keeps_members = true
  keeps_jobs = true
  staff_role = Role.organizer.rank()  // The lowest rank for an export that takes `Staff`.

  // Who may change what, and when.
  fn rules(before: State, after: State, edit tx: saved_state.Tx) {
    // A new table won't compile until it's listed here.
    State {
      meeting: _,
      stage: _,
      names: _,
      rooms: _,
      slots: _,
      talks: _,
      speakers: _,
      wish_lists: _,
      are_speakers_upgraded: _,
      placements: _,
      was_published: _,
      announced: _,
      announcements: _,
      outbox: _,
    } = after

    (user_id, is_organizer) = (copy tx.user_id, tx.role >= Role.organizer.rank())

    may_name = is_organizer or sets_only_own_name(before, after, user_id)
    tx.guard_rule("only an organizer can set someone else's name", may_name)

    may_set_up = is_organizer or leaves_setup_alone(before, after)
    kept_setup = tx.keeps_rule("only an organizer can set up the meeting", may_set_up)
    proved require kept_setup

    kept_talks = tx.keeps_rule(
      "only its speaker can write a talk, and only they or an organizer can withdraw it",
      writes_only_own_talks(before, after, user_id, is_organizer),
    )
    proved require kept_talks

    upgrades_once = upgrades.speakers_stay_upgraded(before, after)
    kept_upgrade = tx.keeps_rule("speakers are upgraded only once", upgrades_once)
    proved require kept_upgrade

    own_times = changes_only_own_times(before, after, user_id)
    kept_times =
      tx.keeps_rule("a speaker stays one, and only they can rule out their time", own_times)
    proved require kept_times

    own_list = changes_only_own_list(before, after, user_id)
    kept_lists = tx.keeps_rule("only its owner can change a wish list", own_list)
    proved require kept_lists

    for_others = points_go_to_others(before, after)
    kept_for_others = tx.keeps_rule("points only go to other people's talks", for_others)
    proved require kept_for_others

    may_arrange = is_organizer or only_unplaces_own_talks(before, after, user_id)
    kept_arranging = tx.keeps_rule("only an organizer can arrange talks", may_arrange)
    proved require kept_arranging

    starts_once = counts_from_first_publishing(before, after)
    kept_start = tx.keeps_rule("changes count from the first publishing", starts_once)
    proved require kept_start

    kept_announcements = tx.keeps_rule(
      "only an organizer announces, while it's published, and announcements never change",
      only_adds_announcement(before, after, is_organizer),
    )
    proved require kept_announcements

    told = newly_told(before, after)
    all_true = told_changes_were_waiting(before, after, told)
    kept_true = tx.keeps_rule("an announced change was waiting, and then isn't", all_true)
    proved require kept_true

    all_told = changes_wait_until_told(before, after, told)
    kept_told = tx.keeps_rule("a change doesn't stop waiting until it's announced", all_told)
    proved require kept_told
  }

  // What's true of the saved data at all times.
  fn invariants(before: State, after: State, edit checks: saved_state.Checks) {
    kept_apart = checks.keeps_rule("no two slots overlap", slots_are_apart(before, after))
    proved require kept_apart

    speaks_once = speakers_are_booked_once(before, after)
    kept_speakers = checks.keeps_rule("no speaker is in two rooms at once", speaks_once)
    proved require kept_speakers

    used_once = rooms_are_booked_once(before, after)
    kept_rooms = checks.keeps_rule("no room has two talks at once", used_once)
    proved require kept_rooms

    can_come = speakers_can_come(before, after)
    kept_away = checks.keeps_rule("no speaker is in a slot that they ruled out", can_come)
    proved require kept_away

    are_real = placements_are_real(before, after)
    kept_real = checks.keeps_rule("a placement's talk, speaker, room and slot are real", are_real)
    proved require kept_real

    are_whole = none_are_stranded(before, after)
    kept_whole = checks.keeps_rule("a placement's talk, room and slot aren't removed", are_whole)
    proved require kept_whole

    // Those look only at what changed. This shows that they miss no way to spoil the timetable.
    // `begins_well` can't fail if they've passed, but the proof needs it for the rows at a start.
    begins_well = before.placements.size() > 0 or after.has_no_double_booking()
    checks.guard_rule("a new timetable books nothing twice", begins_well)
    proved require if checks.have_passed() and begins_well and speaks_once and used_once {
      if before.books_nothing_twice() { after.books_nothing_twice() }
    }

    proved require if checks.have_passed() and can_come and are_real and are_whole {
      if before.has_real_places() { after.has_real_places() }
    }

    // Only someone who's recorded as a speaker can rule out a time.
    are_recorded = speakers_are_recorded(before, after)
    kept_recorded = checks.keeps_rule("every talk's speaker is recorded", are_recorded)
    proved require kept_recorded
    proved require if before.records_every_speaker() and are_recorded and checks.have_passed() {
      after.records_every_speaker()
    }
  }
}
