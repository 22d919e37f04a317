// The tests behind the rules on who may change what, and when, which rules.stet lists.
part of state

fn sets_only_own_name(before: State, after: State, user_id: Str) -> Bool {
  after.names.all_changes(before.names, (member_id, _, _) => member_id == user_id)
}

fn leaves_setup_alone(before: State, after: State) -> Bool {
  after.meeting == before.meeting
    and after.stage == before.stage
    and after.rooms.all_changes(before.rooms, (_, _, _) => false)
    and after.slots.all_changes(before.slots, (_, _, _) => false)
}

// An organizer may also withdraw someone else's.
fn writes_only_own_talks(before: State, after: State, user_id: Str, is_organizer: Bool) -> Bool {
  after.talks.all_changes(before.talks, (_, old_talk, new_talk) => {
    was_theirs = old_talk is none or old_talk?.speaker_id == user_id
    if new_talk is some(talk) {
      was_theirs and talk.speaker_id == user_id
    } else {
      was_theirs or is_organizer
    }
  })
}

fn changes_only_own_times(before: State, after: State, user_id: Str) -> Bool {
  after.speakers.all_changes(before.speakers, (id, was, now) => {
    now is not none and (id == user_id or upgrades.is_speaker_upgrade(before, after, was, now))
  })
}

fn changes_only_own_list(before: State, after: State, user_id: Str) -> Bool {
  after.wish_lists.all_changes(before.wish_lists, (id, _, stored) => {
    id == user_id and stored?.owner == id
  })
}

fn points_go_to_others(before: State, after: State) -> Bool {
  after.wish_lists.all_changes(before.wish_lists, (id, _, stored) => {
    list = stored?.read(private_rows.read_as(id)) else return true
    list.points.all((talk_id, _) => after.may_be_wished_by(id, talk_id))
  })
}

// A speaker unplaces their own talk by withdrawing it, or by ruling out its slot.
fn only_unplaces_own_talks(before: State, after: State, user_id: Str) -> Bool {
  after.placements.all_changes(before.placements, (id, old_place, new_place) => {
    new_place is none and (old_place?.speaker_id == user_id or not after.talks.has(id))
  })
}

fn counts_from_first_publishing(before: State, after: State) -> Bool {
  after.was_published == (before.was_published or after.stage is :published)
    or upgrades.has_yet_to_count_changes(before, after)
}

fn only_adds_announcement(before: State, after: State, is_organizer: Bool) -> Bool {
  after.announcements.all_changes(before.announcements, (number, was, _) => {
    was is none
      and number == before.announcements.size()
      and is_organizer
      and after.stage is :published
  })
}

// The changes in the announcement that this change adds, if it adds one.
fn newly_told(before: State, after: State) -> List<Change> {
  number = before.announcements.size()
  if before.announcements.has(number) { return [] }
  after.announcements.get(number)?.changes else []
}

// Each leads from its talk's announced place to where that really is, which then counts as
// announced.
fn told_changes_were_waiting(before: State, after: State, told: [Change]) -> Bool {
  told.all(change => {
    (from, to) = (before.announced.get(change.talk_id)?.place, change.to.place())
    change.from == from
      and from != to
      and to == after.whereabouts(change.talk_id)
      and to == after.announced.get(change.talk_id)?.place
  })
}

// A talk's announced place changes only by an announcement, or at the first publishing.
fn changes_wait_until_told(before: State, after: State, told: [Change]) -> Bool {
  is_start = after.was_published and not before.was_published
  after.announced.all_changes(before.announced, (id, was, now) => {
    was?.place == now?.place
      or told.any(change => change.talk_id == id)
      or (is_start and now?.place == after.whereabouts(id))
  })
}
