// The same proof for each mutation. There's one function for each, since together they'd take too
// long. A build isn't here, as its job is to go by the points, and building.stet says how far.
part of privacy

pub data Worlds { db: State, secrets: State, tx: Tx }

// Whatever other people's lists are, a change gets the same reply, and saves the same things. So it
// can't copy a secret to somewhere that's shown.
fn Worlds.agree<T, E>(
  self,
  caller_id: Str,
  change: fn(edit State, edit Tx) -> T fails E,
) -> ProofOnly<Bool> {
  var one = copy @db, other = with_secrets_of(@db, @secrets), one_tx = copy @tx, other_tx = copy @tx

  // allow(lost-edit): Nothing here is saved.
  first = outcome(() => change(edit one, edit one_tx))

  // allow(lost-edit): Nor is this.
  second = outcome(() => change(edit other, edit other_tx))
  but_for_secrets = with_secrets_of(one, other)
  proof_only(
    if identical(@secrets.wish_lists.row(caller_id), @db.wish_lists.row(caller_id)) {
      identical(first, second)
        and identical(but_for_secrets, other)
        and identical(one_tx, other_tx)
        and identical(one.wish_lists.row(caller_id), other.wish_lists.row(caller_id))
    }
  )
}

pub fn rename(worlds: Worlds, user: User, name: Edit<UserName>) -> ProofOnly<Bool> fails nothing {
  claim result

  worlds.agree(user.id, (db, _) => account.rename(user, edit db, name))
}

pub fn enter(worlds: Worlds, user: User, details: TalkDetails) -> ProofOnly<Bool> fails nothing {
  claim result

  worlds.agree(user.id, (db, tx) => talks.enter(user, edit db, edit tx, details))
}

pub fn revise(worlds: Worlds, user: User, id: Text, details: Edit<TalkDetails>) -> ProofOnly<Bool>
    fails nothing {
  claim result

  worlds.agree(user.id, (db, _) => talks.revise(user, edit db, id, details))
}

pub fn withdraw(worlds: Worlds, user: User, seen: Seen<Talk>) -> ProofOnly<Bool> fails nothing {
  claim result

  worlds.agree(user.id, (db, tx) => talks.withdraw(user, edit db, edit tx, seen))
}

pub fn give(worlds: Worlds, user: User, id: Text, points: Int) -> ProofOnly<Bool> fails nothing {
  claim result

  worlds.agree(user.id, (db, _) => wishes.give(user, edit db, id, points))
}

pub fn set_away(
  worlds: Worlds,
  user: User,
  id: Text,
  seen: Seen<Span>,
  is_away: Bool,
) -> ProofOnly<Bool> fails nothing {
  claim result

  worlds.agree(
    user.id,
    (db, tx) => availability.set_away(user, edit db, edit tx, id, seen, is_away),
  )
}

pub fn free_stretch(worlds: Worlds, user: User, seen: Seen<Span>) -> ProofOnly<Bool> fails nothing {
  claim result

  worlds.agree(user.id, (db, _) => availability.free_stretch(user, edit db, seen))
}

pub fn move(worlds: Worlds, staff: Staff, seen: Seen<Move>) -> ProofOnly<Bool> fails nothing {
  claim result

  worlds.agree(staff.id, (db, _) => arranging.move(staff, edit db, seen))
}

pub fn take_out(worlds: Worlds, staff: Staff, seen: Seen<Sighting>) -> ProofOnly<Bool>
    fails nothing {
  claim result

  worlds.agree(staff.id, (db, _) => arranging.take_out(staff, edit db, seen))
}

pub fn set_pinned(
  worlds: Worlds,
  staff: Staff,
  seen: Seen<Sighting>,
  is_pinned: Bool,
) -> ProofOnly<Bool> fails nothing {
  claim result

  worlds.agree(staff.id, (db, _) => arranging.set_pinned(staff, edit db, seen, is_pinned))
}

pub fn repair(worlds: Worlds, staff: Staff, seen: Seen<Repair>) -> ProofOnly<Bool> fails nothing {
  claim result

  worlds.agree(staff.id, (db, _) => repairs.accept(staff, edit db, seen))
}

pub fn shift(worlds: Worlds, staff: Staff, seen: Seen<Shift>) -> ProofOnly<Bool> fails nothing {
  claim result

  worlds.agree(staff.id, (db, _) => shifts.accept(staff, edit db, seen))
}

pub fn announce(worlds: Worlds, staff: Staff, seen: Seen<List<Change>>) -> ProofOnly<Bool>
    fails nothing {
  claim result

  worlds.agree(staff.id, (db, tx) => changes.announce(staff, edit db, edit tx, seen))
}

pub fn describe(worlds: Worlds, staff: Staff, details: Edit<Details>) -> ProofOnly<Bool>
    fails nothing {
  claim result

  worlds.agree(staff.id, (db, _) => organizing.describe(staff, edit db, details))
}

pub fn move_on(worlds: Worlds, staff: Staff, seen: Seen<Progress>) -> ProofOnly<Bool>
    fails nothing {
  claim result

  worlds.agree(staff.id, (db, _) => organizing.move_on(staff, edit db, seen))
}

pub fn go_back(worlds: Worlds, staff: Staff, seen: Seen<Progress>) -> ProofOnly<Bool>
    fails nothing {
  claim result

  worlds.agree(staff.id, (db, _) => organizing.go_back(staff, edit db, seen))
}

pub fn add_room(worlds: Worlds, staff: Staff, name: RoomName) -> ProofOnly<Bool> fails nothing {
  claim result

  worlds.agree(staff.id, (db, tx) => rooms.add(staff, edit db, edit tx, name))
}

pub fn rename_room(worlds: Worlds, staff: Staff, id: Text, name: Edit<RoomName>) -> ProofOnly<Bool>
    fails nothing {
  claim result

  worlds.agree(staff.id, (db, _) => rooms.rename(staff, edit db, id, name))
}

pub fn remove_room(worlds: Worlds, staff: Staff, seen: Seen<Room>) -> ProofOnly<Bool>
    fails nothing {
  claim result

  worlds.agree(staff.id, (db, _) => rooms.remove(staff, edit db, seen))
}

pub fn add_slots(worlds: Worlds, staff: Staff, session: Session) -> ProofOnly<Bool> fails nothing {
  claim result

  worlds.agree(staff.id, (db, tx) => slots.add(staff, edit db, edit tx, session))
}

pub fn remove_slot(worlds: Worlds, staff: Staff, seen: Seen<Slot>) -> ProofOnly<Bool>
    fails nothing {
  claim result

  worlds.agree(staff.id, (db, _) => slots.remove(staff, edit db, seen))
}

pub fn withdraw_invitation(worlds: Worlds, staff: Staff, id: Text) -> ProofOnly<Bool>
    fails nothing {
  claim result

  worlds.agree(staff.id, (db, tx) => people.withdraw(staff, edit db, edit tx, id))
}

pub fn set_role(worlds: Worlds, staff: Staff, id: Text, role: Role) -> ProofOnly<Bool>
    fails nothing {
  claim result

  worlds.agree(staff.id, (db, tx) => people.set_role(staff, edit db, edit tx, id, role))
}

pub fn set_disabled(worlds: Worlds, staff: Staff, id: Text, is_disabled: Bool) -> ProofOnly<Bool>
    fails nothing {
  claim result

  worlds.agree(staff.id, (db, tx) => people.set_disabled(staff, edit db, edit tx, id, is_disabled))
}
