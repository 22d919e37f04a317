// Gives the planner everyone's wish list, with no owners.
part of building

// What's on each saved list, and not whose it is.
fn saved_lists(db: State) -> List<WishList> {
  // Every list counts once. An organizer who could have one left out would learn what's on it, by
  // comparing two builds.
  claim identical(
    result,
    db.wish_lists.entries().filter_map(((id, stored)) => stored.read(private_rows.read_as(id))),
  )

  var lists = List<WishList>()
  for (id, stored) in db.wish_lists.all().to_list() {
    lists.push(
      stored.read(private_rows.read_as(id)) else panic("a list is kept under its owner's id")
    )
  }

  lists
}

fn audience_for(lists: [WishList], candidates: [Candidate]) -> List<Attendee> {
  claim is_permutation(result, lists.map(list => attendee_for(list, candidates)))

  // The lists come in their owners' order, which the planner mustn't be able to go by.
  lists.map(list => attendee_for(list, candidates)).sorted()
}

fn attendee_for(list: WishList, candidates: [Candidate]) -> Attendee {
  // The planner is told of each wish just once, with the points that were given.
  claim every wish: Interest {
    result.interests.has(wish)
      == (candidates.get(wish.talk) is some(candidate)
        and list.points.get(candidate.id) == wish.points)
  }

  claim result.interests.all_distinct(wish => wish.talk)

  var interests = List<Interest>()
  for talk, candidate in candidates {
    if list.points.get(candidate.id) is some(points) { interests.push(Interest { talk, points }) }
  }

  Attendee { interests }
}
