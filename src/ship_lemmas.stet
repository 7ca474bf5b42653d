// The lemmas that the proofs in ship.stet use.
part of ship

// A broken relief takes no room.
proof fn room_ignores_reports(
  ship: Ship,
  some_posts: [Post],
  others: [Post],
  at: Int,
  relief: Relief,
) {
  require some_posts.size == others.size
  require every i in 0..others.size { identical(some_posts[i], Post { ..others[i], broken: none }) }
  claim has_room_in(ship, some_posts, at, relief) == has_room_in(ship, others, at, relief)
}

// What becomes of a less urgent relief makes no difference to one that's settled.
proof fn stays_settled(
  before: Ship,
  after: Ship,
  at: Int,
  later: Int,
  booking: Booking,
  seafarers: Seafarers,
  now: Moment,
) {
  require identical(after, Ship { ..before, posts: after.posts })
  require differ_only_in_reliefs(before.posts, after.posts)
  require every i in 0..before.posts.size {
    i == later or identical(before.posts[i], after.posts[i])
  }

  require is_more_urgent(before.posts, at, later)
  require is_settled(before, at, booking, seafarers, now)
  claim is_settled(after, at, booking, seafarers, now)

  prove identical(with_reliefs_before(before.posts, at), with_reliefs_before(after.posts, at))
}
