// What follows from the claims on a ship, and the lemmas that their proofs use.
part of ship

// The claim about beds counts bookings. This says that those who are really aboard have beds too.
pub proof fn those_aboard_have_beds(ship: Ship) {
  claim ship.posts.size + ship.posts.count(post => post.successor is not none) <= ship.beds

  prove ship.posts.count(post => post.successor is not none)
    <= ship.posts.count(post => is_doubled(post, 0))
}

// **No needless break.** Whatever the order of urgency, a change breaks nothing if the ship could
// have kept all of its reliefs. `ideal` is that ship, which has to keep the claims on its type.
pub proof fn nothing_breaks_if_all_fit(
  was: Ship,
  ship: Ship,
  ideal: Ship,
  roster: Roster,
  now: Moment,
  is_revision: Bool,
) {
  require carries_reliefs_over(was, ship, roster, now, is_revision)
  require identical(ideal, Ship { ..ship, posts: ideal.posts })
  require differ_only_in_reliefs(ship.posts, ideal.posts) and ideal.can_make_all(roster)
  require every at in 0..ship.posts.size {
    if was.posts[at].relief is some(relief) {
      booking_to_keep(relief, was.calls, now, is_revision) is some(booking)
        and carried_over(ship, at, booking, roster, now) is some(moved)
        and ideal.posts[at].relief == moved
    } else {
      ideal.posts[at].relief is none
    }
  }

  claim every at in 0..ship.posts.size { ship.posts[at].relief == ideal.posts[at].relief }

  prove every at in 0..ship.posts.size {
    ship.posts[at].relief is none or ship.posts[at].relief == ideal.posts[at].relief
  }

  // Handovers come first, since one that broke would keep its bed from the others.
  prove every at in 0..ship.posts.size {
    if ship.posts[at].successor is not none { ship.posts[at].relief == ideal.posts[at].relief }
  } by {
    if ship.posts[at].successor is not none and ideal.posts[at].relief is some(relief) {
      has_room_among_fewer(ship, ideal, at, relief)
    }
  }

  // With those all kept, the others have at least the room that they have in `ideal`.
  prove every at in 0..ship.posts.size { ship.posts[at].relief == ideal.posts[at].relief } by {
    if ideal.posts[at].relief is some(relief) { has_room_among_fewer(ship, ideal, at, relief) }
  }
}

// **What works as booked is kept.** No change breaks such a relief by giving it another start.
pub proof fn keeps_what_works_as_booked(
  was: Ship,
  ship: Ship,
  at: Int,
  roster: Roster,
  now: Moment,
  is_revision: Bool,
) {
  require carries_reliefs_over(was, ship, roster, now, is_revision)
  require works_as_booked(was, ship, at, roster, now)
  claim ship.posts[at].relief is not none

  if carried_as_booked(was, ship, at) is some(relief) {
    if relief.joins is some(joins) and booked_record(relief.replacement, roster) is some(person) {
      spec soonest = relief_rules.first_chance(ship.calls[joins], person, now)
      room_ignores_start(ship, with_reliefs_before(ship.posts, at), at, relief, soonest)
    }
  }
}

// **Nobody is needed in two places.** A ship that can make all of its reliefs only counts on those
// who are ashore, or are booked to go home in time for their whole rest.
pub proof fn next_tours_wait_for_rest(ship: Ship, roster: Roster) {
  require ship.can_make_all(roster)
  claim every post in ship.posts {
    if post.relief is some(relief) and post.successor is none {
      roster.locate(relief.replacement) is :ashore
        or (roster.locate(relief.replacement) is :leaving(day)
          and roster.seafarers.row(relief.replacement) is some(person)
          and day.day_number() + person.rest_days < time.date(relief.starts).day_number())
    }
  }
}

// A change that books, moves and cancels nothing still doesn't if a chain of next tours comes back.
pub proof fn recheck_keeps_bookings(was: Ship, changed: Ship, rechecked: Ship) {
  require rechecked.is_only_rechecked(changed)
  claim if permissions.keeps_bookings(was, changed) { permissions.keeps_bookings(was, rechecked) }
}

// A relief that has room beside all of the others has room beside just the more urgent ones.
proof fn has_room_among_fewer(ship: Ship, ideal: Ship, at: Int, relief: Relief) {
  require identical(ideal, Ship { ..ship, posts: ideal.posts })
  require differ_only_in_reliefs(ship.posts, ideal.posts)
  require 0 <= at < ship.posts.size and ideal.posts[at].relief == relief
  require every i in 0..ship.posts.size {
    (post, is_handover) = (ship.posts[i], ship.posts[at].successor is not none)
    post.relief == ideal.posts[i].relief
      or (post.relief is none and (is_handover or post.successor is none))
  }

  claim has_room_in(ship, with_reliefs_before(ship.posts, at), at, relief)

  spec fewer = with_reliefs_before(ship.posts, at)
  spec changed = fewer.with_item_at(at, Post { ..fewer[at], relief, broken: none })
  prove every i in 0..changed.size {
    newcomer(changed[i]) is none or newcomer(changed[i]) == newcomer(ideal.posts[i])
  }

  prove are_all_different_people(changed)
  prove keeps_pairs_apart(changed, ship.pairs, ship.calls, ship.last_call)
  those_aboard_have_beds(ideal)
  prove every call in 0..=ship.calls.size {
    if ship.posts[at].successor is none {
      changed.count(post => is_doubled(post, call))
        <= ideal.posts.count(post => is_doubled(post, call))
    } else {
      changed.count(post => is_doubled(post, call))
        <= ideal.posts.count(post => post.successor is not none)
    }
  }
}

// Room goes by the calls, and not by when the handover starts.
proof fn room_ignores_start(ship: Ship, posts: [Post], at: Int, relief: Relief, starts: Moment) {
  claim has_room_in(ship, posts, at, Relief { ..relief, starts })
    == has_room_in(ship, posts, at, relief)
}

// A broken relief takes no room.
proof fn room_ignores_reports(
  ship: Ship,
  some_posts: [Post],
  others: [Post],
  at: Int,
  relief: Relief,
) {
  require some_posts.size == others.size
  require every i in 0..others.size { identical(some_posts[i], Post { ..others[i], broken: none }) }
  claim has_room_in(ship, some_posts, at, relief) == has_room_in(ship, others, at, relief)
}

// What becomes of one post's relief makes no difference to those that are more urgent.
proof fn more_urgent_stay_settled(
  before: Ship,
  after: Ship,
  later: Int,
  roster: Roster,
  now: Moment,
) {
  require identical(after, Ship { ..before, posts: after.posts })
  require differ_only_in_reliefs(before.posts, after.posts)
  require every i in 0..before.posts.size {
    i == later or identical(before.posts[i], after.posts[i])
  }

  claim every at in 0..before.posts.size {
    every booking: Booking {
      if is_more_urgent(before.posts, at, later) and is_settled(before, at, booking, roster, now) {
        is_settled(after, at, booking, roster, now)
      }
    }
  }

  prove every at in 0..before.posts.size {
    if is_more_urgent(before.posts, at, later) {
      identical(with_reliefs_before(before.posts, at), with_reliefs_before(after.posts, at))
    }
  }
}
