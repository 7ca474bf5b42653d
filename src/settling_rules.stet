// What becomes of a ship's reliefs when the facts change: its voyage, its beds, a handover's
// length, a contract or a seafarer's record. These are only used in claims, and are written apart
// from the code.
import ./post { BrokenRelief, Post, Relief }
import ./relief_rules { can_still_leave_at, first_chance }
import ./roster { Roster }
import ./rotation_rules { booked_record }
import ./ship { Ship }
import ./ship_rules { has_room_in }
import ./voyage { Call }

// Each relief that was booked is kept or reported, as `is_settled` says, and no other is booked.
pub spec fn carries_reliefs_over(
  was: Ship,
  ship: Ship,
  roster: Roster,
  now: Moment,
  is_revision: Bool,
) -> Bool {
  was.posts.size == ship.posts.size and every at in 0..ship.posts.size {
    if was.posts[at].relief is some(relief) {
      booking_to_keep(relief, was.calls, now, is_revision) is some(booking)
        and is_settled(ship, at, booking, roster, now)
    } else {
      ship.posts[at].relief is none and ship.posts[at].broken == was.posts[at].broken
    }
  }
}

// The post is as it was, or its relief, which hasn't begun, has only moved its start or broken.
pub spec fn is_rechecked(was: Post, post: Post, calls: [Call]) -> Bool {
  if was.relief == post.relief and was.broken == post.broken { return true }
  booked = was.relief else return false
  was.successor is none
    and if post.relief is some(relief) {
      relief == Relief { ..booked, starts: relief.starts }
    } else {
      post.broken is some(broken) and booking_of(booked, calls) == booking_in(broken, booked.starts)
    }
}

// What was arranged for a relief, apart from any one voyage. `starts` is none if it can't be kept.
pub data Booking { replacement: Text, joins: Call?, leaves: Call, starts: Moment? }

pub spec fn booking_of(relief: Relief, calls: [Call]) -> Booking? {
  leaves = try calls.get(relief.leaves)
  booking = Booking { replacement: relief.replacement, joins: none, leaves, starts: relief.starts }
  joins = relief.joins else return booking
  Booking { ..booking, joins: try calls.get(joins) }
}

pub spec fn booking_to_keep(
  relief: Relief,
  calls: [Call],
  now: Moment,
  is_revision: Bool,
) -> Booking? {
  booking = try booking_of(relief, calls)
  Booking { ..booking, starts: start_to_keep(relief.starts, now, is_revision) }
}

// A revision goes by the clock, so it keeps no start that has passed.
pub spec fn start_to_keep(starts: Moment, now: Moment, is_revision: Bool) -> Moment? {
  if is_revision and starts < now { none } else { starts }
}

pub spec fn booking_in(broken: BrokenRelief, starts: Moment?) -> Booking {
  Booking { replacement: broken.replacement, joins: broken.joins, leaves: broken.leaves, starts }
}

// The booking stands exactly if its calls are still there, it still suits both people, and the more
// urgent reliefs leave room for it. Otherwise it's on record as broken, just as it was booked.
pub spec fn is_settled(ship: Ship, at: Int, booking: Booking, roster: Roster, now: Moment) -> Bool {
  post = ship.posts.get(at) else return false
  if carried_over(ship, at, booking, roster, now) is some(relief)
      and ship.can_make(at, relief, roster)
      and has_room_in(ship, with_reliefs_before(ship.posts, at), at, relief) {
    post.relief == relief and post.broken is none
  } else {
    post.relief is none
      and post.broken is some(broken)
      and booking_in(broken, booking.starts) == booking
  }
}

// The relief that the post had in `was` is still to begin, and `ship` could keep it just as it was
// booked: it suits both people, starts within its call, and the more urgent ones leave room for it.
pub spec fn works_as_booked(was: Ship, ship: Ship, at: Int, roster: Roster, now: Moment) -> Bool {
  relief = carried_as_booked(was, ship, at) else return false
  joins = relief.joins else return false
  now <= relief.starts <= ship.calls[joins].departs
    and ship.can_make(at, relief, roster)
    and has_room_in(ship, with_reliefs_before(ship.posts, at), at, relief)
}

// That relief in the ship's present voyage, with the start that it had.
pub spec fn carried_as_booked(was: Ship, ship: Ship, at: Int) -> Relief? {
  booked = try was.posts.get(at)?.relief
  booking = try booking_of(booked, was.calls)
  joins = try position_of(ship, try booking.joins)
  Relief { ..booked, joins, leaves: try position_of(ship, booking.leaves) }
}

// The booking as a relief in the ship's present voyage.
pub spec fn carried_over(
  ship: Ship,
  at: Int,
  booking: Booking,
  roster: Roster,
  now: Moment,
) -> Relief? {
  soonest = try at_same_calls(ship, try ship.posts.get(at), booking, roster, now)
  retimed(ship, at, soonest, booking.starts, roster, now)
}

// A relief starts as soon as it can, and is none if the call to leave at is over. But it keeps a
// booked start that still works, if that has passed, or is within its call and the soonest would
// fail.
pub spec fn retimed(
  ship: Ship,
  at: Int,
  soonest: Relief,
  booked_start: Moment?,
  roster: Roster,
  now: Moment,
) -> Relief? {
  if booked_start is some(starts) {
    as_booked = Relief { ..soonest, starts }
    is_too_soon = soonest.joins is some(joins)
      and ship.calls.get(joins) is some(joining)
      and starts <= joining.departs
      and not ship.can_make(at, soonest, roster)
    if (starts < now or is_too_soon) and ship.can_make(at, as_booked, roster) { return as_booked }
  }

  if can_still_leave_at(soonest.leaves, ship.calls, ship.is_in_port, now) { soonest } else { none }
}

// The booking, with a handover that starts as soon as it can.
spec fn at_same_calls(
  ship: Ship,
  post: Post,
  booking: Booking,
  roster: Roster,
  now: Moment,
) -> Relief? {
  replacement = booking.replacement
  leaves = try position_of(ship, booking.leaves)
  joining = booking.joins
    else return Relief { replacement, joins: none, leaves, starts: post.successor?.since else now }

  joins = try position_of(ship, joining)
  starts = first_chance(ship.calls[joins], try booked_record(replacement, roster), now)
  Relief { replacement, joins, leaves, starts }
}

spec fn position_of(ship: Ship, call: Call) -> Size? {
  ship.calls.find_where(each => each.id == call.id and each.port == call.port)
}

// The posts, with only the reliefs that are more urgent than that post's.
pub spec fn with_reliefs_before(posts: [Post], at: Int) -> [Post] {
  range_list(0, posts.size).map(other => {
    relief = if is_more_urgent(posts, other, at) { posts[other].relief } else { none }
    Post { ..posts[other], relief, broken: none }
  })
}

// Handovers under way come first, then the contracts that end first, and then the first post.
pub spec fn is_more_urgent(posts: [Post], one: Int, other: Int) -> Bool {
  first = posts.get(one) else return false
  second = posts.get(other) else return false
  if (first.successor is none) != (second.successor is none) { return second.successor is none }
  if first.holder.ends != second.holder.ends { return first.holder.ends < second.holder.ends }
  one < other
}
