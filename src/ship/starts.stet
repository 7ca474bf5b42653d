// When a relief that's booked already starts, once time has passed or the facts have changed.
//
// A new booking starts as soon as it can from now on, and so does one that's booked again after a
// change. That one keeps its booked start in two cases: the ship is just late, or an earlier start
// would fail. A report moves nothing, so it never counts on an earlier start than the booked one.
part of ship

// Books a relief again after a change. `booked` has its calls in the present voyage, and the start
// that it had.
fn Ship.book_again(
  edit self,
  at: Size,
  booked: Relief,
  occasion: Occasion,
  roster: Roster,
  now: Moment,
) {
  require at < @posts.size and (booked.joins else 0) < @calls.size
  claim if fails { identical(self, old self) }
  claim if booked_record(booked.replacement, roster) is some(person) {
    Relief { replacement: id, joins, leaves, starts } = booked
    soonest = relief_times.soonest((old @posts)[at], @calls, id, person, joins, leaves, now)
    kept = start_to_keep(starts, now, occasion is :revision)
    if retimed(old self, at, soonest, kept, roster, now) is some(asked) {
      succeeds == ((old self).can_make(at, asked, roster) and (old self).has_room_for(at, asked))
        and if succeeds { @has_just_booked(old self, at, asked) }
    } else {
      fails
    }
  } else {
    fails
  }

  relief = if occasion.allows_late_start and @is_just_late(at, booked, roster, now) {
    booked
  } else {
    @by_the_clock(at, booked, roster, now)
  }

  @reserve(at, relief)
}

// Whether nothing is wrong with the relief, except that its start has passed.
fn Ship.is_just_late(self, at: Size, booked: Relief, roster: Roster, now: Moment) -> Bool {
  require at < @posts.size

  booked.starts < now and @works_at_own_times(at, booked, roster) and @clash(at, booked) is none
}

// The relief with a start that hasn't passed, or that of a handover that's under way. It fails with
// the reason that the soonest start gives, if none works.
fn Ship.by_the_clock(self, at: Size, booked: Relief, roster: Roster, now: Moment) -> Relief {
  require at < @posts.size and (booked.joins else 0) < @calls.size

  Relief { replacement: id, joins, leaves, starts } = booked
  record = roster.seafarers.get(id) else fail Refusal.no_such_seafarer
  replacement = roster.locate(id).as_booked(record)
  soonest = relief_times.soonest(@posts[at], @calls, id, replacement, joins, leaves, now)
  reason = @obstacle(at, soonest, roster, :by_clock(now)) else return soonest

  // An earlier start ends the replacement's contract earlier too, which may be too soon.
  is_still_to_come = joins is some(call) and now <= starts <= @calls[call].departs
  if is_still_to_come and @works_at_own_times(at, booked, roster) { return booked }
  fail reason
}

// The post at that position has this relief, and nothing else has changed.
spec fn Ship.has_just_booked(self, was: Ship, at: Int, relief: Relief) -> Bool {
  post = was.posts.get(at) else return false
  identical(self, Ship { ..was, posts: @posts })
    and identical(@posts, was.posts.with_item_at(at, Post { ..post, relief, broken: none }))
}

// Why the post's booked relief is overdue, or none if it's in time or there isn't one.
pub fn Ship.why_overdue(self, at: Size, roster: Roster, now: Moment) -> Refusal? {
  require at < @posts.size
  claim if @posts[at].relief is none { result is none }
  claim if @posts[at].relief is not none and has_overstayer(@posts[at], time.date(now)) {
    if @posts[at].holder.ends < time.date(now) {
      result == :past_contract_limit
    } else {
      result == :replacement_past_contract_limit
    }
  }

  // Within the limits, it's overdue exactly if the same relief couldn't be booked now, starting no
  // earlier than it's booked to.
  claim if @posts[at].relief is some(was)
      and candidate_record(was.replacement, @posts, roster, now) is some(person) {
    post = @posts[at]
    soonest =
      relief_times.soonest(post, @calls, was.replacement, person, was.joins, was.leaves, now)
    again = if soonest.starts < was.starts { was } else { soonest }
    (result is none)
      == (@can_book(at, again, person, roster, now) and not has_overstayer(post, time.date(now)))
  }

  post = @posts[at]
  Relief { replacement: id, joins, leaves, starts } = try post.relief
  if post.holder.ends < time.date(now) { return :past_contract_limit }
  if post.successor is some(successor) and successor.contract.ends < time.date(now) {
    return :replacement_past_contract_limit
  }

  candidate = @candidate(id, roster, now)
  again =
    relief_times.soonest(post, @calls, id, candidate, joins, leaves, earliest: max(now, starts))
  @booking_obstacle(at, again, candidate, roster, now)
}
