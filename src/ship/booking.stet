// Booking and canceling one relief, and what would stand in its way.
part of ship

// Returns why the rest of the ship has no room for this relief, in place of the post's present one.
fn Ship.clash(self, at: Size, relief: Relief) -> Refusal? {
  require at < @posts.size and relief.leaves < @calls.size
  claim if is_timely(relief, @posts[at], @calls, @is_in_port) and @has_room_for(at, relief) {
    result is none
  }

  claim if result is none { is_free_for(@posts, at, relief.replacement) }
  claim if result is none { not @partner_leaves_in_visit(at, relief.leaves) }
  claim if result is none {
    every call in 0..=relief.leaves {
      if relief.overlaps_at(call) and not is_doubled(@posts[at], call) {
        @posts.size + @posts.count(post => is_doubled(post, call)) < @beds
      }
    }
  }

  spec fits = is_timely(relief, @posts[at], @calls, @is_in_port) and @has_room_for(at, relief)
  spec changed = @posts.with_item_at(at, Post { ..@posts[at], relief, broken: none })
  prove if fits { newcomer(changed[at]) == relief.replacement }
  for other, post in @posts {
    is_coming = other != at and post.incoming() == relief.replacement
    if is_coming or post.holder.seafarer == relief.replacement { return :already_assigned }
  }

  if @partner_leaves_in_visit(at, relief.leaves) { return :protected_pair }
  for call in (relief.joins else 0)..=relief.leaves {
    proof count_with(@posts, at, changed[at], post => is_doubled(post, call))
    if not @has_bed_for(at, call) { return :no_bed }
  }

  none
}

// Whether this relief of the post at that position suits the voyage and both people.
pub spec fn Ship.can_make(self, at: Int, relief: Relief, roster: Roster) -> Bool {
  booked_record(relief.replacement, roster) is some(replacement)
    and @suits(at, relief, replacement, roster)
}

spec fn Ship.suits(self, at: Int, relief: Relief, replacement: Seafarer, roster: Roster) -> Bool {
  0 <= at < @posts.size
    and can_come(relief, roster)
    and roster.seafarers.row(@posts[at].holder.seafarer) is some(holder)
    and is_workable(relief, @posts[at], @calls, @is_in_port, holder, replacement)
}

spec fn Ship.has_room_for(self, at: Size, relief: Relief) -> Bool {
  has_room_in(self, @posts, at, relief)
}

// Whether a new booking of this relief would break no rule.
spec fn Ship.can_book(
  self,
  at: Size,
  relief: Relief,
  candidate: Seafarer,
  roster: Roster,
  now: Moment,
) -> Bool {
  @suits(at, relief, candidate, roster)
    and can_still_leave_at(relief.leaves, @calls, @is_in_port, now)
    and @has_room_for(at, relief)
    and spares_next_tour(relief, @posts[at], @calls, roster)
}

spec fn Ship.can_make_all(self, roster: Roster) -> Bool {
  every at in 0..@posts.size {
    if @posts[at].relief is some(relief) { @can_make(at, relief, roster) }
  }
}

// Returns why a relief that was booked can no longer be made, or none if it can.
fn Ship.obstacle(self, at: Size, relief: Relief, roster: Roster, judged: Judged) -> Refusal? {
  require at < @posts.size
  claim (result is none)
    == (@can_make(at, relief, roster)
      and if judged is :by_clock(now) {
        can_still_leave_at(relief.leaves, @calls, @is_in_port, now)
      })

  (post, whereabouts) = (@posts[at], roster.locate(relief.replacement))
  if relief.joins is not none and not whereabouts.is_bookable() { return :not_relieved }
  holder = roster.seafarers.get(post.holder.seafarer) else return :no_such_seafarer
  record = roster.seafarers.get(relief.replacement) else return :no_such_seafarer
  replacement = whereabouts.as_booked(record)
  obstacles.obstacle(relief, post, @voyage(), holder, replacement, judged)
}

pub fn Ship.works_at_own_times(self, at: Size, relief: Relief, roster: Roster) -> Bool {
  require at < @posts.size

  @obstacle(at, relief, roster, :by_own_times) is none
}

pub fn Ship.has_unworkable_relief(self, roster: Roster) -> Bool {
  claim result == not @can_make_all(roster)

  any at in 0..@posts.size {
    @posts[at].relief is some(relief) and not @works_at_own_times(at, relief, roster)
  }
}

// Books a relief for the post at that position, in place of any that it has. `joins` is none if
// the replacement is already aboard.
pub fn Ship.book(
  edit self,
  at: Size,
  replacement_id: Str,
  joins: Size?,
  leaves: Size,
  roster: Roster,
  now: Moment,
) {
  require at < @posts.size
  claim if fails { identical(self, old self) }
  claim identical(self, Ship { ..old self, posts: @posts })
  claim every other in 0..@posts.size {
    other == at or identical(@posts[other], (old @posts)[other])
  }

  claim if succeeds {
    @posts[at].relief is some(relief)
      and relief.replacement == replacement_id
      and relief.joins == joins
      and relief.leaves == leaves
      and @can_make(at, relief, roster)
  }

  // **Nobody is booked to go home in the past,** even if their replacement is aboard.
  claim if succeeds { can_still_leave_at(leaves, @calls, @is_in_port, now) }

  // **No needless refusal.** A relief is booked exactly if it would break no rule.
  claim if candidate_record(replacement_id, old @posts, roster, now) is some(person)
      and (joins else 0) < @calls.size {
    asked =
      relief_times.soonest((old @posts)[at], @calls, replacement_id, person, joins, leaves, now)
    succeeds == (old self).can_book(at, asked, person, roster, now)
      and if succeeds {
        identical(@posts[at], Post { ..(old @posts)[at], relief: asked, broken: none })
      }
  }

  if joins is some(call) and call >= @calls.size { fail Refusal.no_such_call }
  if not roster.seafarers.has(replacement_id) { fail Refusal.no_such_seafarer }
  candidate = @candidate(replacement_id, roster, now)
  relief = relief_times.soonest(@posts[at], @calls, replacement_id, candidate, joins, leaves, now)
  if @booking_obstacle(at, relief, candidate, roster, now) is some(reason) { fail reason }
  @reserve(at, relief)
}

// Their record, as a new booking on this ship sees it.
fn Ship.candidate(self, id: Str, roster: Roster, now: Moment) -> Seafarer {
  claim identical(some(result), candidate_record(id, @posts, roster, now))

  has_next_tour = @posts.any(post => post.relief?.replacement == id)
  roster.locate(id).as_candidate(roster.record(id), has_next_tour, now)
}

// Returns why a new booking of this relief would be refused, or none if it wouldn't.
fn Ship.booking_obstacle(
  self,
  at: Size,
  relief: Relief,
  candidate: Seafarer,
  roster: Roster,
  now: Moment,
) -> Refusal? {
  require at < @posts.size
  claim (result is none) == @can_book(at, relief, candidate, roster, now)

  post = @posts[at]
  holder = roster.record(post.holder.seafarer)
  if obstacles.obstacle(relief, post, @voyage(), holder, candidate, :by_clock(now))
      is some(reason) {
    return reason
  }

  if @clash(at, relief) is some(reason) { return reason }
  prove @has_room_for(at, relief)
  if relief.joins is not none and not roster.locate(relief.replacement).is_bookable() {
    return :already_assigned
  }

  :booked_elsewhere(next_starts) = roster.locate(post.holder.seafarer) else return none
  leaves_on = relief_times.leaving_date(post, relief.starts, @calls[relief.leaves])
  if holder.has_rest_between(leaves_on, time.date(next_starts)) { none } else { :has_next_tour }
}

// Gives a timely relief its room on the ship, or fails with why there's none.
fn Ship.reserve(edit self, at: Size, relief: Relief) {
  require at < @posts.size
  proved require is_timely(relief, @posts[at], @calls, @is_in_port)

  if @clash(at, relief) is some(reason) { fail reason }
  @posts[at].relief = relief
  @posts[at].broken = none
}

// Cancels the post's relief, or dismisses the report that it broke.
pub fn Ship.cancel(edit self, at: Size, roster: Roster) {
  require at < @posts.size
  claim if fails { identical(self, old self) }
  claim succeeds
    == ((old @posts[at]).successor is none
      and roster.locate(@posts[at].holder.seafarer) is not :booked_elsewhere(_))
  claim if succeeds {
    identical(@posts, (old @posts).with_item_at(at, Post {
      ..old @posts[at],
      relief: none,
      broken: none,
    }))
  }

  // The holder would then keep a bed that other reliefs may be counting on.
  if @posts[at].successor is not none { fail Refusal.handover_under_way }
  if roster.locate(@posts[at].holder.seafarer) is :booked_elsewhere(_) {
    fail Refusal.has_next_tour
  }

  @posts[at].relief = none
  @posts[at].broken = none
}
