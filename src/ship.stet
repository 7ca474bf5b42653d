// A ship and its posts. Only this module can change one, and each change has to keep the claims
// below the type.
part ship/lookups, ship/in_port, ship/upgrade, ship/lemmas

import time { Date }
import server/store
import ./names { Name }
import ./permissions
import ./post { BrokenRelief, Contract, HandoverHours, Post, Relief, Successor }
import ./refusal { Refusal }
import ./relief_rules { can_still_leave_at, is_timely, is_workable }
import ./revision_rules {
  Booking, booking_in, booking_of, booking_to_keep, carries_reliefs_over, is_more_urgent,
  is_rechecked, is_settled, retimed, with_reliefs_before, works_as_booked, carried_as_booked,
  carried_over,
}
import ./roster { Roster, Whereabouts }
import ./rotation_rules { booked_record, can_come, candidate_record, spares_next_tour }
import ./seafarer { Seafarer }
import ./ship_rules {
  are_all_different_people, are_all_timely, are_pairs_apart_here, differ_only_in_reliefs,
  has_enough_beds, has_overstayer, has_room_in, has_same_contracts, has_same_handover_hours,
  has_same_holders, has_same_posts, has_same_successors, has_signed_off, is_doubled, is_free_for,
  keeps_pairs_apart, leaves_in_visit, loses_no_relief, newcomer, remembers_sign_offs,
}
import ./voyage { Call, Calls, visit_of }

pub const max_posts = 100

pub type Beds = Int where 1 <= it <= 100_000

// The positions of two posts whose holders mustn't leave together.
pub data Pair { first: Size, second: Size }

pub type Ship {
  pub readonly name: Name,
  pub readonly beds: Beds,
  pub readonly posts: List<Post>,
  pub readonly captain_post: Size,
  pub readonly pairs: List<Pair>,
  pub readonly calls: Calls = [],
  pub readonly is_in_port: Bool = false,  // It's at the first of `calls`.
  pub readonly last_call: Call? = none,   // The last that it left, whose visit may not be over.
}
  claim @captain_post < @posts.size
  claim if @is_in_port { @calls.size > 0 }
  // **One post each.** Nobody is in two of the ship's posts.
  // allow(slow-guard): there are at most `max_posts` of them.
  claim are_all_different_people(@posts)
  // **Enough beds.** The people aboard never outnumber the beds, even during handovers.
  // allow(slow-guard): there are at most 100 posts and 100 calls.
  claim has_enough_beds(@posts, @calls.size, @beds)
  // **Protected pairs.** Two officers of a pair are never booked to leave in one visit to a port,
  // and nor is one of them if the other has gone home in it.
  claim keeps_pairs_apart(@posts, @pairs, @calls, @last_call)
  // **Handovers and contracts.** Every booked relief has time for both.
  claim are_all_timely(@posts, @calls, @is_in_port)
  // **Always a holder.** No post is added or lost, and only a sign-off changes who holds one.
  claim every method { has_same_posts(old @posts, @posts) }
  claim every method except [sign_off] { has_same_holders(old @posts, @posts) }
  // **Nobody slips on or off.** Only these three bring a replacement aboard, or end their handover.
  claim every method except [sign_on, sign_off, call_off] {
    has_same_successors(old @posts, @posts)
  }
  // A contract's limit only moves when it's set.
  claim every method except [set_contract_limit, sign_on, sign_off, call_off] {
    has_same_contracts(old @posts, @posts)
  }
  // The name, the captain's post and the pairs are fixed, and the rest only changes where it's
  // asked.
  claim every method {
    @name == old @name and @captain_post == old @captain_post and @pairs == old @pairs
  }
  claim every method except [set_beds] { @beds == old @beds }
  claim every method except [set_handover] { has_same_handover_hours(old @posts, @posts) }
  claim every method except [revise, depart] { @calls == old @calls }
  claim every method except [arrive, depart] { @is_in_port == old @is_in_port }
  // Who has gone home from which visit is remembered. `depart` says how it's carried on.
  claim every method except [depart] {
    remembers_sign_offs(old @posts, @posts) and @last_call == old @last_call
  }
  // **Nothing breaks silently.** A relief stays on record until it's made or given up.
  claim every method except [cancel, sign_off, call_off] { loses_no_relief(old @posts, @posts) }

pub Ship is store.Row {
  version = 2
  fn upgrade(take old: ShipV1) -> Ship { old.by_visit() }
}

pub fn Ship.new(
  name: Name,
  beds: Beds,
  posts: List<Post>,
  captain_post: Size,
  pairs: List<Pair>,
) -> Ship {
  require captain_post < posts.size <= max_posts
  require pairs.all(pair => max(pair.first, pair.second) < posts.size and pair.first != pair.second)
  require posts.all(post => post.incoming() is none and not post.was_relieved_here)

  if posts.size > beds { fail Refusal.no_bed }
  for post in posts {
    if posts.count(other => other.holder.seafarer == post.holder.seafarer) > 1 {
      fail Refusal.already_assigned
    }
  }

  Ship { name, beds, posts, captain_post, pairs }
}

// Returns why the rest of the ship has no room for this relief, in place of the post's present one.
fn Ship.clash(self, at: Size, relief: Relief) -> Refusal? {
  require at < @posts.size and relief.leaves < @calls.size
  claim if is_timely(relief, @posts[at], @calls, @is_in_port) and @has_room_for(at, relief) {
    result is none
  }

  claim if result is none { is_free_for(@posts, at, relief.replacement) }
  claim if result is none { not @partner_leaves_in_visit(at, relief.leaves) }
  claim if result is none {
    every call in 0..=relief.leaves {
      if relief.overlaps_at(call) and not is_doubled(@posts[at], call) {
        @posts.size + @posts.count(post => is_doubled(post, call)) < @beds
      }
    }
  }

  spec fits = is_timely(relief, @posts[at], @calls, @is_in_port) and @has_room_for(at, relief)
  spec changed = @posts.with_item_at(at, Post { ..@posts[at], relief, broken: none })
  prove if fits { newcomer(changed[at]) == relief.replacement }
  for other, post in @posts {
    is_coming = other != at and post.incoming() == relief.replacement
    if is_coming or post.holder.seafarer == relief.replacement { return :already_assigned }
  }

  if @partner_leaves_in_visit(at, relief.leaves) { return :protected_pair }
  for call in (relief.joins else 0)..=relief.leaves {
    proof count_with(@posts, at, changed[at], post => is_doubled(post, call))
    if not @has_bed_for(at, call) { return :no_bed }
  }

  none
}

// Whether this relief of the post at that position suits the voyage and both people.
pub spec fn Ship.can_make(self, at: Int, relief: Relief, roster: Roster) -> Bool {
  booked_record(relief.replacement, roster) is some(replacement)
    and @suits(at, relief, replacement, roster)
}

spec fn Ship.suits(self, at: Int, relief: Relief, replacement: Seafarer, roster: Roster) -> Bool {
  0 <= at < @posts.size
    and can_come(relief, roster)
    and roster.seafarers.row(@posts[at].holder.seafarer) is some(holder)
    and is_workable(relief, @posts[at], @calls, @is_in_port, holder, replacement)
}

spec fn Ship.has_room_for(self, at: Size, relief: Relief) -> Bool {
  has_room_in(self, @posts, at, relief)
}

// Whether a new booking of this relief would break no rule.
spec fn Ship.can_book(
  self,
  at: Size,
  relief: Relief,
  candidate: Seafarer,
  roster: Roster,
  now: Moment,
) -> Bool {
  @suits(at, relief, candidate, roster)
    and can_still_leave_at(relief.leaves, @calls, @is_in_port, now)
    and @has_room_for(at, relief)
    and spares_next_tour(relief, @posts[at], @calls, roster)
}

spec fn Ship.can_make_all(self, roster: Roster) -> Bool {
  every at in 0..@posts.size {
    if @posts[at].relief is some(relief) { @can_make(at, relief, roster) }
  }
}

// Returns why a relief that was booked can no longer be made, or none if it can. Without
// `asked_at`, it's judged by its own times, even if they've passed.
pub fn Ship.obstacle(
  self,
  at: Size,
  relief: Relief,
  roster: Roster,
  asked_at: Moment? = none,
) -> Refusal? {
  require at < @posts.size
  claim (result is none)
    == (@can_make(at, relief, roster)
      and if asked_at is some(now) { can_still_leave_at(relief.leaves, @calls, @is_in_port, now) })

  (post, whereabouts) = (@posts[at], roster.locate(relief.replacement))
  if relief.joins is not none and not whereabouts.is_bookable() { return :not_relieved }
  holder = roster.seafarers.get(post.holder.seafarer) else return :no_such_seafarer
  record = roster.seafarers.get(relief.replacement) else return :no_such_seafarer
  replacement = whereabouts.as_booked(record)
  relief_rules.obstacle(relief, post, @calls, @is_in_port, holder, replacement, asked_at)
}

pub fn Ship.has_unworkable_relief(self, roster: Roster) -> Bool {
  claim result == not @can_make_all(roster)

  any at in 0..@posts.size {
    @posts[at].relief is some(relief) and @obstacle(at, relief, roster) is not none
  }
}

// Books a relief for the post at that position, in place of any that it has. `joins` is none if
// the replacement is already aboard.
pub fn Ship.book(
  edit self,
  at: Size,
  replacement_id: Str,
  joins: Size?,
  leaves: Size,
  roster: Roster,
  now: Moment,
) {
  require at < @posts.size
  claim if fails { identical(self, old self) }
  claim identical(self, Ship { ..old self, posts: @posts })
  claim every other in 0..@posts.size {
    other == at or identical(@posts[other], (old @posts)[other])
  }

  claim if succeeds {
    @posts[at].relief is some(relief)
      and relief.replacement == replacement_id
      and relief.joins == joins
      and relief.leaves == leaves
      and @can_make(at, relief, roster)
  }

  // **Nobody is booked to go home in the past,** even if their replacement is aboard.
  claim if succeeds { can_still_leave_at(leaves, @calls, @is_in_port, now) }

  // **No needless refusal.** A relief is booked exactly if it would break no rule.
  claim if candidate_record(replacement_id, old @posts, roster, now) is some(person)
      and (joins else 0) < @calls.size {
    asked =
      relief_rules.soonest((old @posts)[at], @calls, replacement_id, person, joins, leaves, now)
    succeeds == (old self).can_book(at, asked, person, roster, now)
      and if succeeds {
        identical(@posts[at], Post { ..(old @posts)[at], relief: asked, broken: none })
      }
  }

  if joins is some(call) and call >= @calls.size { fail Refusal.no_such_call }
  candidate = @candidate(replacement_id, roster, now) else fail Refusal.no_such_seafarer
  relief = relief_rules.soonest(@posts[at], @calls, replacement_id, candidate, joins, leaves, now)
  if @booking_obstacle(at, relief, candidate, roster, now) is some(reason) { fail reason }
  @reserve(at, relief)
}

fn Ship.candidate(self, id: Str, roster: Roster, now: Moment) -> Seafarer? {
  claim identical(result, candidate_record(id, @posts, roster, now))

  has_next_tour = @posts.any(post => post.relief?.replacement == id)
  roster.locate(id).as_candidate(try roster.seafarers.get(id), has_next_tour, now)
}

// Returns why a new booking of this relief would be refused, or none if it wouldn't.
fn Ship.booking_obstacle(
  self,
  at: Size,
  relief: Relief,
  candidate: Seafarer,
  roster: Roster,
  now: Moment,
) -> Refusal? {
  require at < @posts.size
  claim (result is none) == @can_book(at, relief, candidate, roster, now)

  post = @posts[at]
  holder = roster.seafarers.get(post.holder.seafarer) else panic("a ship's people are all enrolled")
  if relief_rules.obstacle(relief, post, @calls, @is_in_port, holder, candidate, now)
      is some(reason) {
    return reason
  }

  if @clash(at, relief) is some(reason) { return reason }
  prove @has_room_for(at, relief)
  if relief.joins is not none and not roster.locate(relief.replacement).is_bookable() {
    return :already_assigned
  }

  :booked_elsewhere(next_starts) = roster.locate(post.holder.seafarer) else return none
  leaves_on = relief_rules.leaving_date(post, relief.starts, @calls[relief.leaves])
  if holder.has_rest_between(leaves_on, time.date(next_starts)) { none } else { :has_next_tour }
}

// Books a relief that was booked before. If `booked_start` has passed, it tries that before it goes
// by the clock, and otherwise it tries that if an earlier start would fail.
fn Ship.book_again(
  edit self,
  at: Size,
  id: Str,
  joins: Size?,
  leaves: Size,
  booked_start: Moment?,
  roster: Roster,
  now: Moment,
) {
  require at < @posts.size and (joins else 0) < @calls.size
  claim if fails { identical(self, old self) }
  claim if booked_record(id, roster) is some(person) {
    soonest = relief_rules.soonest((old @posts)[at], @calls, id, person, joins, leaves, now)
    if retimed(old self, at, soonest, booked_start, roster, now) is some(asked) {
      succeeds == ((old self).can_make(at, asked, roster) and (old self).has_room_for(at, asked))
        and if succeeds { @has_just_booked(old self, at, asked) }
    } else {
      fails
    }
  } else {
    fails
  }

  if booked_start is some(starts) and starts < now {
    as_booked = Relief { replacement: id, joins, leaves, starts }
    if (@obstacle(at, as_booked, roster) else @clash(at, as_booked)) is none {
      return @reserve(at, as_booked)
    }
  }

  record = roster.seafarers.get(id) else fail Refusal.no_such_seafarer
  replacement = roster.locate(id).as_booked(record)
  relief = relief_rules.soonest(@posts[at], @calls, id, replacement, joins, leaves, now)
  reason = @obstacle(at, relief, roster, now) else return @reserve(at, relief)

  // An earlier start ends the replacement's contract earlier too, which may be too soon.
  if booked_start is some(starts)
      and joins is some(call)
      and now <= starts <= @calls[call].departs {
    as_booked = Relief { ..relief, starts }
    if @obstacle(at, as_booked, roster) is none { return @reserve(at, as_booked) }
  }

  fail reason
}

// The post at that position has this relief, and nothing else has changed.
spec fn Ship.has_just_booked(self, was: Ship, at: Int, relief: Relief) -> Bool {
  post = was.posts.get(at) else return false
  identical(self, Ship { ..was, posts: @posts })
    and identical(@posts, was.posts.with_item_at(at, Post { ..post, relief, broken: none }))
}

// Gives a timely relief its room on the ship, or fails with why there's none.
fn Ship.reserve(edit self, at: Size, relief: Relief) {
  require at < @posts.size
  proved require is_timely(relief, @posts[at], @calls, @is_in_port)

  if @clash(at, relief) is some(reason) { fail reason }
  @posts[at].relief = relief
  @posts[at].broken = none
}

// Cancels the post's relief, or dismisses the report that it broke.
pub fn Ship.cancel(edit self, at: Size, roster: Roster) {
  require at < @posts.size
  claim if fails { identical(self, old self) }
  claim succeeds
    == ((old @posts[at]).successor is none
      and roster.locate(@posts[at].holder.seafarer) is not :booked_elsewhere(_))
  claim if succeeds {
    identical(@posts, (old @posts).with_item_at(at, Post {
      ..old @posts[at],
      relief: none,
      broken: none,
    }))
  }

  // The holder would then keep a bed that other reliefs may be counting on.
  if @posts[at].successor is not none { fail Refusal.handover_under_way }
  if roster.locate(@posts[at].holder.seafarer) is :booked_elsewhere(_) {
    fail Refusal.has_next_tour
  }

  @posts[at].relief = none
  @posts[at].broken = none
}

// A change of facts is never refused for the sake of a booking. So each one releases every relief,
// is made, and then books them again. Those that can't be are left broken.
//
// Returns the positions of the posts that had a relief. `reason` is what's reported for one whose
// call has gone.
fn Ship.release_reliefs(edit self, reason: Refusal = :call_dropped) -> List<Size> {
  claim identical(self, Ship { ..old self, posts: @posts })
  claim differ_only_in_reliefs(old @posts, @posts) and @posts.all(post => post.relief is none)
  claim every at in 0..@posts.size {
    was = (old @posts)[at]
    result.has(at) == (was.relief is not none)
      and if was.relief is some(relief) {
        @posts[at].broken is some(broken)
          and booking_of(relief, @calls) == booking_in(broken, relief.starts)
      } else {
        @posts[at].broken == was.broken
      }
  }

  proof those_aboard_have_beds(self)
  booked = @by_urgency().filter(at => @posts[at].relief is not none)
  @posts = @posts.map(post => post.released(@calls, reason))
  booked
}

// When each post's handover is booked to start.
fn Ship.booked_starts(self) -> List<Moment?> { @posts.map(post => post.relief?.starts) }

// It takes them most urgent first, by the contracts as they are after the change. `starts` has the
// time that each post's relief may keep, if the ship is just late or an earlier start would fail.
fn Ship.restore_reliefs(
  edit self,
  released: [Size],
  starts: [Moment?],
  roster: Roster,
  now: Moment,
) {
  require starts.size == @posts.size
  proved require @posts.all(post => post.relief is none)
  claim identical(self, Ship { ..old self, posts: @posts })
  claim @can_make_all(roster)
  claim every at in 0..@posts.size {
    @has_restored(old @posts, at, released.has(at), starts[at], roster, now)
  }

  order = @by_urgency()
  for done, at in order {
    invariant @can_make_all(roster)
    invariant every other in 0..@posts.size {
      @has_restored(
        old @posts,
        other,
        order[..done].has(other) and released.has(other),
        starts[other],
        roster,
        now,
      )
    }

    spec before = self
    prove every other in 0..@posts.size {
      order[..done].has(other) == is_more_urgent(@posts, other, at)
    }

    if released.has(at) { @restore(at, starts[at], roster, now) }
    proof more_urgent_stay_settled(before, self, at, roster, now)
  }
}

// A relief that was released is settled, and any other post is as it was.
spec fn Ship.has_restored(
  self,
  before: [Post],
  at: Int,
  is_released: Bool,
  starts: Moment?,
  roster: Roster,
  now: Moment,
) -> Bool {
  was = before.get(at) else return false
  if not is_released { return @posts.get(at) is some(post) and identical(post, was) }
  was.broken is some(broken) and is_settled(self, at, booking_in(broken, starts), roster, now)
}

// Books one released relief again, or records why it can't be.
fn Ship.restore(edit self, at: Size, booked_start: Moment?, roster: Roster, now: Moment) {
  require at < @posts.size
  proved require every other in 0..@posts.size {
    is_more_urgent(@posts, other, at) or @posts[other].relief is none
  }

  claim identical(self, Ship { ..old self, posts: @posts })
  claim differ_only_in_reliefs(old @posts, @posts)
  claim every other in 0..@posts.size {
    other == at or identical(@posts[other], (old @posts)[other])
  }

  claim if @posts[at].relief is some(relief) { @can_make(at, relief, roster) }
  claim (old @posts[at]).broken is some(was)
    and is_settled(self, at, booking_in(was, booked_start), roster, now)

  broken = @posts[at].broken else panic("a released relief is kept as broken")
  leaves = @calls.find_where(call => call.is_same_as(broken.leaves)) else return
  var joins: Size? = none
  if broken.joins is some(joining) {
    joins = @calls.find_where(call => call.is_same_as(joining)) else return
  }

  spec before = self
  spec booking = booking_in(broken, booked_start)
  spec asked = carried_over(self, at, booking, roster, now)
  @book_again(at, broken.replacement, joins, leaves, booked_start, roster, now) catch reason {
    @posts[at].broken = BrokenRelief { ..broken, reason }
  }

  prove carried_over(self, at, booking, roster, now) == asked
  prove if asked is some(relief) {
    @can_make(at, relief, roster) == before.can_make(at, relief, roster)
  }

  prove if asked is some(relief) {
    has_room_in(self, with_reliefs_before(@posts, at), at, relief)
      == before.has_room_for(at, relief)
  } by {
    if asked is some(relief) {
      room_ignores_reports(self, with_reliefs_before(@posts, at), before.posts, at, relief)
    }
  }
}

// Why the post's booked relief is overdue, or none if it's in time or there isn't one.
pub fn Ship.why_overdue(self, at: Size, roster: Roster, now: Moment) -> Refusal? {
  require at < @posts.size
  claim if @posts[at].relief is none { result is none }
  claim if @posts[at].relief is not none and has_overstayer(@posts[at], time.date(now)) {
    if @posts[at].holder.ends < time.date(now) {
      result == :past_contract_limit
    } else {
      result == :replacement_past_contract_limit
    }
  }

  // Within the limits, it's overdue exactly if the same relief couldn't be booked now, starting no
  // earlier than it's booked to.
  claim if @posts[at].relief is some(was)
      and candidate_record(was.replacement, @posts, roster, now) is some(person) {
    post = @posts[at]
    soonest =
      relief_rules.soonest(post, @calls, was.replacement, person, was.joins, was.leaves, now)
    again = if soonest.starts < was.starts { was } else { soonest }
    (result is none)
      == (@can_book(at, again, person, roster, now) and not has_overstayer(post, time.date(now)))
  }

  post = @posts[at]
  Relief { replacement: id, joins, leaves, starts } = try post.relief
  if post.holder.ends < time.date(now) { return :past_contract_limit }
  if post.successor is some(successor) and successor.contract.ends < time.date(now) {
    return :replacement_past_contract_limit
  }

  candidate = @candidate(id, roster, now) else panic("a ship's people are all enrolled")
  var again = relief_rules.soonest(post, @calls, id, candidate, joins, leaves, now)
  again.starts = max(again.starts, starts)
  @booking_obstacle(at, again, candidate, roster, now)
}

// Breaks the reliefs that no longer work, after a change to a seafarer's record.
pub fn Ship.recheck(edit self, roster: Roster, now: Moment) {
  claim @can_make_all(roster)
  claim carries_reliefs_over(old self, self, roster, now, is_revision: false)
  claim differ_only_in_reliefs(old @posts, @posts)

  starts = @booked_starts()
  released = @release_reliefs()
  @restore_reliefs(released, starts, roster, now)
}

// The same for one relief whose replacement has yet to join. It takes no room from the others.
pub fn Ship.recheck_post(edit self, at: Size, roster: Roster, now: Moment) {
  require at < @posts.size and @posts[at].successor is none
  claim @is_only_rechecked(old self)
  claim every other in 0..@posts.size {
    other == at or identical(@posts[other], (old @posts)[other])
  }

  // It isn't broken if it still works as it was booked.
  claim if (old @posts[at]).relief is some(was) and was.joins is some(joining) {
    if was.starts <= @calls[joining].departs and @can_make(at, was, roster) {
      @posts[at].relief is not none
    }
  }

  // It stands exactly if it still works: as it was booked if that start has passed or an earlier
  // one would fail, or else starting as soon as it can.
  claim if (old @posts[at]).relief is some(was)
      and was.joins is some(joining)
      and booked_record(was.replacement, roster) is some(person) {
    soonest = Relief { ..was, starts: relief_rules.first_chance(@calls[joining], person, now) }
    is_too_soon = was.starts <= @calls[joining].departs and not @can_make(at, soonest, roster)
    kept = if (was.starts < now or is_too_soon) and @can_make(at, was, roster) {
      was
    } else {
      soonest
    }

    @posts[at].relief == if @can_make(at, kept, roster) { some(kept) } else { none }
  }

  Relief { replacement, joins, leaves, starts } = @posts[at].relief else return
  spec booked = Relief { replacement, joins, leaves, starts }
  prove @has_room_for(at, booked)
  prove every other: Moment { @has_room_for(at, Relief { ..booked, starts: other }) }

  @book_again(at, replacement, joins, leaves, starts, roster, now) catch reason {
    @posts[at] = @posts[at].released(@calls, reason)
  }
}

// The only changes are to reliefs whose replacement has yet to join. Each has another start, or is
// on record as broken, just as it was booked.
pub spec fn Ship.is_only_rechecked(self, was: Ship) -> Bool {
  identical(self, Ship { ..was, posts: @posts })
    and differ_only_in_reliefs(was.posts, @posts)
    and every at in 0..@posts.size { is_rechecked(was.posts[at], @posts[at], @calls) }
}

// Replaces all of the calls that the ship has yet to leave.
pub fn Ship.revise(edit self, calls: Calls, roster: Roster, now: Moment) {
  claim if succeeds { @calls == calls and @can_make_all(roster) }
  claim if succeeds { permissions.keeps_bookings(old self, self) }
  claim if succeeds {
    carries_reliefs_over(old self, self, roster, now, is_revision: true)
  }

  // Nobody stays booked to go home in the past.
  claim if succeeds {
    every post in @posts {
      if post.relief is some(relief) { can_still_leave_at(relief.leaves, @calls, @is_in_port, now) }
    }
  }

  claim if fails { identical(self, old self) }
  claim succeeds
    == ((not old @is_in_port
        or (calls.size > 0
          and calls[0].id == (old @calls)[0].id
          and calls[0].port == (old @calls)[0].port))
      and if @last_call is some(left) and calls.size > 0 {
        left.arrives <= calls[0].departs or now <= calls[0].departs
      })

  claim if old @is_in_port {
    @is_in_port and @calls[0].id == (old @calls)[0].id and @calls[0].port == (old @calls)[0].port
  }

  if @is_in_port and not (calls.first() is some(first) and first.is_same_as(@calls[0])) {
    fail Refusal.still_in_port
  }

  // A call from further back would come between the last one and the rest of its visit. One that
  // isn't over yet is allowed, since the ship may have made the last one far ahead of its times.
  if @last_call is some(left) and calls.first() is some(next) {
    if next.departs < min(left.arrives, now) { fail Refusal.call_is_over }
  }

  // The captain has just given the real times, so no relief keeps a start that has passed.
  starts =
    @booked_starts().map(each => if each is some(start) and now <= start { each } else { none })
  released = @release_reliefs()
  @calls = calls
  @restore_reliefs(released, starts, roster, now)
}

pub fn Ship.set_beds(edit self, beds: Beds, roster: Roster, now: Moment) {
  claim if fails { identical(self, old self) }
  claim if succeeds { @beds == beds and @can_make_all(roster) }
  claim if succeeds {
    carries_reliefs_over(old self, self, roster, now, is_revision: false)
  }

  claim succeeds == (beds >= @posts.size + (old @posts).count(post => post.successor is not none))

  if beds < @posts.size + @posts.count(post => post.successor is not none) { fail Refusal.no_bed }
  starts = @booked_starts()
  released = @release_reliefs()
  @beds = beds
  @restore_reliefs(released, starts, roster, now)
}

// Sets the length of a post's handover, even one that's booked or under way.
pub fn Ship.set_handover(edit self, at: Size, hours: HandoverHours, roster: Roster, now: Moment) {
  require at < @posts.size
  claim @can_make_all(roster)
  claim carries_reliefs_over(old self, self, roster, now, is_revision: false)

  // That post's length is set, and no other's changes.
  claim every other in 0..@posts.size {
    @posts[other].handover_hours
      == if other == at { hours } else { (old @posts)[other].handover_hours }
  }

  starts = @booked_starts()
  released = @release_reliefs()
  @posts[at].handover_hours = hours
  @restore_reliefs(released, starts, roster, now)
}

pub fn Ship.set_contract_limit(edit self, id: Str, ends: Date, roster: Roster, now: Moment) {
  claim if fails { identical(self, old self) }
  claim if succeeds { @can_make_all(roster) }
  claim if succeeds {
    carries_reliefs_over(old self, self, roster, now, is_revision: false)
  }

  claim succeeds == (old self).people_aboard().has(id)

  // That seafarer's limit is set, and nobody else's moves.
  claim if succeeds {
    every at in 0..@posts.size {
      (was, post) = ((old @posts)[at], @posts[at])
      post.holder == with_limit(was.holder, id, ends)
        and post.successor?.contract == was.successor.map(it => with_limit(it.contract, id, ends))
    }
  }

  at = @posts.find_where(
    post => post.holder.seafarer == id or post.successor?.contract.seafarer == id
  ) else fail Refusal.not_aboard
  starts = @booked_starts()
  released = @release_reliefs()
  if @posts[at].holder.seafarer == id {
    @posts[at].holder.ends = ends
  } else if edit @posts[at].successor is some(successor) {
    successor.contract.ends = ends
  }

  @restore_reliefs(released, starts, roster, now)
}

spec fn with_limit(contract: Contract, id: Str, ends: Date) -> Contract {
  if contract.seafarer == id { Contract { ..contract, ends } } else { contract }
}
