// Changes of facts, and how the reliefs are settled after one.
part of ship

// The kinds of change, which differ in what they do to a relief. In a revision the captain has just
// given the real times, so no relief keeps a start that has passed.
table Occasion | allows_late_start: Bool | if_call_has_gone: Refusal {
  revision     | false                   | :call_dropped
  departure    | true                    | :missed
  other        | true                    | :call_dropped
}

// Breaks the reliefs that no longer work, after a change to a seafarer's record.
pub fn Ship.recheck(edit self, roster: Roster, now: Moment) {
  claim @can_make_all(roster)
  claim carries_reliefs_over(old self, self, roster, now, is_revision: false)
  claim differ_only_in_reliefs(old @posts, @posts)

  change_facts(edit self, :other, roster, now, _ => {})
}

// The same for one relief whose replacement has yet to join. It takes no room from the others.
pub fn Ship.recheck_post(edit self, at: Size, roster: Roster, now: Moment) {
  require at < @posts.size and @posts[at].successor is none
  claim @is_only_rechecked(old self)
  claim every other in 0..@posts.size {
    other == at or identical(@posts[other], (old @posts)[other])
  }

  // It isn't broken if it still works as it was booked.
  claim if (old @posts[at]).relief is some(was) and was.joins is some(joining) {
    if was.starts <= @calls[joining].departs and @can_make(at, was, roster) {
      @posts[at].relief is not none
    }
  }

  // It stands exactly if it still works: as it was booked if that start has passed or an earlier
  // one would fail, or else starting as soon as it can.
  claim if (old @posts[at]).relief is some(was)
      and was.joins is some(joining)
      and booked_record(was.replacement, roster) is some(person) {
    soonest = Relief { ..was, starts: relief_rules.first_chance(@calls[joining], person, now) }
    is_too_soon = was.starts <= @calls[joining].departs and not @can_make(at, soonest, roster)
    kept = if (was.starts < now or is_too_soon) and @can_make(at, was, roster) {
      was
    } else {
      soonest
    }

    @posts[at].relief == if @can_make(at, kept, roster) { some(kept) } else { none }
  }

  booked = copy (@posts[at].relief else return)
  prove @has_room_for(at, booked)
  prove every other: Moment { @has_room_for(at, Relief { ..booked, starts: other }) }

  @book_again(at, booked, :other, roster, now) catch reason {
    @posts[at] = @posts[at].released(@calls, reason)
  }
}

// The only changes are to reliefs whose replacement has yet to join. Each has another start, or is
// on record as broken, just as it was booked.
pub spec fn Ship.is_only_rechecked(self, was: Ship) -> Bool {
  identical(self, Ship { ..was, posts: @posts })
    and differ_only_in_reliefs(was.posts, @posts)
    and every at in 0..@posts.size { is_rechecked(was.posts[at], @posts[at], @calls) }
}

// Replaces all of the calls that the ship has yet to leave.
pub fn Ship.revise(edit self, calls: Calls, roster: Roster, now: Moment) {
  claim if succeeds { @calls == calls and @can_make_all(roster) }
  claim if succeeds { permissions.keeps_bookings(old self, self) }
  claim if succeeds {
    carries_reliefs_over(old self, self, roster, now, is_revision: true)
  }

  // Nobody stays booked to go home in the past.
  claim if succeeds {
    every post in @posts {
      if post.relief is some(relief) { can_still_leave_at(relief.leaves, @calls, @is_in_port, now) }
    }
  }

  claim if fails { identical(self, old self) }
  claim succeeds
    == ((not old @is_in_port
        or (calls.size > 0
          and calls[0].id == (old @calls)[0].id
          and calls[0].port == (old @calls)[0].port))
      and if @last_call is some(left) and calls.size > 0 {
        left.arrives <= calls[0].departs or now <= calls[0].departs
      })

  claim if old @is_in_port {
    @is_in_port and @calls[0].id == (old @calls)[0].id and @calls[0].port == (old @calls)[0].port
  }

  if @is_in_port and not (calls.first() is some(first) and first.is_same_as(@calls[0])) {
    fail Refusal.still_in_port
  }

  // A call from further back would come between the last one and the rest of its visit. One that
  // isn't over yet is allowed, since the ship may have made the last one far ahead of its times.
  if @last_call is some(left) and calls.first() is some(next) {
    if next.departs < min(left.arrives, now) { fail Refusal.call_is_over }
  }

  change_facts(edit self, :revision, roster, now, ship => ship.calls = calls)
}

pub fn Ship.set_beds(edit self, beds: Beds, roster: Roster, now: Moment) {
  claim if fails { identical(self, old self) }
  claim if succeeds { @beds == beds and @can_make_all(roster) }
  claim if succeeds {
    carries_reliefs_over(old self, self, roster, now, is_revision: false)
  }

  claim succeeds == (beds >= @posts.size + (old @posts).count(post => post.successor is not none))

  if beds < @posts.size + @posts.count(post => post.successor is not none) { fail Refusal.no_bed }

  // The proof has to be told that releasing the reliefs leaves everyone aboard.
  spec was = self
  change_facts(edit self, :other, roster, now, ship => {
    prove differ_only_in_reliefs(was.posts, ship.posts)
    ship.beds = beds
  })

  prove @posts.size == was.posts.size
}

// Sets the length of a post's handover, even one that's booked or under way.
pub fn Ship.set_handover(edit self, at: Size, hours: HandoverHours, roster: Roster, now: Moment) {
  require at < @posts.size
  claim @can_make_all(roster)
  claim carries_reliefs_over(old self, self, roster, now, is_revision: false)

  // That post's length is set, and no other's changes.
  claim every other in 0..@posts.size {
    @posts[other].handover_hours
      == if other == at { hours } else { (old @posts)[other].handover_hours }
  }

  change_facts(edit self, :other, roster, now, ship => ship.posts[at].handover_hours = hours)
}

pub fn Ship.set_contract_limit(edit self, id: Str, ends: Date, roster: Roster, now: Moment) {
  claim if fails { identical(self, old self) }
  claim if succeeds { @can_make_all(roster) }
  claim if succeeds {
    carries_reliefs_over(old self, self, roster, now, is_revision: false)
  }

  claim succeeds == (old self).people_aboard().has(id)

  // That seafarer's limit is set, and nobody else's moves.
  claim if succeeds {
    every at in 0..@posts.size {
      (was, post) = ((old @posts)[at], @posts[at])
      post.holder == with_limit(was.holder, id, ends)
        and post.successor?.contract == was.successor.map(it => with_limit(it.contract, id, ends))
    }
  }

  at = @posts.find_where(
    post => post.holder.seafarer == id or post.successor?.contract.seafarer == id
  ) else fail Refusal.not_aboard
  change_facts(edit self, :other, roster, now, ship => {
    if ship.posts[at].holder.seafarer == id {
      ship.posts[at].holder.ends = ends
    } else if edit ship.posts[at].successor is some(successor) {
      successor.contract.ends = ends
    }
  })
}

spec fn with_limit(contract: Contract, id: Str, ends: Date) -> Contract {
  if contract.seafarer == id { Contract { ..contract, ends } } else { contract }
}

// A change of facts is never refused for the sake of a booking. So this releases every relief,
// makes the change, and then books them again. Those that can't be are left broken.
//
// It isn't a method, since a claim on every method would have to hold whatever `change` did.
fn change_facts(
  edit ship: Ship,
  occasion: Occasion,
  roster: Roster,
  now: Moment,
  change: fn(edit Ship),
) {
  starts = ship.posts.map(post => post.relief?.starts)
  _ = ship.release_reliefs(occasion.if_call_has_gone)
  change(edit ship)
  ship.restore_reliefs(starts, occasion, roster, now)
}

// Returns the positions of the posts that had a relief. `reason` is what's reported for one whose
// call has gone. The upgrade of old ships calls this too, so a change here affects saved data.
fn Ship.release_reliefs(edit self, reason: Refusal = :call_dropped) -> List<Size> {
  claim identical(self, Ship { ..old self, posts: @posts })
  claim differ_only_in_reliefs(old @posts, @posts) and @posts.all(post => post.relief is none)
  claim every at in 0..@posts.size {
    was = (old @posts)[at]
    result.has(at) == (was.relief is not none)
      and if was.relief is some(relief) {
        @posts[at].broken is some(broken)
          and booking_of(relief, @calls) == booking_in(broken, relief.starts)
      } else {
        @posts[at].broken == was.broken
      }
  }

  proof those_aboard_have_beds(self)
  booked = @by_urgency().filter(at => @posts[at].relief is not none)
  @posts = @posts.map(post => post.released(@calls, reason))
  booked
}

// It takes them most urgent first, by the contracts as they are after the change. `starts` has
// when each post's relief was to start, if it had one.
fn Ship.restore_reliefs(
  edit self,
  starts: [Moment?],
  occasion: Occasion,
  roster: Roster,
  now: Moment,
) {
  require starts.size == @posts.size
  proved require @posts.all(post => post.relief is none)
  claim identical(self, Ship { ..old self, posts: @posts })
  claim @can_make_all(roster)
  claim every at in 0..@posts.size {
    @has_restored(old @posts, at, starts[at], occasion, roster, now)
  }

  order = @by_urgency()
  for done, at in order {
    // Every relief that's booked so far works, and the posts still to come are untouched.
    invariant @can_make_all(roster)
    invariant every other in 0..@posts.size {
      @has_restored(
        old @posts,
        other,
        if order[..done].has(other) { starts[other] } else { none },
        occasion,
        roster,
        now,
      )
    }

    spec before = self
    prove every other in 0..@posts.size {
      order[..done].has(other) == is_more_urgent(@posts, other, at)
    }

    if starts[at] is some(booked_start) { @restore(at, booked_start, occasion, roster, now) }
    proof more_urgent_stay_settled(before, self, at, roster, now)
  }
}

// A relief that was released is settled, and any other post is as it was.
spec fn Ship.has_restored(
  self,
  before: [Post],
  at: Int,
  booked_start: Moment?,
  occasion: Occasion,
  roster: Roster,
  now: Moment,
) -> Bool {
  was = before.get(at) else return false
  starts = booked_start else return @posts.get(at) is some(post) and identical(post, was)
  kept = start_to_keep(starts, now, occasion is :revision)
  was.broken is some(broken) and is_settled(self, at, booking_in(broken, kept), roster, now)
}

// Books one released relief again, or records why it can't be.
fn Ship.restore(
  edit self,
  at: Size,
  starts: Moment,
  occasion: Occasion,
  roster: Roster,
  now: Moment,
) {
  require at < @posts.size
  proved require every other in 0..@posts.size {
    is_more_urgent(@posts, other, at) or @posts[other].relief is none
  }

  claim identical(self, Ship { ..old self, posts: @posts })
  claim differ_only_in_reliefs(old @posts, @posts)
  claim every other in 0..@posts.size {
    other == at or identical(@posts[other], (old @posts)[other])
  }

  claim if @posts[at].relief is some(relief) { @can_make(at, relief, roster) }
  claim (old @posts[at]).broken is some(was)
    and is_settled(
      self,
      at,
      booking_in(was, start_to_keep(starts, now, occasion is :revision)),
      roster,
      now,
    )

  broken = @posts[at].broken else panic("a released relief is kept as broken")
  leaves = @calls.find_where(call => call.is_same_as(broken.leaves)) else return
  var joins: Size? = none
  if broken.joins is some(joining) {
    joins = @calls.find_where(call => call.is_same_as(joining)) else return
  }

  spec before = self
  spec booking = booking_in(broken, start_to_keep(starts, now, occasion is :revision))
  spec asked = carried_over(self, at, booking, roster, now)
  booked = Relief { replacement: broken.replacement, joins, leaves, starts }
  @book_again(at, booked, occasion, roster, now) catch reason {
    @posts[at].broken = BrokenRelief { ..broken, reason }
  }

  prove carried_over(self, at, booking, roster, now) == asked
  prove if asked is some(relief) {
    @can_make(at, relief, roster) == before.can_make(at, relief, roster)
  }

  prove if asked is some(relief) {
    has_room_in(self, with_reliefs_before(@posts, at), at, relief)
      == before.has_room_for(at, relief)
  } by {
    if asked is some(relief) {
      room_ignores_reports(self, with_reliefs_before(@posts, at), before.posts, at, relief)
    }
  }
}
