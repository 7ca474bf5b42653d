// What happens in port: the ship arrives and departs, and people sign on and off.
part of ship

// The ship is where its captain says that it is, and not where the clock would put it.
pub fn Ship.arrive(edit self, call_id: Str) {
  claim succeeds == (@calls.size > 0 and @calls[0].id == call_id)
  claim identical(self, Ship { ..old self, is_in_port: succeeds or old @is_in_port })

  if not (@calls.first() is some(next) and next.id == call_id) { fail Refusal.not_next_call }
  @is_in_port = true
}

pub fn Ship.depart(edit self, call_id: Str, roster: Roster, now: Moment) {
  claim if succeeds { @can_make_all(roster) }
  claim if succeeds {
    carries_reliefs_over(old self, self, roster, now, is_revision: false)
  }

  // **The ship sails,** whatever is booked, and just the call that it was at leaves the voyage.
  claim succeeds == (old @is_in_port and (old @calls)[0].id == call_id)
  claim if succeeds { not @is_in_port and @calls == (old @calls)[1..] }

  // **A sign-off outlasts its call.** Just those of this visit are kept, for any call that goes on
  // with it, even one that's entered later.
  claim if fails { identical(self, old self) }
  claim if succeeds {
    @last_call == (old @calls)[0] and every at in 0..@posts.size {
      signed_off = has_signed_off((old @posts)[at], old @calls, old @last_call)
      @posts[at].was_relieved_last_visit == signed_off and not @posts[at].was_relieved_here
    }
  }

  if not @is_in_port or @calls[0].id != call_id { fail Refusal.not_in_port }
  change_facts(edit self, :departure, roster, now, ship => {
    continues_visit = ship.continues_visit()
    for edit post in ship.posts {
      post.was_relieved_last_visit = post.was_relieved_this_visit(continues_visit)
      post.was_relieved_here = false
    }

    ship.is_in_port = false
    ship.last_call = ship.calls[0]
    ship.calls = copy ship.calls[1..]
  })
}

// The replacement has arrived. Their contract and the handover start now, and the holder stays
// responsible. It's refused if they've come too late for the relief as it's booked, or on a day
// when they aren't ready or rested, or if they haven't left their last ship.
pub fn Ship.sign_on(edit self, at: Size, roster: Roster, now: Moment) {
  require at < @posts.size
  claim if fails { identical(self, old self) }
  claim if succeeds {
    @is_in_port
      and @posts[at].successor is some(successor)
      and successor.since == now
      and (old @posts[at]).relief?.replacement == successor.contract.seafarer
  }

  // **A new contract is one tour long,** counted from the day that they really sign on.
  claim if succeeds {
    @posts[at].successor is some(successor)
      and roster.seafarers.row(successor.contract.seafarer) is some(joiner)
      and successor.contract.ends.day_number() == time.date(now).day_number() + joiner.tour_days
  }

  // **Nobody joins on a day that they didn't give,** even if the ship is early or late.
  claim if succeeds {
    @posts[at].successor is some(successor)
      and roster.seafarers.row(successor.contract.seafarer)?.readiness is some(ready)
      and ready.from <= time.date(now) <= (ready.until else time.date(now))
  }

  // **Nobody signs on before their rest is over,** or while they're aboard another ship.
  claim if succeeds {
    @posts[at].successor is some(successor)
      and roster.locate(successor.contract.seafarer) is :ashore
      and roster.seafarers.row(successor.contract.seafarer) is some(joiner)
      and relief_rules.has_rested(joiner, time.date(now).day_number())
  }

  claim if succeeds { permissions.keeps_bookings(old self, self) }
  claim if succeeds {
    permissions.keeps_contracts(old self, self, roster.seafarers, now)
  }

  // It's accepted if they're ashore, and the relief would still work with the handover starting
  // now.
  claim if @is_in_port and (old @posts[at]).relief is some(was) and was.joins == 0 {
    is_ashore = roster.locate(was.replacement) is :ashore
    if is_ashore and (old self).can_make(at, Relief { ..was, starts: now }, roster) { succeeds }
  }

  // A late one is accepted only then, so a sign-on and a change agree on which reliefs still work.
  claim if succeeds and (old @posts[at]).relief is some(was) and was.starts <= now {
    if (old self).can_make(at, was, roster) {
      (old self).can_make(at, Relief { ..was, starts: now }, roster)
    }
  }

  // They join where they were booked to, and the rest of the relief stands and still works.
  claim if succeeds {
    (old @posts[at]).relief is some(was)
      and was.joins == 0
      and @posts[at].relief is some(relief)
      and relief.leaves == was.leaves
      and @can_make(at, relief, roster)
      and @posts[at].holder == (old @posts[at]).holder
  }

  claim every other in 0..@posts.size {
    other == at or identical(@posts[other], (old @posts)[other])
  }

  post = @posts[at]
  if post.successor is not none { fail Refusal.handover_under_way }
  if not @is_in_port { fail Refusal.not_in_port }
  booked = post.relief else fail Refusal.not_booked_here
  if booked.joins != 0 { fail Refusal.not_booked_here }
  if roster.locate(booked.replacement) is not :ashore { fail Refusal.not_relieved }

  holder = roster.record(post.holder.seafarer)
  replacement = roster.record(booked.replacement)
  ends = time.date(now).plus_days(replacement.tour_days) else panic("the calendar has years left")
  successor = Successor { contract: Contract { seafarer: booked.replacement, ends }, since: now }
  relief = Relief { ..booked, joins: none, starts: now }
  joined = Post { ..post, successor, relief }
  if obstacles.obstacle(relief, joined, @voyage(), holder, replacement, :by_own_times)
      is some(reason) {
    fail reason
  }

  if not replacement.is_ready_on(time.date(now)) { fail Refusal.not_ready }
  if not replacement.is_rested_on(time.date(now)) { fail Refusal.not_rested }
  @posts[at] = joined
}

// Whether the ship is in a port that this seafarer may use, at a call that allows a crew change.
spec fn Ship.can_put_ashore(self, id: Str, roster: Roster) -> Bool {
  @is_in_port
    and @calls[0].allows_crew_change
    and roster.seafarers.row(id) is some(seafarer)
    and seafarer.ports.has(@calls[0].port)
}

// The holder goes home, and the post passes to their replacement in the same step.
pub fn Ship.sign_off(edit self, at: Size, roster: Roster, now: Moment) {
  require at < @posts.size
  claim if fails { identical(self, old self) }

  // **Nobody leaves early.** The ship is in a port that the holder may use, and whoever takes over
  // has been aboard for the whole handover.
  claim if succeeds {
    @can_put_ashore((old @posts[at]).holder.seafarer, roster)
      and (old @posts[at]).successor is some(successor)
      and successor.since + @posts[at].handover() <= now
      and @posts[at].holder == successor.contract
      and @posts[at].was_relieved_here
  }

  // **Nobody takes over past their own limit,** however late the ship is.
  claim if succeeds { time.date(now) <= @posts[at].holder.ends }

  // **Nobody is kept aboard.** It's accepted at the call that's booked, once the handover is over,
  // if the replacement's contract isn't.
  claim if (old @posts[at]).successor is some(successor) and (old @posts[at]).relief?.leaves == 0 {
    is_over = successor.since + @posts[at].handover() <= now
    succeeds
      == (is_over
        and time.date(now) <= successor.contract.ends
        and @can_put_ashore((old @posts[at]).holder.seafarer, roster))
  }

  claim if succeeds {
    (old @posts[at]).relief?.leaves == 0
      and @posts[at].successor is none
      and @posts[at].relief is none
  }

  // **A pair never goes home together.** No partner has signed off in this visit.
  claim if succeeds {
    every pair in @pairs {
      if pair.first == at or pair.second == at {
        partner = if pair.first == at { pair.second } else { pair.first }
        not has_signed_off(@posts[partner], @calls, @last_call)
      }
    }
  }

  claim every other in 0..@posts.size {
    other == at or identical(@posts[other], (old @posts)[other])
  }

  post = @posts[at]
  successor = post.successor else fail Refusal.replacement_not_aboard
  if not @is_in_port { fail Refusal.not_in_port }
  if post.relief?.leaves != 0 { fail Refusal.not_booked_here }
  holder = roster.record(post.holder.seafarer)
  if obstacles.leaving_obstacle(@calls[0], holder) is some(reason) { fail reason }
  if now < successor.since + post.handover() { fail Refusal.handover_not_over }
  if successor.contract.ends < time.date(now) { fail Refusal.replacement_past_contract_limit }
  edit relieved = @posts[at]
  relieved.holder = successor.contract
  relieved.successor = none
  relieved.relief = none
  relieved.was_relieved_here = true
}

// Gives up a handover that's under way. The replacement goes ashore, and the holder stays.
pub fn Ship.call_off(edit self, at: Size, roster: Roster) {
  require at < @posts.size
  claim if fails { identical(self, old self) }

  // **Nobody is put ashore just anywhere.** It's accepted exactly where the replacement may leave.
  claim succeeds
    == ((old @posts[at]).successor is some(successor)
      and (old self).can_put_ashore(successor.contract.seafarer, roster))
  claim if succeeds {
    alone = Post { ..old @posts[at], successor: none, relief: none, broken: none }
    identical(@posts, (old @posts).with_item_at(at, alone))
  }

  post = @posts[at]
  successor = post.successor else fail Refusal.replacement_not_aboard
  if not @is_in_port { fail Refusal.not_in_port }
  if not @calls[0].allows_crew_change { fail Refusal.no_crew_change }
  replacement = roster.record(successor.contract.seafarer)
  if not replacement.ports.has(@calls[0].port) { fail Refusal.replacement_not_permitted }
  @posts[at].successor = none
  @posts[at].relief = none
  @posts[at].broken = none
}
