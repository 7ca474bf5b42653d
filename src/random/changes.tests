// On random voyages, a change keeps the reliefs that still work, however late it comes.
import random
import time
import ../permissions
import ../post { Relief }
import ../samples { march, moment, World }
import ../seafarer { Readiness }
import ../voyage { Call }
import ./helpers/change { Change, restatements }
import ./helpers/voyages { pick, random_calls, random_facts, sail }

test "the rules on a save never refuse what a captain or the ship's people may do" (seed: u64) {
  var rng = random.new(seed)
  sail(seed, 40, (_, world) => {
    World { ship: was, roster, now } = world
    var allowed: List<Change> = [
      :recheck,
      :voyage(random_calls(edit rng, was, now)),
      :arrival,
      :departure,
    ]
    for at in 0..was.posts.size { allowed += [:sign_on(at), :sign_off(at)] }
    for each in allowed {
      var changed = copy world
      each.apply(edit changed) catch _ { continue }
      ship = changed.ship
      expect permissions.keeps_particulars(was, ship) and permissions.keeps_bookings(was, ship)
      expect permissions.keeps_contracts(was, ship, roster.seafarers, now)
      if each is :recheck {
        expect was.people().all(id => permissions.may_change(id, was, ship))
        expect was.people().all(id => permissions.may_recheck(id, was, ship, _ => false))
      }
    }
  })
}

test "a relief is only broken if it couldn't be booked again as it was" (seed: u64) {
  sail(seed, 25, (before, after) => {
    ship = after.ship
    for at, post in ship.posts {
      if before.ship.posts[at].relief is none { continue }
      broken = post.broken else continue
      expect not after.bookable(ship, at).any(relief => {
        relief.replacement == broken.replacement
          and relief.joins.map(joins => ship.calls[joins].id) == broken.joins?.id
          and ship.calls[relief.leaves].id == broken.leaves.id
      })
    }
  })
}

test "a change that alters no fact never stops a replacement from signing on" (seed: u64) {
  var rng = random.new(seed)
  sail(seed, 40, (_, after) => {
    world = after.later(1h * rng.below(36))
    for at in 0..world.ship.posts.size {
      var untouched = copy world.ship
      untouched.sign_on(at, world.roster, world.now) catch _ { continue }
      for each in restatements(world, at) + [Change.voyage(world.ship.calls)] {
        var changed = copy world
        each.apply(edit changed)
        expect changed.ship.posts[at].broken is none
        changed.ship.sign_on(at, world.roster, world.now)
      }
    }
  })
}

// Gives the post's replacement a tour that only just covers the overlap, and returns the voyage
// with the ship due sooner at their call. They're ready for that.
fn World.tempt_to_start_early(edit self, at: Size, booked: Relief, joins: Size) -> List<Call> {
  leaves_on = @ship.holder_leaves_on(at) else panic("the post has a relief")
  expect @roster.seafarers.update(booked.replacement, seafarer => {
    seafarer.tour_days = max(1, leaves_on.day_number() - time.date(booked.starts).day_number())
    seafarer.readiness = Readiness { from: march(1) }
  })

  var calls: List<Call> = copy @ship.calls
  calls[joins].arrives = if joins == 0 { moment(1, 0) } else { calls[joins - 1].departs + 1h }
  calls
}

test "an earlier start never breaks a relief, or makes it overdue" (seed: u64) {
  sail(seed, 25, (_, after) => {
    for at, post in after.ship.posts {
      booked = post.relief else continue
      joins = booked.joins else continue
      if booked.starts < after.now { continue }
      var world = copy after
      calls = world.tempt_to_start_early(at, booked, joins)
      for each in [Change.recheck_post(at), :voyage(calls)] + restatements(world, at) {
        each.apply(edit world)
        World { ship, roster, now } = world

        // The revision may join two visits, or break a late handover, which then keeps its bed.
        has_no_room = ship.posts[at].broken?.reason is some(:protected_pair | :no_bed)
        if each is :voyage(_) and has_no_room { break }
        expect ship.posts[at].relief is some(kept) and kept.starts <= booked.starts
        expect ship.why_overdue(at, roster, now) is none
      }
    }
  })
}

test "a change that would leave a relief alone now keeps it however late it comes" (seed: u64) {
  var rng = random.new(seed)
  sail(seed, 40, (_, world) => {
    longest_wait = pick(edit rng, [24, 240, 24_000])
    var prompt = copy world, late = world.later(1h * rng.below(longest_wait))
    drawn = random_facts(edit rng)
    drawn.apply(edit prompt) catch _ { return }
    drawn.apply(edit late)
    for at, post in prompt.ship.posts {
      if post.relief is some(relief) and relief.starts == world.ship.posts[at].relief?.starts {
        // One that's held back from an earlier start moves up to the present, once that would work.
        sooner = Relief { ..relief, starts: late.now }
        moves_up =
          late.now < relief.starts and late.ship.works_at_own_times(at, sooner, late.roster)
        expect late.ship.posts[at].relief == if moves_up { sooner } else { relief }
      }
    }

    expect permissions.keeps_bookings(world.ship, late.ship)
  })
}
