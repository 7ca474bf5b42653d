// On random voyages, the alternatives, extensions and plans are compared with trying everything.
import random
import time { Date }
import ../alternatives { Search }
import ../planner
import ../post { Post, Relief }
import ../samples { able_seafarer, march, moment, ports, sample_post, World }
import ../seafarer { Readiness, Seafarer }
import ../ship { Pair, Ship }
import ../voyage { Call }
import ./helpers/voyages { pick, port_codes, random_calls, random_seafarer, sail, sail_and_search }

test "the alternatives are the last of all that could be booked" (seed: u64) {
  var rng = random.new(seed)
  sail_and_search(seed, 12, world => {
    world.check_alternatives()
    world.later(1h * rng.below(120)).check_alternatives()
  })
}

fn World.check_alternatives(self) {
  people = @people()
  search = Search(@ship, people, @now)
  for at, post in @ship.posts {
    (offered, all) = (search.last_workable(at, search.qualified(at)), @bookable(@ship, at))
    expect offered.all(relief => all.has(relief))
    expect last_calls(offered, 99) == last_calls(all, 3)
    if post.successor is not none { continue }
    for relief in offered {
      alike = all.filter(each => each.joins == relief.joins)
      expect offered.count(each => each.joins == relief.joins)
        == min(Set.of(alike.map(each => each.replacement)).size, 3)
      expect alike.all(
        each => each.replacement != relief.replacement or each.leaves >= relief.leaves
      )
    }
  }
}

test "alternatives go by the latest call, then who was booked, then readiness" (seed: u64) {
  sail_and_search(seed, 8, after => {
    // With more people than can be offered, someone has to be left out.
    var world = copy after, rng = random.new(seed)
    for id in ["di", "ed", "flo"] { world.roster.seafarers.put(id, random_seafarer(edit rng)) }
    people = world.people()
    search = Search(world.ship, people, world.now)
    for at, post in world.ship.posts {
      if post.successor is not none { continue }
      all = world.bookable(world.ship, at)
      var expected = List<(Size?, Bool, Date)>()
      for joins in reverse last_calls(all, 3) {
        able = Set.of(all.filter(each => each.joins == joins).map(each => each.replacement))
        places = able.keys().map(id => world.place_in_line(post, joins, id))
        expected.extend(places.sorted_by(place => (place.1, place.2)).first_items(3))
      }

      offered = search.last_workable(at, search.qualified(at))
      expect offered.map(each => world.place_in_line(post, each.joins, each.replacement))
        == expected
    }
  })
}

// The call, whether they're new to the post, and since when they've been ready.
fn World.place_in_line(self, post: Post, joins: Size?, id: Str) -> (Size?, Bool, Date) {
  ready = @roster.seafarers.get(id)?.readiness else panic("everyone here is ready")
  (joins, post.relief?.replacement != id and post.broken?.replacement != id, ready.from)
}

// The last few calls at which these reliefs begin, or end if they've begun.
fn last_calls(reliefs: [Relief], count: Size) -> List<Size> {
  calls = Set.of(reliefs.map(relief => relief.joins else relief.leaves)).keys().sorted()
  copy calls.last_items(count)
}

// The order of the reliefs that an extension would allow: the earliest day to go home, the earliest
// call to leave at, the latest call to join at, and then whoever has been ready longest.
fn World.rank(self, post: Post, relief: Relief) -> (Date, Size, Int, Date) {
  free_at = max(@ship.calls[relief.leaves].arrives, relief.starts + post.handover())
  ready = @roster.seafarers.get(relief.replacement)?.readiness else panic("everyone here is ready")
  (time.date(free_at), relief.leaves, -(relief.joins else 0), ready.from)
}

test "an extension gets the holder home on the day that it says, and none does sooner" (seed: u64) {
  var rng = random.new(seed)
  sail_and_search(seed, 8, world => {
    world.check_extensions()
    world.later(1h * rng.below(120)).check_extensions()
  })
}

fn World.check_extensions(self) {
  people = @people()
  for at, post in @ship.posts {
    if post.relief is not none { continue }
    var extended = copy @ship
    extended.set_contract_limit(post.holder.seafarer, march(999), @roster, @now)
    all = @bookable(extended, at)
    search = Search(@ship, people, @now)
    soonest = search.soonest_if_extended(at, search.qualified(at))
    expect soonest?.leaves == all.map(relief => relief.leaves).min()
    expect soonest.map(relief => @rank(post, relief))
      == all.map(relief => @rank(post, relief)).min()
    if soonest is some(relief) { expect all.has(relief) }
  }
}

fn World.can_book_all(self, ship: Ship, posts: [Size]) -> Bool {
  at = posts.first() else return true
  for relief in @bookable(ship, at) {
    var booked = copy ship
    booked.book(at, relief.replacement, relief.joins, relief.leaves, @roster, @now)
    if @can_book_all(booked, posts[1..]) { return true }
  }

  false
}

fn World.check_plan(self) {
  plan = planner.plan(@ship, @people(), march(99), @now)
  var booked = copy @ship
  plan.book(edit booked, @roster, @now)
  expect plan.undecided.is_empty()

  var placed = List<Size>()
  for at in @ship.wanting_relief(march(99)) {
    expect (booked.posts[at].relief is none) == plan.unbooked.has(at)
    if plan.unbooked.has(at) {
      expect not @can_book_all(@ship, placed + [at])
    } else {
      placed.push(at)
    }
  }
}

test "a plan leaves a post out only if it can't be booked beside the more urgent ones" (seed: u64) {
  sail_and_search(seed, 6, world => world.check_plan())
}

test "a plan that any change to the ship overtakes is refused, or is as good as new" (seed: u64) {
  sail(seed, 20, (before, after) => {
    World { ship, roster, now } = after
    (people, due_by) = (after.people(), time.date(now + 24h * 6))
    var overtaken = copy ship, afresh = copy ship
    planner.plan(before.ship, people, due_by, now).book(edit overtaken, roster, now) catch _ {
      expect ship != before.ship
      return
    }

    planner.plan(ship, people, due_by, now).book(edit afresh, roster, now)
    expect overtaken == afresh
  })
}

// There are more people than the planner keeps, and they can all join in one port only. So one of
// the pair may need someone whose tour lasts until another visit.
test "a plan finds a pair's reliefs among many people with short tours" (seed: u64) {
  var rng = random.new(seed)
  posts = ["master", "mate"].map(code => sample_post(code, pick(edit rng, [2, 6, 20]), 20))
  var world = World(posts, [], 2, [Pair { first: 0, second: 1 }])
  world.ship.revise(random_calls(edit rng, world.ship, world.now), world.roster, world.now)
  for post in posts {
    world.roster.seafarers.put(post.holder.seafarer, Seafarer {
      ..able_seafarer(),
      ports: ports(port_codes),
    })
  }

  for port in port_codes {
    for number in 0..7 {
      world.roster.seafarers.put("ashore-{number}", Seafarer {
        ..able_seafarer(),
        tour_days: pick(edit rng, [1, 1, 1, 1, 2, 30]),
        ports: ports([port]),
        readiness: Readiness { from: march(pick(edit rng, [1, 1, 1, 4, 7])) },
      })
    }

    world.check_plan()
  }
}

// Those who have been ready longest are still resting when the ship comes in, and there are more of
// them than a search keeps.
test "the searches look past those whose rest would hold up the handover" (seed: u64) {
  var rng = random.new(seed)
  posts = ["master", "mate"].map(code => sample_post(code, pick(edit rng, [6, 20, 30]), 20))
  var world = World(posts, [])
  stays = [("suez", 5), ("colombo", 9)].map(((port, day)) => {
    Call { ..samples.call(port, day), departs: moment(day + rng.below(3), 12) }
  })

  world.ship.revise(stays, world.roster, world.now)
  for number in 0..7 {
    world.roster.seafarers.put("ashore-{number}", Seafarer {
      ..able_seafarer(),
      readiness: Readiness { from: march(-number) },
      rest_days: 4 + min(number / 2, 1 + rng.below(2)),
      signed_off_on: march(0),
    })
  }

  world.check_plan()
  world.check_extensions()
}
