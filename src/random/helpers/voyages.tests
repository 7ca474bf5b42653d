// Sails small random ships through random changes, for the tests in the folder above.
import random { Rng }
import time
import ../../names { Code }
import ../../post { Post }
import ../../roster { Whereabouts }
import ../../samples { march, ports, sample_post, World }
import ../../seafarer { Readiness, Seafarer }
import ../../ship { Pair, Ship }
import ../../voyage { Call }
import ./change { Change }

pub const port_codes: List<Code> = ["aden", "busan", "cork"]
const call_ports: List<Code> = ["aden", "aden", "busan", "aden", "cork"]
const post_codes: List<Code> = ["master", "mate", "cook"]
const ashore: List<Text> = ["ann", "bo", "cy"]

pub fn pick<T: Copy>(edit rng: Rng, choices: [T]) -> T { choices[rng.below(choices.size)] }

fn everyone() -> List<Text> { post_codes.map(code => Text(code)) + ashore }

pub fn random_seafarer(edit rng: Rng) -> Seafarer {
  from = pick(edit rng, [1, 1, 1, 4, 7])
  var permitted = List<Code>()
  for code in port_codes {
    if rng.below(4) > 0 { permitted.push(code) }
  }

  Seafarer {
    name: "Random",
    tour_days: pick(edit rng, [3, 30, 30, 30]),
    certificates: Map.of_pairs([("deck", march(pick(edit rng, [36, 99, 99, 99])))]),
    ports: ports(permitted),
    readiness: Readiness { from: march(from), until: march(from + pick(edit rng, [3, 99, 99])) },
  }
}

// Up to five calls after the one that the ship is in. Each keeps its port from one voyage to the
// next, but may be left out or moved. So calls at one port are sometimes one visit, and sometimes
// not.
pub fn random_calls(edit rng: Rng, ship: Ship, now: Moment) -> List<Call> {
  var calls = copy ship.calls.first_items(if ship.is_in_port { 1 } else { 0 })
  var free_from = max(now, calls.first()?.departs else now)
  for number in 0..5 {
    if rng.below(5) == 0 or calls.any(call => call.id == "c{number}") { continue }
    arrives = free_from + 1h * pick(edit rng, [10, 10, 23, 24, 30, 50])
    free_from = arrives + 1h * pick(edit rng, [6, 12, 30])
    port = call_ports[number]
    allows_crew_change = rng.below(8) > 0
    calls.push(Call { id: "c{number}", port, arrives, departs: free_from, allows_crew_change })
  }

  calls
}

fn random_world(edit rng: Rng) -> World {
  var posts = List<Post>()
  for code in post_codes {
    posts.push(sample_post(code, pick(edit rng, [2, 6, 20]), 4 + rng.below(10)))
  }

  pairs: List<Pair> = [Pair { first: 0, second: 1 }, Pair { first: 2, second: 1 }]
  var world = World(posts, [], 1 + rng.below(2), copy pairs[..rng.below(3)])
  for id in everyone() { world.roster.seafarers.put(id, random_seafarer(edit rng)) }
  world.ship.revise(random_calls(edit rng, world.ship, world.now), world.roster, world.now)
  world
}

// Any change of facts but a revision.
pub fn random_facts(edit rng: Rng) -> Change {
  id = pick(edit rng, everyone())
  choices: List<Change> = [
    :record(id, random_seafarer(edit rng)),
    :contract_limit(id, march(1 + rng.below(40))),
    :beds(3 + rng.below(3)),
    :handover(rng.below(3), 1 + rng.below(30)),
    :departure,
  ]
  pick(edit rng, choices)
}

// Makes one change, which may be refused.
fn World.take_step(edit self, edit rng: Rng) {
  (at, id) = (Size(rng.below(3)), pick(edit rng, everyone()))
  drawn: Change = match rng.below(12) {
    0 => :voyage(random_calls(edit rng, @ship, @now))
    1 => :record(id, random_seafarer(edit rng))
    2 => :contract_limit(id, time.date(@now + 24h * rng.below(9)))
    3 => if rng.below(2) == 0 {
      :beds(3 + rng.below(3))
    } else {
      :handover(at, pick(edit rng, [2, 6, 20, 60]))
    }
    4 => if rng.below(2) == 0 { :cancellation(at) } else { :call_off(at) }
    5 | 6 => :booking(at, rng.choice(@bookable(@ship, at)) else return)
    7 | 8 => {
      @now += 1h * rng.below(7)
      if @ship.posts[at].successor is none { :sign_on(at) } else { :sign_off(at) }
    }
    else => return @sail_on(edit rng)
  }

  drawn.apply(edit self)
}

// Arrives and signs on most of those who are due, or signs off most of those who are, and departs.
fn World.sail_on(edit self, edit rng: Rng) {
  call = copy (@ship.calls.first() else return)
  if not @ship.is_in_port {
    @now = max(@now, call.arrives)
    @ship.arrive(call.id)
    for at in 0..3 {
      if rng.below(5) > 0 {
        @ship.sign_on(at, @roster, @now) catch _ {}
      }
    }

    return
  }

  @now = max(@now, call.departs)
  at = @ship.posts.find_where(post => post.successor is not none and post.relief?.leaves == 0)
  if at is some(due) and rng.below(5) > 0 { return @ship.sign_off(due, @roster, @now) }
  @ship.depart(call.id, @roster, @now)
}

// Calls `look` with the world before and after each step.
pub fn sail(seed: u64, steps: Int, look: fn(World, World)) {
  var rng = random.new(seed)
  var world = random_world(edit rng)
  for _ in 0..steps {
    before = copy world
    world.take_step(edit rng) catch _ { expect world.ship == before.ship }
    look(before, world)
  }
}

// Calls `look` with the world after each step, and again with people in their rest, and then with
// next tours too. Those are kept off the voyage itself, which would seldom get as far as a
// sign-off.
pub fn sail_and_search(seed: u64, steps: Int, look: fn(World)) {
  var rng = random.new(seed)
  sail(seed, steps, (_, after) => {
    look(after)
    var world = copy after
    for id in ashore {
      expect world.roster.seafarers.update(id, seafarer => {
        seafarer.rest_days = rng.below(8)
        seafarer.signed_off_on = march(0)
      })
    }

    world.ship.recheck(world.roster, world.now)
    look(world)
    for id in everyone() {
      world.roster.whereabouts[id] = world.random_whereabouts(edit rng, id)
    }

    world.ship.recheck(world.roster, world.now)
    for post in world.ship.posts {
      if post.relief is none { world.roster.whereabouts[post.holder.seafarer] = :aboard }
    }

    look(world)
  })
}

fn World.random_whereabouts(self, edit rng: Rng, id: Str) -> Whereabouts {
  next_starts = @now + 1h * rng.below(240)
  if @ship.post_held_by(id) is not none { return :booked_elsewhere(next_starts) }
  if @ship.people_aboard().has(id) { return :aboard }
  :leaving(time.date(@now + 24h * (rng.below(6) - 2)))
}

test "the random voyages reach sign-offs, and handovers that have lost their port" {
  var sign_offs = 0, stranded = 0
  for seed in 0..100 {
    sail(u64(seed), 40, (before, after) => {
      for at, post in after.ship.posts {
        was = before.ship.posts[at]
        if post.holder.seafarer != was.holder.seafarer { sign_offs += 1 }
        if post.successor is not none and post.broken is not none and was.broken is none {
          stranded += 1
        }
      }
    })
  }

  expect sign_offs >= 20 and stranded >= 20
}
