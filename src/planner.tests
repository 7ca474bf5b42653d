import ./names { Code }
import ./samples { able_seafarer, call, march, moment, ports, sample_post, World }
import ./seafarer { Readiness, Seafarer }
import ./ship { Pair }
import ./voyage { Call }

fn World.plan(self, steps: Int = usual_steps) -> Plan {
  plan(@ship, @people(), @ship.horizon(@now), @now, steps)
}

// Each pairing as "post replacement joins leaves".
fn World.pairings(self) -> List<Text> {
  @plan().pairings.map(each => "{@ship.posts[each.at].code} {@described(each.relief)}")
}

fn World.permit(edit self, id: Str, codes: [Code]) {
  @roster.seafarers.put(id, Seafarer { ..able_seafarer(), ports: ports(codes) })
}

test "only those who are due are relieved, as late as their contracts and the beds allow" {
  posts = [sample_post("mate", 6, 26), sample_post("cook", 6, 25), sample_post("bosun", 6, 28)]
  expect World(posts, ["ann", "bo", "cy"]).pairings()
    == ["cook ann colombo colombo", "mate bo suez suez"]
}

test "a plan takes whoever was booked, or else whoever has been ready longest" {
  var world = World([sample_post("mate", 6, 25)], [])
  for (id, from) in [("ann", -3), ("bo", -9), ("cy", 1)] { world.make_ready(id, from) }
  expect world.pairings() == ["mate bo colombo colombo"]
  world.ship.book(0, "cy", 2, 2, world.roster, world.now)
  world.ship.revise([call("suez", 10), call("singapore", 27)], world.roster, world.now)
  expect world.pairings() == ["mate cy suez suez"]
}

test "an earlier choice gives up its replacement to a post that has no other" {
  var world = World([sample_post("cook", 6, 24), sample_post("mate", 6, 25)], ["ann", "bo"], 2)
  world.permit("mate", ["rotterdam"])
  world.permit("bo", ["colombo"])
  expect world.pairings() == ["cook bo colombo colombo", "mate ann rotterdam rotterdam"]
}

test "when a protected pair's replacements can only join together, one hands over at sea" {
  posts = [sample_post("master", 6, 24), sample_post("mate", 6, 25)]
  var world = World(posts, ["ann", "bo"], 2, [Pair { first: 0, second: 1 }])
  for id in ["ann", "bo"] { world.permit(id, ["suez"]) }
  expect world.pairings() == ["master ann suez suez", "mate bo suez colombo"]
}

test "a pair's second handover is stretched past every call of the first one's visit" {
  posts = [sample_post("master", 6, 24), sample_post("mate", 6, 25)]
  var world = World(posts, ["ann", "bo"], 2, [Pair { first: 0, second: 1 }])
  terminals = [10, 11, 12].map(day => Call { ..call("suez", day), id: "suez-{day}" })
  world.ship.revise(
    terminals + [call("colombo", 20), call("singapore", 27)],
    world.roster,
    world.now,
  )
  for id in ["ann", "bo"] {
    expect world.roster.seafarers.update(id, one => one.readiness = Readiness {
      from: march(1),
      until: march(10),
    })
  }

  expect world.pairings() == ["master ann suez-10 suez-10", "mate bo suez-10 colombo"]
}

test "a plan looks past those whose tours are too short to keep a pair apart" {
  posts = [sample_post("master", 6, 24), sample_post("mate", 6, 25)]
  var world = World(posts, [], 2, [Pair { first: 0, second: 1 }])
  for (id, tour_days) in [("ann", 9), ("bo", 9), ("cy", 9), ("di", 90)] {
    world.roster.seafarers.put(id, Seafarer {
      ..able_seafarer(),
      tour_days,
      ports: ports(["suez"]),
    })
  }

  expect world.pairings() == ["master ann suez suez", "mate di suez colombo"]
}

test "a plan looks past those whose rest would keep the only bed until the next call" {
  var world = World([sample_post("mate", 6, 20), sample_post("cook", 6, 20)], ["ed"])
  for id in ["ann", "bo", "cy", "di"] {
    world.roster.seafarers.put(id, Seafarer {
      ..able_seafarer(),
      rest_days: 9,
      signed_off_on: march(1),
    })
  }

  overnight = Call { ..call("suez", 10), departs: moment(11, 2) }
  world.ship.revise([overnight, call("colombo", 20)], world.roster, world.now)
  expect world.pairings() == ["mate ann colombo colombo", "cook ed suez suez"]
}

test "the most urgent post gets the only replacement, and a search that gives up says so" {
  world = World([sample_post("mate", 6, 26), sample_post("cook", 6, 25)], ["ann"])
  expect world.pairings() == ["cook ann colombo colombo"]
  expect world.plan().unbooked == [0] and world.plan().undecided == []
  expect world.plan(steps: 0).unbooked == [] and world.plan(steps: 0).undecided == [0]
}

test "a handover that has lost its port is ended first, which frees its bed" {
  var world = World([sample_post("mate", 24, 25), sample_post("cook", 6, 24)], ["ann", "bo"])
  world.ship.book(0, "ann", 0, 1, world.roster, world.now)
  world.ship.arrive("rotterdam")
  world.now = moment(2, 9)
  world.ship.sign_on(0, world.roster, world.now)
  var calls = copy world.ship.calls
  calls[1].id = "suez-2"
  world.ship.revise(calls, world.roster, world.now)
  expect world.pairings() == ["mate ann aboard suez-2", "cook bo colombo colombo"]
}

test "a handover that's under way is stretched if its partner can only leave at the next port" {
  posts = [sample_post("master", 24, 25), sample_post("mate", 6, 25)]
  var world = World(posts, ["ann", "bo"], 2, [Pair { first: 0, second: 1 }])
  world.permit("mate", ["suez"])
  world.ship.book(0, "ann", 0, 2, world.roster, world.now)
  world.ship.arrive("rotterdam")
  world.now = moment(2, 9)
  world.ship.sign_on(0, world.roster, world.now)
  var calls = copy world.ship.calls
  calls[2].id = "colombo-2"
  world.ship.revise(calls, world.roster, world.now)
  expect world.pairings() == ["master ann aboard colombo-2", "mate bo suez suez"]
}

test "a plan is out of date once its post has been booked by hand, or has a new holder" {
  var world = World([sample_post("mate", 6, 25)], ["ann", "bo"])
  found = world.plan()
  world.ship.book(0, "bo", 0, 0, world.roster, world.now)
  if each(false, true) {
    world.ship.arrive("rotterdam")
    world.ship.sign_on(0, world.roster, moment(2, 8))
    world.ship.sign_off(0, world.roster, moment(2, 14))
  }

  expect found.book(edit world.ship, world.roster, world.now) fails :plan_outdated
}
