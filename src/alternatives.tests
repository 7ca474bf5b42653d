import ./samples { able_seafarer, call, march, moment, ports, sample_post, World }
import ./voyage { Call }

fn last_workable(world: World, at: Size) -> List<Text> {
  people = world.people()
  search = Search(world.ship, people, world.now)
  search.last_workable(at, search.qualified(at)).map(relief => world.described(relief))
}

test "the alternatives are the last calls within the contract, each with the shortest overlap" {
  world = World([sample_post("mate", 6, 25), sample_post("master", 24, 25)], ["ann"])
  expect last_workable(world, 0)
    == ["ann colombo colombo", "ann suez suez", "ann rotterdam rotterdam"]
  expect last_workable(world, 1) == ["ann suez colombo", "ann rotterdam suez"]
}

test "the alternatives go around the reliefs that are booked, and offer a post's own first" {
  var world = World([sample_post("mate", 6, 25), sample_post("cook", 6, 25)], ["ann", "bo", "cy"])
  world.ship.book(0, "cy", 1, 2, world.roster, world.now)
  expect last_workable(world, 1) == ["ann rotterdam rotterdam", "bo rotterdam rotterdam"]
  expect last_workable(world, 0)[..3]
    == ["cy colombo colombo", "ann colombo colombo", "bo colombo colombo"]
}

test "the three who are offered are whoever was booked, and then those who've been ready longest" {
  var world = World([sample_post("mate", 6, 5)], [])
  for (id, from) in [("ann", -3), ("bo", -9), ("cy", 1), ("di", -20), ("ed", -5)] {
    world.make_ready(id, from)
  }

  expect last_workable(world, 0) == ["di", "bo", "ed"].map(id => "{id} rotterdam rotterdam")

  // They come first even after their relief has broken.
  world.ship.book(0, "cy", 0, 0, world.roster, world.now)
  expect last_workable(world, 0) == ["cy", "di", "bo"].map(id => "{id} rotterdam rotterdam")
  world.ship.revise([call("suez", 3)], world.roster, world.now)
  expect last_workable(world, 0) == ["cy", "di", "bo"].map(id => "{id} suez suez")
}

test "someone who can't get home within their contract is shown the soonest way after it" {
  var world = World([sample_post("mate", 6, 9)], ["ann"])
  world.roster.seafarers.put("mate", Seafarer {
    ..able_seafarer(),
    ports: ports(["colombo", "singapore"]),
  })

  expect last_workable(world, 0) == []
  people = world.people()
  search = Search(world.ship, people, world.now)
  soonest = search.soonest_if_extended(0, search.qualified(0)) else panic("there's a way")
  expect world.described(soonest) == "ann colombo colombo"
}

test "with the replacement aboard, the alternatives are the last calls at which to leave" {
  var world = World([sample_post("mate", 24, 25)], ["ann"])
  world.ship.book(0, "ann", 0, 1, world.roster, world.now)
  world.ship.arrive("rotterdam")
  world.ship.sign_on(0, world.roster, moment(2, 9))
  expect last_workable(world, 0) == ["ann aboard colombo", "ann aboard suez"]

  later = [12, 14, 16, 18].map(day => Call { ..call("suez", day), id: "suez-{day}" })
  world.ship.revise([call("rotterdam", 2)] + later, world.roster, world.now)
  expect last_workable(world, 0) == [18, 16, 14].map(day => "ann aboard suez-{day}")
}

test "a handover that's under way can't be stretched into a bed that's booked for another" {
  var world = World([sample_post("mate", 24, 25), sample_post("cook", 6, 25)], ["ann", "bo"])
  world.ship.book(0, "ann", 0, 1, world.roster, world.now)
  world.ship.book(1, "bo", 2, 2, world.roster, world.now)
  world.ship.arrive("rotterdam")
  world.ship.sign_on(0, world.roster, moment(2, 9))
  expect last_workable(world, 0) == ["ann aboard suez"]
}
