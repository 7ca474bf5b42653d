// These tests break each rule in `State.rules` on purpose. The routes never do, so nothing else
// would notice if a rule were weakened or removed.
import ./samples { call, march, moment, passes_rules, ports, sample_post, World }
import ./seafarer { Readiness }
import ./ship { Pair }

// The ship is in Rotterdam, and the master is its captain. Ann is booked to relieve the mate at
// Suez, Cy has come aboard to relieve the cook here, and Di is booked to join here for the bosun.
// Ed was to relieve the purser, but that has broken. Bo is ashore.
fn in_rotterdam() -> World {
  posts = ["master", "mate", "cook", "bosun", "purser"].map(code => sample_post(code, 6, 25))
  var world = World(posts, ["ann", "bo", "cy", "di", "ed"], 3)
  for (at, id, joins, leaves) in [
    (1, "ann", 1, 1),
    (2, "cy", 0, 0),
    (3, "di", 0, 1),
    (4, "ed", 2, 2),
  ] {
    world.ship.book(at, id, joins, leaves, world.roster, world.now)
  }

  world.ship.set_contract_limit("purser", march(15), world.roster, world.now)
  world.ship.arrive("rotterdam")
  world.ship.sign_on(2, world.roster, moment(2, 8))
  world
}

const now = moment(2, 15)
const users: List<Text> = ["office", "master", "mate", "ann", "bo"]

// Returns whether the rules let that user make this edit.
fn is_allowed(user_id: Str, make_edit: fn(edit State, edit Ship)) -> Bool {
  is_allowed_in(in_rotterdam(), user_id, make_edit)
}

fn is_allowed_in(take world: World, user_id: Str, make_edit: fn(edit State, edit Ship)) -> Bool {
  var before = State { seafarers: world.roster.seafarers }
  before.ships.put("tern", world.ship)

  var after = copy before
  make_edit(edit after, edit world.ship)
  if after.ships.has("tern") { after.ships.put("tern", world.ship) }
  passes_rules(user_id, before, after, now)
}

fn who_may(make_edit: fn(edit State, edit Ship)) -> List<Text> {
  users.filter(user => is_allowed(user, (state, ship) => make_edit(edit state, edit ship)))
}

// Its people have nothing to do with any other ship.
fn State.for_tern(self) -> Roster { @roster("tern", []) }

fn State.edit_record(edit self, id: Str, change: fn(edit Seafarer)) {
  expect @seafarers.update(id, seafarer => change(edit seafarer))
}

test "only a crewing officer changes papers" {
  user = each("office", "master", "bo")
  expect is_allowed(user, (state, _) => state.edit_record("bo", bo => bo.tour_days = 1))
    == (user == "office")
  expect is_allowed(user, (state, _) => state.edit_record("bo", bo => bo.rest_days = 1))
    == (user == "office")
}

test "only a sign-off changes the day of someone's last one, and only to today" {
  (user, id) = (each("office", "master"), each("cook", "master", "cy"))
  (day, signs_off) = (each(1, 2), each(true, false))
  allowed = is_allowed(user, (state, ship) => {
    if signs_off { ship.sign_off(2, state.for_tern(), now) }
    state.edit_record(id, one => one.signed_off_on = march(day))
  })

  expect allowed == (id == "cook" and day == 2 and signs_off)
}

test "only a seafarer or a crewing officer gives their readiness" {
  user = each("office", "master", "ann", "bo")
  readiness = each(some(Readiness { from: march(5) }), none)
  allowed = is_allowed(user, (state, _) => state.edit_record("bo", bo => bo.readiness = readiness))
  expect allowed == (user == "office" or user == "bo")
}

test "a captain only clears the readiness of someone who goes home" {
  (id, signs_off) = (each("cook", "mate", "ann", "cy"), each(true, false))
  readiness = each(none, some(Readiness { from: march(1), until: march(99) }))
  allowed = is_allowed("master", (state, ship) => {
    if signs_off { ship.sign_off(2, state.for_tern(), now) }
    state.edit_record(id, one => one.readiness = readiness)
    ship.recheck(state.for_tern(), now)
  })

  expect allowed == (id == "cook" and signs_off and readiness is none)
}

test "a captain can't clear the dates that someone who goes home has given for a later tour" {
  var world = in_rotterdam()
  (from, expected) = each((2, true), (3, false))
  world.make_ready("cook", from)
  allowed = is_allowed_in(world, "master", (state, ship) => {
    ship.sign_off(2, state.for_tern(), now)
    state.edit_record("cook", cook => cook.readiness = none)
  })

  expect allowed == expected
}

test "only a crewing officer books, moves or cancels a relief" {
  expect who_may((state, ship) => ship.book(0, "bo", 2, 2, state.for_tern(), now)) == ["office"]
  expect who_may((state, ship) => ship.book(1, "bo", 1, 1, state.for_tern(), now)) == ["office"]
  expect who_may((state, ship) => ship.book(1, "ann", 0, 1, state.for_tern(), now)) == ["office"]
  expect who_may((state, ship) => ship.book(1, "ann", 1, 2, state.for_tern(), now)) == ["office"]
  expect who_may((state, ship) => ship.book(2, "cy", none, 1, state.for_tern(), now)) == ["office"]
  expect who_may((state, ship) => ship.cancel(1, state.for_tern())) == ["office"]
  expect who_may((state, ship) => ship.call_off(2, state.for_tern())) == ["office"]
}

test "only a crewing officer dismisses a broken relief, or books it again" {
  expect who_may((state, ship) => ship.cancel(4, state.for_tern())) == ["office"]
  expect who_may((state, ship) => ship.book(4, "ed", 1, 1, state.for_tern(), now)) == ["office"]
}

test "a move can't be passed off as a break" {
  (id, joins, leaves) = each(("bo", 1, 1), ("ann", 0, 1), ("ann", 1, 2))
  allowed = who_may((state, ship) => {
    ship.book(1, id, joins, leaves, state.for_tern(), now)
    ship.revise([ship.calls[0]], state.for_tern(), now)
  })

  expect allowed == ["office"]
}

test "only a crewing officer changes the beds or a contract limit, or removes a ship" {
  expect who_may((state, ship) => ship.set_beds(9, state.for_tern(), now)) == ["office"]
  expect who_may((state, _) => _ = state.ships.remove("tern")) == ["office"]
  for id in ["master", "cy"] {
    expect who_may((state, ship) => ship.set_contract_limit(id, march(26), state.for_tern(), now))
      == ["office"]
  }
}

test "only a crewing officer changes the length of a handover, whatever the post has booked" {
  at = each(0..5)
  expect who_may((state, ship) => ship.set_handover(at, 2, state.for_tern(), now)) == ["office"]
}

test "a contract limit can't be changed along with a sign-on or a sign-off" {
  id = each("cy", "di")
  allowed = who_may((state, ship) => {
    if id == "di" {
      ship.sign_on(3, state.for_tern(), now)
    } else {
      ship.sign_off(2, state.for_tern(), now)
    }

    ship.set_contract_limit(id, march(200), state.for_tern(), now)
  })

  expect allowed == ["office"]
}

test "the captain can't backdate a sign-on" {
  expect who_may((state, ship) => ship.sign_on(3, state.for_tern(), now - 1h)) == ["office"]
}

test "only a crewing officer or the captain revises the voyage, or records what happens" {
  both: List<Text> = ["office", "master"]
  expect who_may((state, ship) => ship.revise([ship.calls[0]], state.for_tern(), now)) == both
  expect who_may((state, ship) => ship.depart("rotterdam", state.for_tern(), now)) == both
  expect who_may((state, ship) => ship.sign_on(3, state.for_tern(), now)) == both
  expect who_may((state, ship) => ship.sign_off(2, state.for_tern(), now)) == both
}

test "only a crewing officer or the captain records an arrival" {
  var world = in_rotterdam()
  world.ship.depart("rotterdam", world.roster, now)
  expect users.filter(user => is_allowed_in(copy world, user, (_, ship) => ship.arrive("suez")))
    == ["office", "master"]
}

test "the captain can't swap the ship for one with other particulars" {
  var world = World([sample_post("master", 6, 25), sample_post("mate", 6, 25)], [])
  var name = "Tern", posts = copy world.ship.posts, captain_post: Size = 0, pairs = List<Pair>()
  change = each("none", "name", "captain", "pairs", "posts", "code", "certificates", "handover")
  match change {
    "name" => name = "Gull"
    "captain" => captain_post = 1
    "pairs" => pairs.push(Pair { first: 0, second: 1 })
    "posts" => posts.truncate(1)
    "code" => posts[1].code = "bosun"
    "certificates" => posts[1].certificates = []
    "handover" => posts[1].handover_hours = 1
    else => {}
  }

  swapped = Ship(name, world.ship.beds, posts, captain_post, pairs)
  expect is_allowed_in(world, "master", (_, ship) => ship = swapped) == (change == "none")
}

test "a ship's own people may have its reliefs checked again, which can break one" {
  var changed = in_rotterdam()
  changed.make_ready("ann", 11)
  expect who_may((_, ship) => ship.recheck(changed.roster, now))
    == ["office", "master", "mate", "ann"]
}

test "a record can't change under a booked relief without breaking it" {
  id = each("mate", "ann")
  expect not is_allowed("office", (state, _) => state.edit_record(id, one => one.ports = ports([])))
  expect is_allowed("office", (state, ship) => {
    state.edit_record(id, one => one.ports = ports([]))
    ship.recheck(state.for_tern(), now)
  })
}

test "a relief can't be booked against a record that isn't the saved one" {
  var world = in_rotterdam()
  claimed = copy world.roster
  world.make_ready("bo", 25)
  expect not is_allowed_in(world, "office", (_, ship) => ship.book(0, "bo", 2, 2, claimed, now))
}

// The mate is to go on to Skua, to relieve Sam at Colombo. Bo is to relieve Sid there, at Suez.
fn with_next_tour() -> State {
  var world = in_rotterdam()
  for (id, from) in [("mate", 11), ("sam", 1), ("sid", 1)] { world.make_ready(id, from) }
  var state = State { seafarers: copy world.roster.seafarers }
  state.ships.put("tern", world.ship)
  state.ships.put("skua", World(["sam", "sid"].map(id => sample_post(id, 6, 25)), []).ship)
  state.edit_ship("skua", (ship, roster) => {
    ship.book(0, "mate", 2, 2, roster, now)
    ship.book(1, "bo", 1, 1, roster, now)
  })

  state
}

fn State.edit_ship(edit self, id: Str, change: fn(edit Ship, Roster)) {
  var ship = @ships.get(id) else panic("there's such a ship")
  change(edit ship, @roster(id, ship.people()))
  @ships.put(id, ship)
}

test "a relief can't be lost or delayed under a next tour without breaking it" {
  (before, user) = (with_next_tour(), each("office", "master"))
  calls = [call("rotterdam", 2), call(each("suez", "aden"), 20)]
  var after = copy before
  after.edit_ship("tern", (ship, roster) => ship.revise(calls, roster, now))
  expect not passes_rules(user, before, after, now)
  after.edit_ship("skua", (ship, roster) => ship.recheck(roster, now))
  expect passes_rules(user, before, after, now)
}

test "a captain who breaks a next tour can do nothing else to its ship" {
  before = with_next_tour()
  var after = copy before
  after.edit_ship("tern", (ship, roster) => ship.revise([ship.calls[0]], roster, now))
  change = each("arrival", "voyage", "another relief")
  after.edit_ship("skua", (ship, roster) => {
    ship.recheck(roster, now)
    match change {
      "arrival" => ship.arrive("rotterdam")
      "voyage" => ship.revise(copy ship.calls[..3], roster, now)
      else => ship.book(1, "bo", 1, 1, roster, moment(10, 9))
    }
  })

  expect passes_rules("office", before, after, now)
    and not passes_rules("master", before, after, now)
}

test "a captain can't break a next tour whose replacement still goes home on the same day" {
  before = with_next_tour()
  var after = copy before, claimed = before.roster("skua", [])
  claimed.whereabouts["mate"] = :aboard
  after.edit_ship("skua", (ship, _) => ship.recheck(claimed, now))
  expect passes_rules("office", before, after, now)
    and not passes_rules("master", before, after, now)
}
