// These tests break each rule in `State.rules` on purpose. The routes never do, so nothing else
// would notice if a rule were weakened or removed.
import ./samples { march, moment, ports, sample_post, World }
import ./seafarer { Readiness }

// Returns whether the rules let that user make this edit. The master is the captain, Ann is booked
// to relieve the mate at Suez, and Bo is ashore.
fn is_allowed(user_id: Str, make_edit: fn(edit State, edit Ship)) -> Bool {
  var world = World([sample_post("master", 6, 25), sample_post("mate", 6, 25)], ["ann", "bo"])
  world.ship.book(1, "ann", 1, 1, world.seafarers, world.now)
  var before = State { seafarers: world.seafarers }
  before.ships.put("tern", world.ship)

  var after = copy before
  make_edit(edit after, edit world.ship)
  after.ships.put("tern", world.ship)
  var tx =
    saved_state.fake_tx(user_id, world.now, if user_id == "office" { officer_role } else { 0 })
  saved_state.run_rules(before, after, edit tx)
  tx.broken_rule is none
}

fn State.edit_record(edit self, id: Str, change: fn(edit Seafarer)) {
  expect @seafarers.update(id, seafarer => change(edit seafarer))
}

test "only a crewing officer changes papers" {
  user = each("office", "master", "bo")
  expect is_allowed(user, (state, _) => state.edit_record("bo", bo => bo.tour_days = 1))
    == (user == "office")
}

test "only a seafarer or a crewing officer gives their readiness" {
  user = each("office", "master", "ann", "bo")
  readiness = each(some(Readiness { from: march(5) }), none)
  allowed = is_allowed(user, (state, _) => state.edit_record("bo", bo => bo.readiness = readiness))
  expect allowed == (user == "office" or user == "bo")
}

test "only a crewing officer books, and only they or the captain revise" {
  user = each("office", "master", "mate", "ann", "bo")
  books = is_allowed(user, (state, ship) => ship.book(0, "bo", 0, 0, state.seafarers, moment(1, 9)))
  revises = is_allowed(user, (state, ship) => ship.revise([], state.seafarers, moment(1, 9)))
  expect books == (user == "office")
  expect revises == (user == "office" or user == "master")
}

test "a record can't change under a booked relief without breaking it" {
  id = each("mate", "ann")
  expect not is_allowed("office", (state, _) => state.edit_record(id, one => one.ports = ports([])))
  expect is_allowed("office", (state, ship) => {
    state.edit_record(id, one => one.ports = ports([]))
    ship.recheck(state.seafarers, moment(1, 9))
  })
}
