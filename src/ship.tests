import ./roster { Whereabouts }
import ./samples { call, march, moment, sample_post, World }

// A ship whose second and third calls are one visit, and that has no pairs yet. The mate's contract
// ends first, and the master's next.
fn two_terminals() -> World {
  posts = [sample_post("master", 4, 25), sample_post("mate", 4, 24), sample_post("cook", 4, 28)]
  var world = World(posts, ["ann", "bo", "cy"], 2)
  calls = [
    call("suez", 10),
    Call { ..call("rotterdam", 20), id: "rtm-1" },
    Call { ..call("rotterdam", 21), id: "rtm-2" },
    call("colombo", 27),
  ]
  world.ship.revise(calls, world.roster, world.now)
  world
}

fn World.sail_to_rotterdam(edit self) {
  @now = moment(20, 8)
  @ship.arrive("suez")
  @ship.depart("suez", @roster, @now)
  @ship.arrive("rtm-1")
}

// The ship as it opens, if an old release saved it with the master and the mate as a pair.
fn World.upgraded(self) -> Ship {
  Ship { name, beds, posts, captain_post, calls, is_in_port, .. } = @ship
  pairs = [Pair { first: 0, second: 1 }]
  ShipV1 { name, beds, posts, captain_post, pairs, calls, is_in_port }.by_visit()
}

fn breaks(ship: Ship) -> List<Refusal?> { ship.posts.map(post => post.broken?.reason) }

test "an old ship keeps the reliefs of a pair that leaves in different visits" {
  var world = two_terminals()
  world.ship.book(0, "ann", 2, 2, world.roster, world.now)
  world.ship.book(1, "bo", 0, 0, world.roster, world.now)
  world.ship.book(2, "cy", 1, 2, world.roster, world.now)
  expect world.upgraded().posts == world.ship.posts
}

test "in an old ship, the pair's less urgent relief breaks, even if it's the first post's" {
  var world = two_terminals()
  world.ship.book(0, "ann", 1, 1, world.roster, world.now)
  world.ship.book(1, "bo", 2, 2, world.roster, world.now)
  expect breaks(world.upgraded()) == [:protected_pair, none, none]

  // A handover that's under way comes first, and a sign-off can't be undone.
  world.sail_to_rotterdam()
  world.ship.sign_on(0, world.roster, world.now)
  expect breaks(world.upgraded()) == [none, :protected_pair, none]
  world.ship.sign_off(0, world.roster, world.now + 4h)
  expect breaks(world.upgraded()) == [none, :protected_pair, none]
}

test "in an old ship, a handover that breaks keeps its bed, as it does in a revision" {
  var world = two_terminals()
  world.sail_to_rotterdam()
  world.ship.book(0, "ann", 0, 0, world.roster, world.now)
  world.ship.book(1, "bo", 0, 1, world.roster, world.now)
  for at in [0, 1] { world.ship.sign_on(at, world.roster, world.now) }
  world.ship.book(2, "cy", 1, 2, world.roster, world.now)
  expect breaks(world.upgraded()) == [:protected_pair, none, :no_bed]
}

test "a revision that joins the visits of two sign-offs is accepted, since they can't be undone" {
  var world = two_terminals()
  world.sail_to_rotterdam()
  world.ship.pairs = [Pair { first: 0, second: 1 }]
  soon = copy world.ship.calls[1]
  later = Call { ..call("rotterdam", 23), id: "rtm-2" }
  world.ship.revise([world.ship.calls[0], later], world.roster, world.now)
  for (at, id) in [(0, "ann"), (1, "bo")] {
    here = copy world.ship.calls[0]
    world.ship.arrive(here.id)
    world.ship.book(at, id, 0, 0, world.roster, here.arrives)
    world.ship.sign_on(at, world.roster, here.arrives)
    world.ship.sign_off(at, world.roster, here.departs)
    if at == 0 { world.ship.depart(here.id, world.roster, here.departs) }
  }

  world.ship.revise([Call { ..later, arrives: soon.arrives }], world.roster, later.departs)
  expect world.ship.partner_leaves_in_visit(0, 0) and world.ship.partner_leaves_in_visit(1, 0)
}

test "when a revision brings a pair into one visit, the more urgent relief is the one that's kept" {
  (mate_ends, is_mate_aboard, broken) = each(
    (24, false, 0),
    (25, false, 1),  // In a tie, the first post's is kept.
    (26, false, 1),
    (26, true, 0),
  )

  posts = [sample_post("master", 4, 25), sample_post("mate", 4, mate_ends)]
  var world = World(posts, ["ann", "bo"], 2, [Pair { first: 0, second: 1 }])
  (suez, rtm_1) = (call("suez", 10), Call { ..call("rotterdam", 20), id: "rtm-1" })
  rtm_2 = Call { ..call("rotterdam", 21), id: "rtm-2" }
  apart = Call { ..call("rotterdam", 23), id: "rtm-2" }
  world.ship.revise([suez, rtm_1, apart], world.roster, world.now)
  world.ship.book(0, "ann", 1, 1, world.roster, world.now)
  world.ship.book(1, "bo", 0, 2, world.roster, world.now)
  world.ship.arrive("suez")
  if is_mate_aboard { world.ship.sign_on(1, world.roster, suez.arrives) }
  world.ship.revise([suez, rtm_1, rtm_2], world.roster, suez.arrives)
  expect breaks(world.ship)[broken] == :protected_pair
  expect world.ship.posts[1 - broken].relief is not none
}

test "a relief isn't overdue until just after the last moment at which its handover could start" {
  var world = World([sample_post("master", 4, 12)], ["ann"])
  world.ship.book(0, "ann", 1, 1, world.roster, world.now)
  expect world.ship.why_overdue(0, world.roster, moment(10, 16)) is none
  expect world.ship.why_overdue(0, world.roster, moment(10, 16) + 1ms) == :handover_too_short
}

test "the call that a holder is to leave at isn't over until just after its departure time" {
  var world = World([sample_post("master", 4, 25)], ["ann"])
  world.ship.book(0, "ann", 0, 1, world.roster, world.now)
  world.ship.arrive("rotterdam")
  world.ship.sign_on(0, world.roster, moment(2, 8))
  expect world.ship.why_overdue(0, world.roster, moment(10, 20)) is none
  expect world.ship.why_overdue(0, world.roster, moment(10, 20) + 1us) == :call_is_over
}

// Max needs 5 days of rest, is ready from the 5th, and is booked to leave another ship on the 4th.
// This one is in Suez from the 10th to the 12th.
fn waiting_for_max() -> World {
  var world = World([sample_post("mate", 4, 25)], ["ann"])
  suez = Call { ..call("suez", 10), departs: moment(12, 20) }
  world.ship.revise([suez, call("colombo", 20)], world.roster, world.now)
  world.make_ready("max", 5)
  expect world.roster.seafarers.update("max", max => max.rest_days = 5)
  world.roster.whereabouts["max"] = :leaving(march(4))
  world
}

fn World.book_mate(edit self, id: Str, call: Size) -> Refusal? {
  @ship.book(0, id, call, call, @roster, @now) catch refusal { return refusal }
  none
}

test "of those on other ships, only a holder whose relief is booked can be booked" {
  var world = waiting_for_max()
  (whereabouts, expected) = each<(Whereabouts, Refusal?)>(
    (:leaving(march(4)), none),
    (:leaving(march(5)), :not_ready),
    (:aboard, :already_assigned),
    (:booked_elsewhere(moment(99, 8)), :already_assigned),
  )

  // He was entered on that ship during a rest, which makes no difference.
  expect world.roster.seafarers.update("max", max => max.signed_off_on = march(9))
  world.roster.whereabouts["max"] = whereabouts
  expect world.book_mate("max", 0) == expected
}

test "a next tour follows the day that its replacement goes home, even past their readiness" {
  var world = waiting_for_max()
  expect world.book_mate("max", 0) is none
  world.roster.whereabouts["max"] = :leaving(march(6))
  world.ship.recheck(world.roster, world.now)
  expect world.ship.posts[0].relief?.starts == moment(12, 0)
  expect world.book_mate("max", 0) is none

  (whereabouts, reason) = each(
    (Whereabouts.leaving(march(7)), Refusal.not_rested),
    (Whereabouts.aboard, Refusal.not_relieved),
  )
  world.roster.whereabouts["max"] = whereabouts
  world.ship.recheck(world.roster, world.now)
  expect breaks(world.ship) == [reason]

  // Once it has broken, his dates have to be for after this tour again.
  world.roster.whereabouts["max"] = :leaving(march(6))
  expect world.book_mate("max", 0) == :not_ready
}

test "only a new booking counts a rest from today, if its replacement is late going home" {
  var world = waiting_for_max()
  world.now = moment(6, 9)
  expect world.book_mate("max", 0) is none
  expect world.ship.posts[0].relief?.starts == moment(12, 0)

  world.now = moment(7, 0)
  expect world.book_mate("max", 0) == :not_rested
  expect world.ship.why_overdue(0, world.roster, world.now) == :not_rested
  world.ship.revise(world.ship.calls, world.roster, world.now)
  expect world.ship.posts[0].relief?.starts == moment(10, 8)
}

test "a holder's relief can't be canceled under their next tour, or moved into their rest" {
  var world = waiting_for_max()
  expect world.book_mate("ann", 0) is none
  expect world.roster.seafarers.update("mate", mate => mate.rest_days = 9)
  (next_starts, expected) =
    each<(Moment, Refusal?)>((moment(30, 0), none), (moment(30, 0) - 1m, :has_next_tour))
  world.roster.whereabouts["mate"] = :booked_elsewhere(next_starts)
  expect world.ship.cancel(0, world.roster) fails :has_next_tour
  expect world.book_mate("ann", 1) == expected

  world.roster.whereabouts["max"] = :aboard
  expect world.book_mate("max", 1) == :already_assigned
}
