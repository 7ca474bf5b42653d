// On random voyages, those aboard have beds, and a protected pair never leaves in one visit.
import ../samples { World }
import ../voyage { Call }
import ./helpers/logbook { Logbook }
import ./helpers/voyages { sail }

test "whatever happens, those aboard have beds, and a pair never goes home together" (seed: u64) {
  var gone_here = Set<Size>()
  sail(seed, 40, (before, after) => {
    ship = after.ship
    aboard = ship.people_aboard()
    expect aboard.size <= ship.beds and Set.of(aboard).size == aboard.size
    expect not ship.has_unworkable_relief(after.roster)

    if not ship.is_in_port { gone_here = Set() }
    for at, post in ship.posts {
      was = before.ship.posts[at]
      if post.holder.seafarer == was.holder.seafarer { continue }
      expect ship.is_in_port and before.ship.people_aboard().has(post.holder.seafarer)
      _ = gone_here.add(at)
    }

    expect not ship.pairs.any(pair => gone_here.has(pair.first) and gone_here.has(pair.second))
  })
}

test "a pair never leaves in one visit, and nothing else is closed to them" (seed: u64) {
  var log = Logbook {}
  sail(seed, 60, (before, after) => {
    ship = after.ship
    log.record(before.ship, ship)
    leavings = List.filled_by(ship.posts.size, at => log.leavings(ship, at))
    for pair in ship.pairs {
      expect not leavings[pair.first].has_any(leavings[pair.second])
    }

    for call, visit in log.visits(ship)[log.left.size..] {
      for at in 0..ship.posts.size {
        is_closed = ship.partners(at).any(partner => leavings[partner].has(visit))
        expect ship.partner_leaves_in_visit(at, call) == is_closed
      }
    }
  })
}

test "no voyage that's sent again from an earlier call opens a visit to a pair" (seed: u64) {
  var log = Logbook {}
  sail(seed, 60, (before, World { ship, roster, now }) => {
    log.record(before.ship, ship)
    left = List.filled_by(log.left.size, number => Call { ..log.left[number], id: "left-{number}" })
    for from in 0..left.size {
      var resent = copy ship
      resent.revise(left[from..] + ship.calls, roster, now) catch _ { continue }
      for call in 0..ship.calls.size {
        for at in 0..ship.posts.size {
          expect resent.partner_leaves_in_visit(at, left.size - from + call)
            or not log.has_partner_gone(ship, at, call)
        }
      }
    }
  })
}

test "the random voyages reach visits that go on after a sign-off's call has been left" {
  var reached = 0
  for seed in 0..100 {
    var log = Logbook {}, is_reached = false
    sail(u64(seed), 60, (before, after) => {
      log.record(before.ship, after.ship)
      visits = log.visits(after.ship)
      next = visits.get(log.left.size) else return
      if log.sign_offs.any(each => each.1 < log.left.size and visits[each.1] == next) {
        is_reached = true
      }
    })

    if is_reached { reached += 1 }
  }

  expect reached >= 5
}
