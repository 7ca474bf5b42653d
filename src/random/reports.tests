// On random voyages, a report shows everyone who's overdue, past their limit or not certified.
import json
import random
import time { Date }
import ../alternatives { Search }
import ../planner
import ../post { Relief }
import ../report
import ../samples { march, World }
import ../state { State }
import ./helpers/voyages { sail }

// The report, as the JSON that's sent.
fn World.report_json(self, due_by: Date? = none) -> Text {
  state = State { seafarers: copy @roster.seafarers }
  json.encode(report.of_ship(state, "tern", @ship, report.Due { due_by }, @now))
}

test "anyone aboard who's past their contract limit has their post in the default report" (
  seed: u64,
) {
  var rng = random.new(seed)
  sail(seed, 40, (_, after) => {
    world = after.later(1h * rng.below(360))
    sent = world.report_json()
    for post in world.ship.posts {
      first_limit = min(post.holder.ends, post.successor?.contract.ends else post.holder.ends)
      if first_limit < time.date(world.now) { expect sent.contains("\"post\":\"{post.code}\"") }
    }
  })
}

test "the uncertified are just those whose certificate ends before their contract or today" (
  seed: u64,
) {
  var rng = random.new(seed)
  sail(seed, 20, (_, after) => {
    world = after.later(24h * rng.below(110))
    expected = world.ship.posts.filter(post => {
      holder = world.roster.seafarers.get(post.holder.seafarer) else panic("all are enrolled")
      holder.certificates.any(
        (_, expires) => expires < post.holder.ends or expires < time.date(world.now)
      )
    })

    expect world.report_json(march(rng.below(20)))
      .contains("\"uncertified\":{json.encode(expected.map(post => post.code))}")
  })
}

test "however late a sign-off is, whoever takes over is under contract and certified" (seed: u64) {
  var rng = random.new(seed)
  sail(seed, 40, (_, after) => {
    for at in 0..after.ship.posts.size {
      var world = after.later(24h * rng.below(50))
      world.ship.sign_off(at, world.roster, world.now) catch _ { continue }
      (holder, today) = (world.ship.posts[at].holder, time.date(world.now))
      expect today <= holder.ends
      expect world.roster.seafarers.get(holder.seafarer)?.certificates.get("deck") is some(expires)
        and today <= expires
    }
  })
}

// Whether the holder would leave at a call that's due to be over, and that the ship isn't in.
fn World.leaves_in_the_past(self, relief: Relief) -> Bool {
  @ship.calls[relief.leaves].departs < @now and not (@ship.is_in_port and relief.leaves == 0)
}

test "going home in the past is never booked or proposed, and is always reported" (seed: u64) {
  var rng = random.new(seed)
  sail(seed, 25, (_, after) => {
    world = after.later(1h * rng.below(120))
    World { ship, roster, now } = world
    people = world.people()
    search = Search(ship, people, now)
    var revised = copy ship
    revised.revise(ship.calls, roster, now)
    var reliefs = revised.posts.filter_map(post => post.relief)
      + planner.plan(ship, people, march(99), now).pairings.map(pairing => pairing.relief)
    for at, post in ship.posts {
      qualified = search.qualified(at)
      reliefs += world.bookable(ship, at) + search.last_workable(at, qualified)
      if search.soonest_if_extended(at, qualified) is some(relief) { reliefs.push(relief) }
      if post.relief is some(relief) and world.leaves_in_the_past(relief) {
        expect ship.why_overdue(at, roster, now) is not none
      }
    }

    expect not reliefs.any(relief => world.leaves_in_the_past(relief))
  })
}

// It finds out by really booking the relief again, on a copy of the ship. If its start is still to
// come, it waits until then.
fn World.overdue_code(self, at: Size) -> Text? {
  post = @ship.posts[at]
  relief = try post.relief
  if time.date(@now) > post.holder.ends { return "past_contract_limit" }
  if post.successor is some(aboard) and time.date(@now) > aboard.contract.ends {
    return "replacement_past_contract_limit"
  }

  var trial = copy @ship
  asked_at = max(@now, relief.starts)
  trial.book(at, relief.replacement, relief.joins, relief.leaves, @roster, asked_at) catch refusal {
    return refusal.name
  }

  none
}

test "a relief is overdue just if it's past a limit, or couldn't be booked again" (seed: u64) {
  var rng = random.new(seed)
  sail(seed, 40, (_, after) => {
    world = after.later(1h * rng.below(120))
    expected = world.ship.by_urgency().filter_map(at => {
      reason = try world.overdue_code(at)
      json.object().put("post", world.ship.posts[at].code).put("reason", reason).finish()
    })

    expect world.report_json(march(rng.below(20))).contains("\"overdue\":[{expected.join(",")}]")
  })
}
