// Giving a post's handover a new length.
import sim
import tasks
import server/scenarios { kill, Reply, start }
import ../samples { call, moment }
import ../voyage { Call }
import ./helpers/people { replacement, Sailor, sailor }
import ./helpers/service { log_in, relief_at, set_clock, set_clock_to, verdict, with_server }
import ./helpers/setups { as_chained, chain, suez, usual_ship }
import ./helpers/ships { enter_ship, post_entry, PostEntry, ShipEntry, TestShip }

with scenarios

// A ship whose master and cook each have a handover of 4 hours, and Ann, who could only be master.
fn wanting_a_master() -> (TestShip, Sailor) {
  office = log_in("office")
  (master, cook, ann) = (sailor(office, "max"), sailor(office, "cy"), sailor(office, "ann"))
  galley = `{"certificates":{"galley":"2030-01-01"}}`
  expect office.patch("/seafarers/{cook.id}", galley).status() == 200
  posts = [
    post_entry("master", master, "2027-03-25"),
    PostEntry { ..post_entry("cook", cook, "2027-03-25"), certificates: ["galley"] },
  ]
  tern = enter_ship(office, ShipEntry { posts }, [suez, call("rotterdam", 20)])
  ann.give_readiness("2027-03-01")
  (tern, ann)
}

// The master's and the cook's.
fn handover_hours(ship: Reply) -> (Int, Int) {
  (ship.int_at("posts.0.handover_hours"), ship.int_at("posts.1.handover_hours"))
}

test "a handover's new length is for that post alone, can be given again and outlasts a restart" {
  with_server(() => {
    (tern, _) = wanting_a_master()
    was = tern.office.get(tern.path)
    changed = tern.set_handover("master", 6)
    expect changed.status() == 200 and handover_hours(changed) == (6, 4)
    expect changed.body.replace(`"handover_hours":6`, `"handover_hours":4`) == was.body
    expect tern.set_handover("master", 6).body == changed.body
    kill()
    start([])
    expect tern.office.get(tern.path).body == changed.body
  })
}

test "a relief that's booked takes its handover's new length" {
  with_server(() => {
    (tern, ann) = wanting_a_master()
    expect tern.relieve(ann, "suez") == "ok"
    for (hours, ends) in [(6, "2027-03-10T14:00:00.000Z"), (2, "2027-03-10T10:00:00.000Z")] {
      changed = tern.set_handover("master", hours)
      expect relief_at(changed, "posts.0.relief") == "ann suez suez"
      expect changed.text_at("posts.0.relief.handover_starts") == "2027-03-10T08:00:00.000Z"
      expect changed.text_at("posts.0.relief.handover_ends") == ends
      expect ann.client.get("/seafarers/{ann.id}/posts").json_at("posts.0.post")
        == changed.json_at("posts.0")
    }
  })
}

test "bookings, alternatives and plans go by a handover's new length" {
  with_server(() => {
    (tern, ann) = wanting_a_master()
    expect tern.offers() == ["ann rotterdam rotterdam", "ann suez suez"]
    expect tern.set_handover("master", 24).status() == 200
    expect tern.relieve(ann, "suez") == "handover_too_short"
    expect tern.offers() == ["ann suez rotterdam"]
    planned = tern.office.post("{tern.path}/plan?due_by=2027-03-25", "")
    expect planned.int_at("booked.size") == 1 and planned.text_at("booked.0.post") == "master"
    expect relief_at(planned, "booked.0.relief") == "ann suez rotterdam"
  })
}

test "a handover that's under way counts its new length from the sign-on, and the post keeps it" {
  sim.set_max_delay(0ms)  // Otherwise she signs on a few milliseconds after 08:00.
  with_server(() => {
    (tern, ann) = wanting_a_master()
    expect tern.relieve(ann, "suez") == "ok"
    expect tern.record("calls/suez/arrival") == "ok"
    set_clock(10, 8)
    expect tern.record("posts/master/sign-on") == "ok"
    expect tern.post_field("0.relief.handover_starts") == "2027-03-10T08:00:00.000Z"
    set_clock(10, 9)
    (hours, ends) = each((6, moment(10, 14)), (2, moment(10, 10)))
    expect tern.set_handover("master", hours).status() == 200
    set_clock_to(ends - 1m)
    expect tern.record("posts/master/sign-off") == "handover_not_over"
    set_clock_to(ends)
    expect tern.record("posts/master/sign-off") == "ok"
    expect tern.post_field("0.holder.seafarer.name") == "ann"
    expect handover_hours(tern.office.get(tern.path)) == (hours, 4)
  })
}

test "a broken relief stays broken at a new length that would fit, until it's booked again" {
  with_server(() => {
    (tern, ann) = wanting_a_master()
    expect tern.relieve(ann, "suez") == "ok"
    sooner = Call { ..suez, departs: moment(10, 11) }
    expect tern.revise([sooner, call("rotterdam", 20)]).status() == 200
    expect tern.outlook() == "handover_too_short"
    expect tern.set_handover("master", 2).status() == 200
    expect tern.outlook() == "handover_too_short"
    expect tern.offers() == ["ann rotterdam rotterdam", "ann suez suez"]
    expect tern.relieve(ann, "suez") == "ok" and tern.outlook() == "03-10T08:00"
  })
}

test "only a crewing officer gives a handover a new length, of 1 to 8,760 whole hours" {
  with_server(() => {
    (tern, ann) = wanting_a_master()
    (office, path) = (tern.office, "{tern.path}/posts/master/handover")
    was = office.get(tern.path)
    for each in [tern.master, ann] {
      expect each.client.put(path, `{"handover_hours":6}`).status() == 403
    }

    bad_beds = office.put("{tern.path}/beds", `{"beds":0}`)
    for body in [
      `{"handover_hours":0}`,
      `{"handover_hours":8761}`,
      `{"handover_hours":2.5}`,
      `{}`,
    ] {
      refused = office.put(path, body)
      expect refused.status() == 400 and verdict(refused) == verdict(bad_beds)
    }

    expect tern.set_handover("bosun", 6).status() == 404
    expect TestShip { ..tern, path: "/ships/nothing" }.set_handover("master", 6).status() == 404
    expect office.get(tern.path).body == was.body
    for hours in [1, 8760] {
      expect handover_hours(tern.set_handover("master", hours)) == (hours, 4)
    }
  })
}

test "a longer handover breaks a relief if it would outlast the call, or the holder's contract" {
  with_server(() => {
    (tern, ann) = wanting_a_master()
    (departs, longest, reason) =
      each((moment(10, 20), 12, "handover_too_short"), (moment(12, 20), 15, "past_contract_limit"))
    _ = tern.set_voyage([Call { ..suez, departs }])
    expect tern.set_limit(tern.master, "2027-03-10").status() == 200
    expect tern.relieve(ann, "suez") == "ok"
    expect tern.set_handover("master", longest).status() == 200 and tern.outlook() == "03-10T08:00"
    expect tern.set_handover("master", longest + 1).text_at("posts.0.broken.reason") == reason
    expect tern.office.get("{tern.path}/report").text_at("broken.0.broken.reason") == reason
  })
}

test "a handover that's under way and is made too long breaks, and keeps its bed" {
  with_server(() => {
    tern = usual_ship()
    (ann, bo) = (replacement(tern.office, "ann"), replacement(tern.office, "bo"))
    tern.start_handover(ann)
    expect tern.book("mate", ann, none, "rotterdam").status() == 200
    expect tern.book("cook", bo, "colombo", "colombo").status() == 200

    set_clock(2, 16)
    changed = tern.set_handover("mate", 24)
    expect changed.text_at("posts.1.broken.reason") == "handover_too_short"
    expect changed.text_at("posts.1.successor.contract_ends") == "2027-05-31"
    expect changed.text_at("posts.2.broken.reason") == "no_bed"
    expect tern.record("posts/mate/sign-off") == "not_booked_here"
    expect tern.book("mate", ann, none, "suez").status() == 200
  })
}

test "a handover's new length moves a next tour either way, or breaks the chain for good" {
  with_server(() => {
    ships = chain()

    // With a long stay in Suez, it's the handover that says when Max goes home.
    _ = ships.tern.set_voyage([Call { ..suez, departs: moment(14, 20) }])
    (too_long, broken) = each(
      (72, "03-10T08:00 not_rested not_relieved"),
      (120, "handover_too_short not_relieved not_relieved"),
    )
    for (hours, outlook) in [
      (48, "03-10T08:00 04-12T00:00 05-15T08:00"),
      (4, as_chained),
      (too_long, broken),
      (4, broken),
    ] {
      expect ships.tern.set_handover("master", hours).status() == 200
      expect ships.outlook() == outlook
    }
  })
}

test "a booking or a plan that races a longer handover never leaves too little time for it" {
  with_server(() => {
    (tern, ann) = wanting_a_master()
    is_plan = each(true, false)
    (changed, booked) = simulate(
      only: [],
      () => tasks.all(
        () => tern.set_handover("master", 24),
        () => if is_plan {
          verdict(tern.office.post("{tern.path}/plan?due_by=2027-03-25", ""))
        } else {
          tern.relieve(ann, "suez")
        },
      ),
    )

    saved = tern.office.get(tern.path)
    expect handover_hours(saved) == (24, 4)
    if changed.json_at("posts.0.broken") != "null" {
      expect booked == "ok" and tern.outlook() == "handover_too_short"
    } else if booked == "ok" {
      expect is_plan and relief_at(saved, "posts.0.relief") == "ann suez rotterdam"
    } else {
      expect booked == if is_plan { "plan_outdated" } else { "handover_too_short" }
      expect saved.json_at("posts.0.relief") == "null"
    }
  })
}
