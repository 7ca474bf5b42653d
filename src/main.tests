// These tests run the real server on a simulated network, disk and clock.
import json
import sim
import tasks
import server/access_test { Customer }
import server/request_search
import server/scenarios { anonymous, kill, move_clock, Reply, start }
import server/two_worlds
import ./samples { call, moment }
import ./voyage { Call }
import ./scenes/helpers/people { enrolled, replacement, Sailor, sailor, set_papers }
import ./scenes/helpers/service {
  log_in, only, relief_at, set_clock, set_clock_to, verdict, with_server,
}
import ./scenes/helpers/setups {
  april, as_chained, chain, colombo, may, Rotation, rotation, rotterdam, ship_of_one, singapore,
  suez, usual_ship,
}
import ./scenes/helpers/ships {
  crew_of_three, enter_ship, post_entry, PostEntry, send_ship, ShipEntry, TestShip,
}

with scenarios

fn TestShip.sail_to_colombo(self) {
  for step in ["antwerp/arrival", "antwerp/departure", "colombo/arrival"] {
    expect @record("calls/{step}") == "ok"
  }
}

// The officer logs in again, since every session may have run out by then.
fn TestShip.sign_on_at(self, at: Moment) -> Text {
  set_clock_to(at)
  verdict(log_in("office").post("{@path}/posts/master/sign-on", ""))
}

test "after a sign-off, nobody is booked or signs on until their rest is over" {
  with_server(() => {
    Rotation { office, tern, skua, .. } = rotation()
    max = tern.master
    max.give_readiness("2027-03-01")
    tern.sign_on_at_suez()
    set_clock(10, 13)
    expect tern.record("posts/master/sign-off") == "ok"
    expect office.get("/seafarers/{max.id}").json_at("readiness") == "null"
    expect skua.relieve(max, "antwerp") == "not_ready"

    max.give_readiness("2027-03-11")
    expect skua.relieve(max, "antwerp") == "not_rested"
    set_papers(office, max, rest_days: 25)
    expect skua.relieve(max, "antwerp") == "ok"
    set_papers(office, max, rest_days: 30)
    expect skua.outlook() == "not_rested"
    expect skua.relieve(max, "colombo") == "ok" and skua.outlook() == "04-10T08:00"
    set_papers(office, max, rest_days: 31)
    expect skua.outlook() == "04-11T00:00"

    (from, refusal) = each(("2027-03-11", "not_rested"), ("2027-04-11", "not_ready"))
    max.give_readiness(from)
    skua.sail_to_colombo()
    expect skua.sign_on_at(moment(april + 11, 0) - 1m) == refusal
    expect skua.sign_on_at(moment(april + 11, 0)) == "ok"
  })
}

test "a ship can be entered with a holder who's still resting" {
  with_server(() => {
    Rotation { office, tern, .. } = rotation()
    tern.sign_on_at_suez()
    set_clock(10, 13)
    expect tern.record("posts/master/sign-off") == "ok"
    crew = ["bo", "cy"].map(name => enrolled(office, name))
    expect send_ship(office, crew_of_three(tern.master, crew[0], crew[1])).status() == 201
  })
}

test "a holder whose own relief is booked can be booked for one next tour, after their rest" {
  with_server(() => {
    Rotation { office, tern, skua, gull, ann } = rotation()
    max = tern.master
    expect skua.relieve(max, "antwerp") == "not_rested"
    max.give_readiness("2027-03-10")
    expect skua.relieve(max, "colombo") == "not_ready"
    max.give_readiness("2027-03-11")
    expect office.delete("{tern.path}/posts/master/relief").status() == 200
    expect skua.relieve(max, "colombo") == "already_assigned"
    expect tern.relieve(ann, "suez") == "ok"

    expect skua.relieve(max, "colombo") == "ok" and skua.outlook() == "04-10T08:00"
    own = max.client.get("/seafarers/{max.id}/posts")
    expect [0, 1].map(at => own.text_at("posts.{at}.ship_name")).join(" ") == "Tern Skua"
    expect gull.relieve(max, "hamburg") == "already_assigned"

    // Nor can someone who's booked be entered on a new ship.
    crew = ["bo", "cy"].map(name => enrolled(office, name))
    expect verdict(send_ship(office, crew_of_three(ann, crew[0], crew[1]))) == "already_assigned"
  })
}

test "alternatives, extensions and plans consider a next tour" {
  with_server(() => {
    Rotation { office, skua, .. } = rotation()
    expect skua.offers() == ["max singapore singapore", "max colombo colombo"]
    expect skua.set_limit(skua.master, "2027-04-09").status() == 200
    expect relief_at(office.get("{skua.path}/report"), "unbooked.0.if_extended")
      == "max colombo colombo"
    expect skua.set_limit(skua.master, "2027-04-30").status() == 200
    expect relief_at(office.post("{skua.path}/plan?due_by=2027-04-30", ""), "booked.0.relief")
      == "max singapore singapore"
  })
}

test "a plan that races the loss of its replacement's own relief is refused as outdated" {
  with_server(() => {
    Rotation { office, tern, skua, ann, .. } = rotation()

    // Otherwise the plan could book Ann, once her relief is canceled.
    set_papers(office, ann, ports: ["suez"])
    outcome = simulate(
      only: [],
      () => tasks.all(
        () => office.post("{skua.path}/plan?due_by=2027-04-30", ""),
        () => verdict(office.delete("{tern.path}/posts/master/relief")),
      ),
    )

    is_booked = office.get(skua.path).json_at("posts.0.relief") != "null"
    expect outcome.1 == if is_booked { "has_next_tour" } else { "ok" }
    expect verdict(outcome.0) == "ok" or (verdict(outcome.0) == "plan_outdated" and not is_booked)
  })
}

test "a revision moves a next tour or breaks the chain, and only reports on its own ship" {
  with_server(() => {
    ships = chain()
    tern = ships.tern
    expect tern.revise([call("suez", 12), call("rotterdam", 20)]).status() == 200
    expect ships.outlook() == "03-12T08:00 04-12T00:00 05-15T08:00"

    for day in [13, 10] {
      expect tern.revise([call("suez", day), call("rotterdam", 20)]).json_at("broken") == "[]"
      expect ships.outlook() == "03-{day}T08:00 not_rested not_relieved"
      listed = ships.office.get("/ships")
      expect [0, 1, 2].map(at => listed.json_at("ships.{at}.broken")).join(" ")
        == `[] ["master"] ["master"]`
    }

    for other in [ships.skua, ships.gull] {
      expect tern.master.client.get(other.path).status() == 404
    }
  })
}

test "a replacement who withdraws breaks every next tour that counted on them" {
  with_server(() => {
    ships = chain()
    expect ships.ann.client.delete("/seafarers/{ships.ann.id}/readiness").status() == 200
    expect ships.outlook() == "not_ready not_relieved not_relieved"
  })
}

test "an officer can't undo a rotation by accident, but can from its far end" {
  with_server(() => {
    ships = chain()
    Rotation { office, tern, skua, gull, ann } = ships
    expect verdict(office.delete("{tern.path}/posts/master/relief")) == "has_next_tour"
    expect tern.relieve(ann, "rotterdam") == "has_next_tour"
    expect skua.relieve(tern.master, "singapore") == "has_next_tour"
    expect ships.outlook() == as_chained
    expect tern.offers() == ["ann suez suez"]

    expect office.delete("{gull.path}/posts/master/relief").status() == 200
    expect skua.relieve(tern.master, "singapore") == "ok" and tern.relieve(ann, "rotterdam") == "ok"
  })
}

test "a late sign-off moves a next tour, and keeps the readiness for it" {
  with_server(() => {
    ships = chain()
    Rotation { office, tern, skua, .. } = ships
    tern.sign_on_at_suez()
    set_clock(11, 9)
    expect tern.record("posts/master/sign-off") == "ok"
    kill()
    start([])
    max = office.get("/seafarers/{tern.master.id}")
    expect max.text_at("signed_off_on") == "2027-03-11"
    expect max.text_at("readiness.from") == "2027-03-11"
    expect skua.outlook() == "04-11T00:00"

    skua.sail_to_colombo()
    expect skua.sign_on_at(moment(april + 11, 0) - 1m) == "not_rested"
    expect skua.sign_on_at(moment(april + 11, 0)) == "ok"
    expect relief_at(log_in("office").get(ships.gull.path), "posts.0.relief")
      == "sam hamburg hamburg"
  })
}

test "a next tour is overdue while its replacement is kept aboard, and breaks when they sign off" {
  with_server(() => {
    ships = chain()
    Rotation { office, tern, skua, gull, .. } = ships
    tern.sign_on_at_suez()
    set_clock(12, 23)
    expect skua.overdue() == "[]"
    set_clock(13, 0)
    expect skua.overdue() == only("master", "not_rested") and tern.overdue() == "[]"
    expect office.put("{skua.path}/beds", `{"beds":3}`).status() == 200
    expect ships.outlook() == as_chained

    if each(true, false) {
      expect tern.record("posts/master/sign-off") == "ok"
      expect skua.outlook() == "not_rested" and gull.outlook() == "not_relieved"
      expect office.get("/seafarers/{tern.master.id}").text_at("readiness.from") == "2027-03-11"
    } else {
      skua.sail_to_colombo()
      expect skua.record("posts/master/sign-on") == "not_relieved"  // He isn't rested either.
      expect skua.sign_on_at(moment(april + 10, 8)) == "not_relieved"
    }
  })
}

test "a longer rest moves a next tour, or breaks the chain" {
  with_server(() => {
    ships = chain()
    set_papers(ships.office, ships.tern.master, rest_days: 32)
    expect ships.outlook() == "03-10T08:00 04-12T00:00 05-15T08:00"
    set_papers(ships.office, ships.tern.master, rest_days: 33)
    expect ships.outlook() == "03-10T08:00 not_rested not_relieved"
  })
}

test "a late sign-on moves a next tour, a call-off breaks it, and neither is refused" {
  with_server(() => {
    ships = chain()
    tern = ships.tern
    _ = tern.set_voyage([Call { ..suez, departs: moment(14, 20) }])
    (day, later) = each((12, "04-12T00:00 05-15T08:00"), (13, "not_rested not_relieved"))
    set_clock(day, 8)
    expect tern.overdue() == only("master", "has_next_tour")
    for step in ["calls/suez/arrival", "posts/master/sign-on"] { expect tern.record(step) == "ok" }
    expect "{ships.skua.outlook()} {ships.gull.outlook()}" == later

    expect ships.office.post("{tern.path}/posts/master/call-off", "").status() == 200
    expect ships.skua.outlook() == if day == 12 { "not_relieved" } else { "not_rested" }
    expect ships.gull.outlook() == "not_relieved"
  })
}

test "a chain can come back to the ship that was revised, whose report then shows the break" {
  with_server(() => {
    tern = usual_ship()
    skua = ship_of_one(tern.office, "Skua", "sam", "2027-04-30", [call("hamburg", 12)])
    tern.holder("mate").give_readiness("2027-03-11")
    skua.master.give_readiness("2027-03-13")
    expect tern.book("mate", replacement(tern.office, "ann"), "suez", "suez").status() == 200
    expect skua.relieve(tern.holder("mate"), "hamburg") == "ok"
    expect tern.book("cook", skua.master, "colombo", "colombo").status() == 200

    report = tern.revise([call("suez", 12), call("colombo", 21)])
    expect report.status() == 200 and skua.outlook() == "not_rested"
    expect report.int_at("broken.size") == 1 and report.text_at("broken.0.post") == "cook"
    expect report.text_at("broken.0.broken.reason") == "not_relieved"
  })
}

test "two holders can't be booked to relieve each other" {
  with_server(() => {
    Rotation { tern, skua, .. } = rotation()
    expect skua.relieve(tern.master, "colombo") == "ok"
    expect tern.set_limit(tern.master, "2027-06-30").status() == 200
    _ = tern.set_voyage([suez, call("hamburg", may + 15)])
    expect tern.relieve(skua.master, "hamburg") == "has_next_tour"
  })
}

test "a next tour that races a change to the first relief never outlasts what it counts on" {
  with_server(() => {
    Rotation { office, tern, skua, gull, .. } = rotation()
    way = each("cancel", "revision", "another ship")
    outcome = simulate(
      only: [],
      () => tasks.all(
        () => skua.relieve(tern.master, "colombo"),
        () => match way {
          "cancel" => verdict(office.delete("{tern.path}/posts/master/relief"))
          "revision" => verdict(tern.revise([call("suez", 13)]))
          else => gull.relieve(tern.master, "hamburg")
        },
      ),
    )

    expect match (way, outcome.0[..]) {
      ("cancel", "ok") => outcome.1 == "has_next_tour"
      ("revision", "ok") => outcome.1 == "ok" and skua.outlook() == "not_rested"
      ("revision", refusal) => refusal == "not_ready" and outcome.1 == "ok"
      (_, "ok") => outcome.1 == "already_assigned"
      (_, refusal) => refusal == "already_assigned" and outcome.1 == "ok"
    }
  })
}

test "whatever fails, a revision breaks the whole chain or changes nothing" {
  set_time_limit(120s)
  with_server(() => {
    ships = chain()
    reply = simulate(() => ships.tern.revise([call("suez", 13)]))
    expect ships.outlook() == "03-13T08:00 not_rested not_relieved"
      or (ships.outlook() == as_chained and reply.end is not :status(200))
  })
}

// A ship whose master and cook each have a handover of 4 hours, and Ann, who could only be master.
fn wanting_a_master() -> (TestShip, Sailor) {
  office = log_in("office")
  (master, cook, ann) = (sailor(office, "max"), sailor(office, "cy"), sailor(office, "ann"))
  galley = `{"certificates":{"galley":"2030-01-01"}}`
  expect office.patch("/seafarers/{cook.id}", galley).status() == 200
  posts = [
    post_entry("master", master, "2027-03-25"),
    PostEntry { ..post_entry("cook", cook, "2027-03-25"), certificates: ["galley"] },
  ]
  tern = enter_ship(office, ShipEntry { posts }, [suez, call("rotterdam", 20)])
  ann.give_readiness("2027-03-01")
  (tern, ann)
}

// The master's and the cook's.
fn handover_hours(ship: Reply) -> (Int, Int) {
  (ship.int_at("posts.0.handover_hours"), ship.int_at("posts.1.handover_hours"))
}

test "a handover's new length is for that post alone, can be given again and outlasts a restart" {
  with_server(() => {
    (tern, _) = wanting_a_master()
    was = tern.office.get(tern.path)
    changed = tern.set_handover("master", 6)
    expect changed.status() == 200 and handover_hours(changed) == (6, 4)
    expect changed.body.replace(`"handover_hours":6`, `"handover_hours":4`) == was.body
    expect tern.set_handover("master", 6).body == changed.body
    kill()
    start([])
    expect tern.office.get(tern.path).body == changed.body
  })
}

test "a relief that's booked takes its handover's new length" {
  with_server(() => {
    (tern, ann) = wanting_a_master()
    expect tern.relieve(ann, "suez") == "ok"
    for (hours, ends) in [(6, "2027-03-10T14:00:00.000Z"), (2, "2027-03-10T10:00:00.000Z")] {
      changed = tern.set_handover("master", hours)
      expect relief_at(changed, "posts.0.relief") == "ann suez suez"
      expect changed.text_at("posts.0.relief.handover_starts") == "2027-03-10T08:00:00.000Z"
      expect changed.text_at("posts.0.relief.handover_ends") == ends
      expect ann.client.get("/seafarers/{ann.id}/posts").json_at("posts.0.post")
        == changed.json_at("posts.0")
    }
  })
}

test "bookings, alternatives and plans go by a handover's new length" {
  with_server(() => {
    (tern, ann) = wanting_a_master()
    expect tern.offers() == ["ann rotterdam rotterdam", "ann suez suez"]
    expect tern.set_handover("master", 24).status() == 200
    expect tern.relieve(ann, "suez") == "handover_too_short"
    expect tern.offers() == ["ann suez rotterdam"]
    planned = tern.office.post("{tern.path}/plan?due_by=2027-03-25", "")
    expect planned.int_at("booked.size") == 1 and planned.text_at("booked.0.post") == "master"
    expect relief_at(planned, "booked.0.relief") == "ann suez rotterdam"
  })
}

test "a handover that's under way counts its new length from the sign-on, and the post keeps it" {
  sim.set_max_delay(0ms)  // Otherwise she signs on a few milliseconds after 08:00.
  with_server(() => {
    (tern, ann) = wanting_a_master()
    expect tern.relieve(ann, "suez") == "ok"
    expect tern.record("calls/suez/arrival") == "ok"
    set_clock(10, 8)
    expect tern.record("posts/master/sign-on") == "ok"
    expect tern.post_field("0.relief.handover_starts") == "2027-03-10T08:00:00.000Z"
    set_clock(10, 9)
    (hours, ends) = each((6, moment(10, 14)), (2, moment(10, 10)))
    expect tern.set_handover("master", hours).status() == 200
    set_clock_to(ends - 1m)
    expect tern.record("posts/master/sign-off") == "handover_not_over"
    set_clock_to(ends)
    expect tern.record("posts/master/sign-off") == "ok"
    expect tern.post_field("0.holder.seafarer.name") == "ann"
    expect handover_hours(tern.office.get(tern.path)) == (hours, 4)
  })
}

test "a broken relief stays broken at a new length that would fit, until it's booked again" {
  with_server(() => {
    (tern, ann) = wanting_a_master()
    expect tern.relieve(ann, "suez") == "ok"
    sooner = Call { ..suez, departs: moment(10, 11) }
    expect tern.revise([sooner, call("rotterdam", 20)]).status() == 200
    expect tern.outlook() == "handover_too_short"
    expect tern.set_handover("master", 2).status() == 200
    expect tern.outlook() == "handover_too_short"
    expect tern.offers() == ["ann rotterdam rotterdam", "ann suez suez"]
    expect tern.relieve(ann, "suez") == "ok" and tern.outlook() == "03-10T08:00"
  })
}

test "only a crewing officer gives a handover a new length, of 1 to 8,760 whole hours" {
  with_server(() => {
    (tern, ann) = wanting_a_master()
    (office, path) = (tern.office, "{tern.path}/posts/master/handover")
    was = office.get(tern.path)
    for each in [tern.master, ann] {
      expect each.client.put(path, `{"handover_hours":6}`).status() == 403
    }

    bad_beds = office.put("{tern.path}/beds", `{"beds":0}`)
    for body in [
      `{"handover_hours":0}`,
      `{"handover_hours":8761}`,
      `{"handover_hours":2.5}`,
      `{}`,
    ] {
      refused = office.put(path, body)
      expect refused.status() == 400 and verdict(refused) == verdict(bad_beds)
    }

    expect tern.set_handover("bosun", 6).status() == 404
    expect TestShip { ..tern, path: "/ships/nothing" }.set_handover("master", 6).status() == 404
    expect office.get(tern.path).body == was.body
    for hours in [1, 8760] {
      expect handover_hours(tern.set_handover("master", hours)) == (hours, 4)
    }
  })
}

test "a longer handover breaks a relief if it would outlast the call, or the holder's contract" {
  with_server(() => {
    (tern, ann) = wanting_a_master()
    (departs, longest, reason) =
      each((moment(10, 20), 12, "handover_too_short"), (moment(12, 20), 15, "past_contract_limit"))
    _ = tern.set_voyage([Call { ..suez, departs }])
    expect tern.set_limit(tern.master, "2027-03-10").status() == 200
    expect tern.relieve(ann, "suez") == "ok"
    expect tern.set_handover("master", longest).status() == 200 and tern.outlook() == "03-10T08:00"
    expect tern.set_handover("master", longest + 1).text_at("posts.0.broken.reason") == reason
    expect tern.office.get("{tern.path}/report").text_at("broken.0.broken.reason") == reason
  })
}

test "a handover that's under way and is made too long breaks, and keeps its bed" {
  with_server(() => {
    tern = usual_ship()
    (ann, bo) = (replacement(tern.office, "ann"), replacement(tern.office, "bo"))
    tern.start_handover(ann)
    expect tern.book("mate", ann, none, "rotterdam").status() == 200
    expect tern.book("cook", bo, "colombo", "colombo").status() == 200

    set_clock(2, 16)
    changed = tern.set_handover("mate", 24)
    expect changed.text_at("posts.1.broken.reason") == "handover_too_short"
    expect changed.text_at("posts.1.successor.contract_ends") == "2027-05-31"
    expect changed.text_at("posts.2.broken.reason") == "no_bed"
    expect tern.record("posts/mate/sign-off") == "not_booked_here"
    expect tern.book("mate", ann, none, "suez").status() == 200
  })
}

test "a handover's new length moves a next tour either way, or breaks the chain for good" {
  with_server(() => {
    ships = chain()

    // With a long stay in Suez, it's the handover that says when Max goes home.
    _ = ships.tern.set_voyage([Call { ..suez, departs: moment(14, 20) }])
    (too_long, broken) = each(
      (72, "03-10T08:00 not_rested not_relieved"),
      (120, "handover_too_short not_relieved not_relieved"),
    )
    for (hours, outlook) in [
      (48, "03-10T08:00 04-12T00:00 05-15T08:00"),
      (4, as_chained),
      (too_long, broken),
      (4, broken),
    ] {
      expect ships.tern.set_handover("master", hours).status() == 200
      expect ships.outlook() == outlook
    }
  })
}

test "a booking or a plan that races a longer handover never leaves too little time for it" {
  with_server(() => {
    (tern, ann) = wanting_a_master()
    is_plan = each(true, false)
    (changed, booked) = simulate(
      only: [],
      () => tasks.all(
        () => tern.set_handover("master", 24),
        () => if is_plan {
          verdict(tern.office.post("{tern.path}/plan?due_by=2027-03-25", ""))
        } else {
          tern.relieve(ann, "suez")
        },
      ),
    )

    saved = tern.office.get(tern.path)
    expect handover_hours(saved) == (24, 4)
    if changed.json_at("posts.0.broken") != "null" {
      expect booked == "ok" and tern.outlook() == "handover_too_short"
    } else if booked == "ok" {
      expect is_plan and relief_at(saved, "posts.0.relief") == "ann suez rotterdam"
    } else {
      expect booked == if is_plan { "plan_outdated" } else { "handover_too_short" }
      expect saved.json_at("posts.0.relief") == "null"
    }
  })
}

test "no reply tells a seafarer about someone else's record" {
  set_time_limit(5m)
  two_worlds.run(with_server, worlds => {
    tern = usual_ship()
    (ann, bo) = (sailor(tern.office, "ann"), sailor(tern.office, "bo"))
    _ = worlds.secretly(
      owner: ann.client,
      outsiders: [bo.client, tern.holder("cook").client, anonymous()],
      () => {
        set_papers(tern.office, ann, tour_days: 45)
        ann.send_readiness(ann.client, "2027-03-05")
      },
    )
  })
}

test "no reply tells a seafarer about a relief that they have no part in" {
  set_time_limit(5m)
  two_worlds.run(with_server, worlds => {
    tern = usual_ship()
    (ann, bo) = (replacement(tern.office, "ann"), sailor(tern.office, "bo"))
    _ = worlds.secretly(
      owner: tern.master.client,
      outsiders: [bo.client, tern.holder("cook").client, anonymous()],
      () => tern.book("mate", ann, "rotterdam", "rotterdam"),
    )

    expect tern.record("calls/rotterdam/arrival") == "ok"
    for outsider in [bo.client, tern.holder("cook").client] {
      for step in ["sign-on", "sign-off"] { _ = outsider.post("{tern.path}/posts/mate/{step}", "") }
    }
  })
}

// A customer here is one ship's captain and the replacements for it. Each route is sent once, so
// that the next two tests have a working request to start from.
fn set_up_ship(name: Str) -> Customer {
  office = log_in("office")
  (master, one, two) =
    (sailor(office, name), sailor(office, "{name}-one"), sailor(office, "{name}-two"))
  for each in [master, one, two] { each.give_readiness("2027-03-01") }

  crew = ["mate", "cook"].map(post => enrolled(office, "{name}-{post}"))
  tern = enter_ship(office, ShipEntry { ..crew_of_three(master, crew[0], crew[1]), name })
  expect tern.revise([rotterdam, suez, colombo, singapore]).status() == 200
  expect tern.record("calls/rotterdam/arrival") == "ok"

  expect tern.book("mate", two, "rotterdam", "rotterdam").status() == 200
  expect tern.record("posts/mate/sign-on") == "ok"
  expect office.post("{tern.path}/posts/mate/call-off", "").status() == 200
  two.give_readiness("2027-03-05")
  expect tern.book("master", two, "suez", "colombo").status() == 200
  expect tern.set_handover("master", 30).status() == 200

  expect tern.book("cook", one, "rotterdam", "rotterdam").status() == 200
  expect tern.record("posts/cook/sign-on") == "ok"
  move_clock(2h)
  expect tern.record("posts/cook/sign-off") == "ok"
  expect tern.record("calls/rotterdam/departure") == "ok"
  Customer {
    people: [master.client, one.client, two.client],
    staff: [office],
    staff_only: [
      "GET POST /seafarers",
      "PATCH /seafarers/:id",
      "/seafarers/:id/invitation",
      "GET POST /ships",
      "DELETE /ships/:id",
      "/ships/:id/beds",
      "/ships/:id/posts/:post/handover",
      "/ships/:id/contracts/:seafarer",
      "/ships/:id/plan",
      "/ships/:id/posts/:post/relief",
      "/ships/:id/posts/:post/call-off",
    ],
  }
}

test "no route lets a captain at another ship, or do a crewing officer's work" {
  set_time_limit(5m)

  access_test.run(with_server, set_up_ship, [
    :shared_input("POST /join", "invitation"),  // It's meant to work for whoever holds it.

    // These name possible replacements, and those who are ashore belong to no one ship.
    :shared_reply("GET /ships/:id/posts/:post/alternatives"),
    :shared_reply("GET /ships/:id/report"),
    :shared_reply("PUT /ships/:id/voyage"),
  ])
}

// The search can't replay the wait for a handover, or enter a ship whose crew already has one. So
// it starts with the mate and the cook free to sign off at Suez, and with a crew that has no ship.
fn set_up_search(name: Str) -> Customer {
  customer = set_up_ship(name)
  office = log_in("office")
  listed = office.get("/ships")
  at = if listed.text_at("ships.0.name") == name { 0 } else { 1 }
  ship = "/ships/{listed.text_at("ships.{at}.id")}"
  people =
    ["three", "four", "five", "six", "seven"].map(each => replacement(office, "{name}-{each}"))

  expect office.put("{ship}/beds", `{"beds":6}`).status() == 200
  expect office.post("{ship}/calls/suez/arrival", "").status() == 200
  for (post, by) in [("mate", people[0]), ("cook", people[1])] {
    booking = json.object().put("replacement", by.id).put("joins", "suez").put("leaves", "suez")
    expect office.put("{ship}/posts/{post}/relief", booking.finish()).status() == 200
    expect office.post("{ship}/posts/{post}/sign-on", "").status() == 200
  }

  move_clock(6h)
  other = enter_ship(office, crew_of_three(people[2], people[3], people[4]))
  expect office.delete(other.path).status() == 204
  customer
}

test "no sequence of requests breaks a rule, or gets a 500" (seed: request_search.Seed) {
  set_time_limit(5m)
  request_search.run(with_server, seed, set_up_search)
}
