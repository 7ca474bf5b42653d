// These tests run the real server on a simulated network, disk and clock.
import json
import sim
import tasks
import server/access_test { Customer }
import server/request_search
import server/scenarios { anonymous, kill, move_clock, Reply, start }
import server/two_worlds
import ./samples { call, moment }
import ./voyage { Call }
import ./scenes/helpers/people { enrolled, replacement, Sailor, sailor, set_papers }
import ./scenes/helpers/service {
  log_in, only, relief_at, set_clock, set_clock_to, verdict, with_server,
}
import ./scenes/helpers/setups {
  after_suez, april, as_chained, booked_for_suez, bound_for_suez, chain, colombo, colombo_in_april,
  hamburg, late_rotterdam, may, missed_at_suez, on_a_short_tour, port_call, Rotation, rotation,
  rotterdam, ship_of_one, singapore, sister_ship, suez, tern_and_ann, usual_ship,
}
import ./scenes/helpers/ships {
  crew_of_three, enter_ship, post_entry, PostEntry, send_ship, ShipEntry, TestShip,
}

with scenarios

test "a holder whose certificate ends before their contract is pointed out" {
  with_server(() => {
    tern = usual_ship()
    expect tern.office.get(tern.path).json_at("posts.2.holder.is_certified") == "true"
    set_papers(tern.office, tern.holder("cook"), certified_until: "2027-08-31")
    expect tern.office.get(tern.path).json_at("posts.2.holder.is_certified") == "false"
  })
}

test "a late ship keeps its relief through other changes, until the captain revises the voyage" {
  with_server(() => {
    (tern, ann) = booked_for_suez()
    (office, mia, other) = (tern.office, tern.holder("mate"), sister_ship(tern.office))
    set_clock(10, 17)
    reply = match each("readiness", "contract", "beds", "handover", "papers") {
      "readiness" => mia.send_readiness(mia.client, "2028-01-01")
      "contract" => tern.set_limit(tern.master, "2027-03-13")
      "beds" => office.put("{tern.path}/beds", `{"beds":4}`)
      "handover" => tern.set_handover("master", 6)
      else => office.patch("/seafarers/{ann.id}", `{"name":"Ann Lee"}`)
    }

    expect reply.status() == 200
    expect office.get(tern.path).json_at("posts.0.broken") == "null"
    expect tern.post_field("0.relief.handover_starts") == "2027-03-10T08:00:00.000Z"
    expect other.book("cook", ann, "colombo", "colombo").text_at("error") == "already_assigned"

    _ = tern.set_voyage([call("suez", 11), late_rotterdam, hamburg])
    expect tern.post_field("0.relief.handover_starts") == "2027-03-11T08:00:00.000Z"
  })
}

test "a departure that's recorded late keeps a relief at the next call" {
  with_server(() => {
    (tern, ann, _) = bound_for_suez()
    expect tern.set_limit(tern.master, "2027-03-25").status() == 200
    expect tern.book("master", ann, "rotterdam", "rotterdam").status() == 200
    expect tern.record("calls/suez/arrival") == "ok"
    set_clock(21, 8)
    expect tern.record("calls/suez/departure") == "ok"
    expect tern.office.get(tern.path).json_at("posts.0.broken") == "null"
    expect tern.overdue() == only("master", "call_is_over")

    later = port_call("rotterdam", "rotterdam", moment(23, 6), moment(23, 22))
    expect tern.set_voyage([later, hamburg]).json_at("overdue") == "[]"
    expect tern.post_field("0.relief.handover_starts") == "2027-03-23T06:00:00.000Z"
  })
}

test "an extension doesn't free the bed of a late relief, so it's no better than the report said" {
  with_server(() => {
    (tern, ann, bo) = bound_for_suez()
    expect tern.book("mate", bo, "suez", "rotterdam").status() == 200
    set_clock(11, 9)
    expect tern.overdue() == only("mate", "call_is_over")
    report = "{tern.path}/report"
    expect tern.office.get(report).text_at("unbooked.0.if_extended.holder_leaves_on")
      == "2027-03-27"

    extended = tern.set_limit(tern.master, "2027-03-20")
    expect tern.office.get(report).int_at("unbooked.0.alternatives.size") == 0
    expect relief_at(extended, "posts.1.relief") == "bo suez rotterdam"
    expect tern.book("master", ann, "rotterdam", "rotterdam").text_at("error") == "no_bed"
  })
}

test "a late relief goes by the clock in a revision, and when it no longer works as booked" {
  with_server(() => {
    (tern, ann) = booked_for_suez()
    set_clock(10, 17)
    (reply, reason) = match each("voyage", "readiness", "beds", "departure") {
      "voyage" => (tern.set_voyage([suez, late_rotterdam, hamburg]), "handover_too_short")
      "readiness" => (tern.office.delete("/seafarers/{ann.id}/readiness"), "not_ready")
      "beds" => (tern.office.put("{tern.path}/beds", `{"beds":2}`), "handover_too_short")
      else => {
        expect tern.record("calls/suez/arrival") == "ok"
        expect tern.record("posts/master/sign-on") == "handover_too_short"
        (tern.office.post("{tern.path}/calls/suez/departure", ""), "missed")
      }
    }

    expect reply.status() == 200
    expect tern.post_field("0.broken.reason") == reason
  })
}

test "a late relief that no longer works as booked is kept if it can start later" {
  with_server(() => {
    (tern, ann) = booked_for_suez()
    _ = tern.set_voyage([Call { ..suez, departs: moment(12, 20) }, late_rotterdam, hamburg])
    set_clock(10, 17)
    ann.give_readiness("2027-03-11", by: tern.office)
    expect tern.post_field("0.relief.handover_starts") == "2027-03-11T00:00:00.000Z"
  })
}

test "a relief that isn't made in time is reported as overdue, and stays booked" {
  with_server(() => {
    (tern, _) = booked_for_suez()
    booked = tern.office.get(tern.path).json_at("posts.0")
    for (at, overdue) in [
      (moment(10, 15) + 59m, "[]"),
      (moment(10, 16) + 1m, only("master", "handover_too_short")),
      (moment(10, 21), only("master", "call_is_over")),
      (moment(13, 0), only("master", "past_contract_limit")),
    ] {
      set_clock_to(at)
      for query in ["", "?due_by=2027-03-01"] {
        report = tern.master.client.get("{tern.path}/report{query}")
        expect report.json_at("overdue") == overdue
        expect report.json_at("broken") == "[]"
        expect not report.json_at("unbooked").contains(`"master"`)
      }

      expect tern.office.post("{tern.path}/plan", "").status() == 200
      expect tern.office.get(tern.path).json_at("posts.0") == booked
    }
  })
}

test "a handover in the port that the ship is in is overdue once the holder is past their limit" {
  with_server(() => {
    (tern, _) = booked_for_suez()
    set_clock(10, 8)
    for step in ["calls/suez/arrival", "posts/master/sign-on"] { expect tern.record(step) == "ok" }
    set_clock_to(moment(12, 23) + 59m)
    expect tern.overdue() == "[]"

    set_clock(13, 0)
    expect tern.overdue() == only("master", "past_contract_limit")
    expect tern.set_voyage([suez, hamburg]).json_at("overdue")
      == only("master", "past_contract_limit")
    expect tern.set_limit(tern.master, "2027-03-14").status() == 200
    expect tern.overdue() == "[]"
  })
}

test "overdue posts come most urgent first" {
  with_server(() => {
    (tern, ann, bo) = bound_for_suez()
    expect tern.set_limit(tern.master, "2027-03-27").status() == 200
    expect tern.book("master", ann, "hamburg", "hamburg").status() == 200
    expect tern.book("mate", bo, "suez", "rotterdam").status() == 200
    set_clock(27, 23)
    report = tern.office.get("{tern.path}/report")
    expect [0, 1].map(at => report.text_at("overdue.{at}.post")).join(" ") == "mate master"
  })
}

test "the report lists a holder who isn't certified, which doesn't make their post due" {
  with_server(() => {
    (tern, _) = booked_for_suez()
    path = "{tern.path}/report"
    expect tern.set_limit(tern.holder("mate"), "2027-06-25").status() == 200
    set_papers(tern.office, tern.holder("mate"), certified_until: "2027-06-24")
    for report in [
      tern.office.get(path),
      tern.master.client.get("{path}?due_by=2027-03-01"),
      tern.set_voyage([suez, late_rotterdam, hamburg]),
    ] {
      expect report.json_at("uncertified") == `["mate"]` and report.json_at("unbooked") == "[]"
    }

    expect tern.office.post("{tern.path}/plan", "").json_at("booked") == "[]"
    set_papers(tern.office, tern.holder("mate"), certified_until: "2027-06-25")
    expect tern.office.get(path).json_at("uncertified") == "[]"
  })
}

test "uncertified posts come in the order that they were entered, booked or not" {
  with_server(() => {
    (tern, _) = booked_for_suez()
    expect tern.set_limit(tern.master, "2027-03-27").status() == 200
    for each in [tern.holder("mate"), tern.master] {
      set_papers(tern.office, each, certified_until: "2027-03-01")
    }

    expect tern.office.get("{tern.path}/report").json_at("uncertified") == `["master","mate"]`
  })
}

fn TestShip.sail_to_colombo(self) {
  for step in ["antwerp/arrival", "antwerp/departure", "colombo/arrival"] {
    expect @record("calls/{step}") == "ok"
  }
}

// The officer logs in again, since every session may have run out by then.
fn TestShip.sign_on_at(self, at: Moment) -> Text {
  set_clock_to(at)
  verdict(log_in("office").post("{@path}/posts/master/sign-on", ""))
}

test "after a sign-off, nobody is booked or signs on until their rest is over" {
  with_server(() => {
    Rotation { office, tern, skua, .. } = rotation()
    max = tern.master
    max.give_readiness("2027-03-01")
    tern.sign_on_at_suez()
    set_clock(10, 13)
    expect tern.record("posts/master/sign-off") == "ok"
    expect office.get("/seafarers/{max.id}").json_at("readiness") == "null"
    expect skua.relieve(max, "antwerp") == "not_ready"

    max.give_readiness("2027-03-11")
    expect skua.relieve(max, "antwerp") == "not_rested"
    set_papers(office, max, rest_days: 25)
    expect skua.relieve(max, "antwerp") == "ok"
    set_papers(office, max, rest_days: 30)
    expect skua.outlook() == "not_rested"
    expect skua.relieve(max, "colombo") == "ok" and skua.outlook() == "04-10T08:00"
    set_papers(office, max, rest_days: 31)
    expect skua.outlook() == "04-11T00:00"

    (from, refusal) = each(("2027-03-11", "not_rested"), ("2027-04-11", "not_ready"))
    max.give_readiness(from)
    skua.sail_to_colombo()
    expect skua.sign_on_at(moment(april + 11, 0) - 1m) == refusal
    expect skua.sign_on_at(moment(april + 11, 0)) == "ok"
  })
}

test "a ship can be entered with a holder who's still resting" {
  with_server(() => {
    Rotation { office, tern, .. } = rotation()
    tern.sign_on_at_suez()
    set_clock(10, 13)
    expect tern.record("posts/master/sign-off") == "ok"
    crew = ["bo", "cy"].map(name => enrolled(office, name))
    expect send_ship(office, crew_of_three(tern.master, crew[0], crew[1])).status() == 201
  })
}

test "a holder whose own relief is booked can be booked for one next tour, after their rest" {
  with_server(() => {
    Rotation { office, tern, skua, gull, ann } = rotation()
    max = tern.master
    expect skua.relieve(max, "antwerp") == "not_rested"
    max.give_readiness("2027-03-10")
    expect skua.relieve(max, "colombo") == "not_ready"
    max.give_readiness("2027-03-11")
    expect office.delete("{tern.path}/posts/master/relief").status() == 200
    expect skua.relieve(max, "colombo") == "already_assigned"
    expect tern.relieve(ann, "suez") == "ok"

    expect skua.relieve(max, "colombo") == "ok" and skua.outlook() == "04-10T08:00"
    own = max.client.get("/seafarers/{max.id}/posts")
    expect [0, 1].map(at => own.text_at("posts.{at}.ship_name")).join(" ") == "Tern Skua"
    expect gull.relieve(max, "hamburg") == "already_assigned"

    // Nor can someone who's booked be entered on a new ship.
    crew = ["bo", "cy"].map(name => enrolled(office, name))
    expect verdict(send_ship(office, crew_of_three(ann, crew[0], crew[1]))) == "already_assigned"
  })
}

test "alternatives, extensions and plans consider a next tour" {
  with_server(() => {
    Rotation { office, skua, .. } = rotation()
    expect skua.offers() == ["max singapore singapore", "max colombo colombo"]
    expect skua.set_limit(skua.master, "2027-04-09").status() == 200
    expect relief_at(office.get("{skua.path}/report"), "unbooked.0.if_extended")
      == "max colombo colombo"
    expect skua.set_limit(skua.master, "2027-04-30").status() == 200
    expect relief_at(office.post("{skua.path}/plan?due_by=2027-04-30", ""), "booked.0.relief")
      == "max singapore singapore"
  })
}

test "a plan that races the loss of its replacement's own relief is refused as outdated" {
  with_server(() => {
    Rotation { office, tern, skua, ann, .. } = rotation()

    // Otherwise the plan could book Ann, once her relief is canceled.
    set_papers(office, ann, ports: ["suez"])
    outcome = simulate(
      only: [],
      () => tasks.all(
        () => office.post("{skua.path}/plan?due_by=2027-04-30", ""),
        () => verdict(office.delete("{tern.path}/posts/master/relief")),
      ),
    )

    is_booked = office.get(skua.path).json_at("posts.0.relief") != "null"
    expect outcome.1 == if is_booked { "has_next_tour" } else { "ok" }
    expect verdict(outcome.0) == "ok" or (verdict(outcome.0) == "plan_outdated" and not is_booked)
  })
}

test "a revision moves a next tour or breaks the chain, and only reports on its own ship" {
  with_server(() => {
    ships = chain()
    tern = ships.tern
    expect tern.revise([call("suez", 12), call("rotterdam", 20)]).status() == 200
    expect ships.outlook() == "03-12T08:00 04-12T00:00 05-15T08:00"

    for day in [13, 10] {
      expect tern.revise([call("suez", day), call("rotterdam", 20)]).json_at("broken") == "[]"
      expect ships.outlook() == "03-{day}T08:00 not_rested not_relieved"
      listed = ships.office.get("/ships")
      expect [0, 1, 2].map(at => listed.json_at("ships.{at}.broken")).join(" ")
        == `[] ["master"] ["master"]`
    }

    for other in [ships.skua, ships.gull] {
      expect tern.master.client.get(other.path).status() == 404
    }
  })
}

test "a replacement who withdraws breaks every next tour that counted on them" {
  with_server(() => {
    ships = chain()
    expect ships.ann.client.delete("/seafarers/{ships.ann.id}/readiness").status() == 200
    expect ships.outlook() == "not_ready not_relieved not_relieved"
  })
}

test "an officer can't undo a rotation by accident, but can from its far end" {
  with_server(() => {
    ships = chain()
    Rotation { office, tern, skua, gull, ann } = ships
    expect verdict(office.delete("{tern.path}/posts/master/relief")) == "has_next_tour"
    expect tern.relieve(ann, "rotterdam") == "has_next_tour"
    expect skua.relieve(tern.master, "singapore") == "has_next_tour"
    expect ships.outlook() == as_chained
    expect tern.offers() == ["ann suez suez"]

    expect office.delete("{gull.path}/posts/master/relief").status() == 200
    expect skua.relieve(tern.master, "singapore") == "ok" and tern.relieve(ann, "rotterdam") == "ok"
  })
}

test "a late sign-off moves a next tour, and keeps the readiness for it" {
  with_server(() => {
    ships = chain()
    Rotation { office, tern, skua, .. } = ships
    tern.sign_on_at_suez()
    set_clock(11, 9)
    expect tern.record("posts/master/sign-off") == "ok"
    kill()
    start([])
    max = office.get("/seafarers/{tern.master.id}")
    expect max.text_at("signed_off_on") == "2027-03-11"
    expect max.text_at("readiness.from") == "2027-03-11"
    expect skua.outlook() == "04-11T00:00"

    skua.sail_to_colombo()
    expect skua.sign_on_at(moment(april + 11, 0) - 1m) == "not_rested"
    expect skua.sign_on_at(moment(april + 11, 0)) == "ok"
    expect relief_at(log_in("office").get(ships.gull.path), "posts.0.relief")
      == "sam hamburg hamburg"
  })
}

test "a next tour is overdue while its replacement is kept aboard, and breaks when they sign off" {
  with_server(() => {
    ships = chain()
    Rotation { office, tern, skua, gull, .. } = ships
    tern.sign_on_at_suez()
    set_clock(12, 23)
    expect skua.overdue() == "[]"
    set_clock(13, 0)
    expect skua.overdue() == only("master", "not_rested") and tern.overdue() == "[]"
    expect office.put("{skua.path}/beds", `{"beds":3}`).status() == 200
    expect ships.outlook() == as_chained

    if each(true, false) {
      expect tern.record("posts/master/sign-off") == "ok"
      expect skua.outlook() == "not_rested" and gull.outlook() == "not_relieved"
      expect office.get("/seafarers/{tern.master.id}").text_at("readiness.from") == "2027-03-11"
    } else {
      skua.sail_to_colombo()
      expect skua.record("posts/master/sign-on") == "not_relieved"  // He isn't rested either.
      expect skua.sign_on_at(moment(april + 10, 8)) == "not_relieved"
    }
  })
}

test "a longer rest moves a next tour, or breaks the chain" {
  with_server(() => {
    ships = chain()
    set_papers(ships.office, ships.tern.master, rest_days: 32)
    expect ships.outlook() == "03-10T08:00 04-12T00:00 05-15T08:00"
    set_papers(ships.office, ships.tern.master, rest_days: 33)
    expect ships.outlook() == "03-10T08:00 not_rested not_relieved"
  })
}

test "a late sign-on moves a next tour, a call-off breaks it, and neither is refused" {
  with_server(() => {
    ships = chain()
    tern = ships.tern
    _ = tern.set_voyage([Call { ..suez, departs: moment(14, 20) }])
    (day, later) = each((12, "04-12T00:00 05-15T08:00"), (13, "not_rested not_relieved"))
    set_clock(day, 8)
    expect tern.overdue() == only("master", "has_next_tour")
    for step in ["calls/suez/arrival", "posts/master/sign-on"] { expect tern.record(step) == "ok" }
    expect "{ships.skua.outlook()} {ships.gull.outlook()}" == later

    expect ships.office.post("{tern.path}/posts/master/call-off", "").status() == 200
    expect ships.skua.outlook() == if day == 12 { "not_relieved" } else { "not_rested" }
    expect ships.gull.outlook() == "not_relieved"
  })
}

test "a chain can come back to the ship that was revised, whose report then shows the break" {
  with_server(() => {
    tern = usual_ship()
    skua = ship_of_one(tern.office, "Skua", "sam", "2027-04-30", [call("hamburg", 12)])
    tern.holder("mate").give_readiness("2027-03-11")
    skua.master.give_readiness("2027-03-13")
    expect tern.book("mate", replacement(tern.office, "ann"), "suez", "suez").status() == 200
    expect skua.relieve(tern.holder("mate"), "hamburg") == "ok"
    expect tern.book("cook", skua.master, "colombo", "colombo").status() == 200

    report = tern.revise([call("suez", 12), call("colombo", 21)])
    expect report.status() == 200 and skua.outlook() == "not_rested"
    expect report.int_at("broken.size") == 1 and report.text_at("broken.0.post") == "cook"
    expect report.text_at("broken.0.broken.reason") == "not_relieved"
  })
}

test "two holders can't be booked to relieve each other" {
  with_server(() => {
    Rotation { tern, skua, .. } = rotation()
    expect skua.relieve(tern.master, "colombo") == "ok"
    expect tern.set_limit(tern.master, "2027-06-30").status() == 200
    _ = tern.set_voyage([suez, call("hamburg", may + 15)])
    expect tern.relieve(skua.master, "hamburg") == "has_next_tour"
  })
}

test "a next tour that races a change to the first relief never outlasts what it counts on" {
  with_server(() => {
    Rotation { office, tern, skua, gull, .. } = rotation()
    way = each("cancel", "revision", "another ship")
    outcome = simulate(
      only: [],
      () => tasks.all(
        () => skua.relieve(tern.master, "colombo"),
        () => match way {
          "cancel" => verdict(office.delete("{tern.path}/posts/master/relief"))
          "revision" => verdict(tern.revise([call("suez", 13)]))
          else => gull.relieve(tern.master, "hamburg")
        },
      ),
    )

    expect match (way, outcome.0[..]) {
      ("cancel", "ok") => outcome.1 == "has_next_tour"
      ("revision", "ok") => outcome.1 == "ok" and skua.outlook() == "not_rested"
      ("revision", refusal) => refusal == "not_ready" and outcome.1 == "ok"
      (_, "ok") => outcome.1 == "already_assigned"
      (_, refusal) => refusal == "already_assigned" and outcome.1 == "ok"
    }
  })
}

test "whatever fails, a revision breaks the whole chain or changes nothing" {
  set_time_limit(120s)
  with_server(() => {
    ships = chain()
    reply = simulate(() => ships.tern.revise([call("suez", 13)]))
    expect ships.outlook() == "03-13T08:00 not_rested not_relieved"
      or (ships.outlook() == as_chained and reply.end is not :status(200))
  })
}

// A ship whose master and cook each have a handover of 4 hours, and Ann, who could only be master.
fn wanting_a_master() -> (TestShip, Sailor) {
  office = log_in("office")
  (master, cook, ann) = (sailor(office, "max"), sailor(office, "cy"), sailor(office, "ann"))
  galley = `{"certificates":{"galley":"2030-01-01"}}`
  expect office.patch("/seafarers/{cook.id}", galley).status() == 200
  posts = [
    post_entry("master", master, "2027-03-25"),
    PostEntry { ..post_entry("cook", cook, "2027-03-25"), certificates: ["galley"] },
  ]
  tern = enter_ship(office, ShipEntry { posts }, [suez, call("rotterdam", 20)])
  ann.give_readiness("2027-03-01")
  (tern, ann)
}

// The master's and the cook's.
fn handover_hours(ship: Reply) -> (Int, Int) {
  (ship.int_at("posts.0.handover_hours"), ship.int_at("posts.1.handover_hours"))
}

test "a handover's new length is for that post alone, can be given again and outlasts a restart" {
  with_server(() => {
    (tern, _) = wanting_a_master()
    was = tern.office.get(tern.path)
    changed = tern.set_handover("master", 6)
    expect changed.status() == 200 and handover_hours(changed) == (6, 4)
    expect changed.body.replace(`"handover_hours":6`, `"handover_hours":4`) == was.body
    expect tern.set_handover("master", 6).body == changed.body
    kill()
    start([])
    expect tern.office.get(tern.path).body == changed.body
  })
}

test "a relief that's booked takes its handover's new length" {
  with_server(() => {
    (tern, ann) = wanting_a_master()
    expect tern.relieve(ann, "suez") == "ok"
    for (hours, ends) in [(6, "2027-03-10T14:00:00.000Z"), (2, "2027-03-10T10:00:00.000Z")] {
      changed = tern.set_handover("master", hours)
      expect relief_at(changed, "posts.0.relief") == "ann suez suez"
      expect changed.text_at("posts.0.relief.handover_starts") == "2027-03-10T08:00:00.000Z"
      expect changed.text_at("posts.0.relief.handover_ends") == ends
      expect ann.client.get("/seafarers/{ann.id}/posts").json_at("posts.0.post")
        == changed.json_at("posts.0")
    }
  })
}

test "bookings, alternatives and plans go by a handover's new length" {
  with_server(() => {
    (tern, ann) = wanting_a_master()
    expect tern.offers() == ["ann rotterdam rotterdam", "ann suez suez"]
    expect tern.set_handover("master", 24).status() == 200
    expect tern.relieve(ann, "suez") == "handover_too_short"
    expect tern.offers() == ["ann suez rotterdam"]
    planned = tern.office.post("{tern.path}/plan?due_by=2027-03-25", "")
    expect planned.int_at("booked.size") == 1 and planned.text_at("booked.0.post") == "master"
    expect relief_at(planned, "booked.0.relief") == "ann suez rotterdam"
  })
}

test "a handover that's under way counts its new length from the sign-on, and the post keeps it" {
  sim.set_max_delay(0ms)  // Otherwise she signs on a few milliseconds after 08:00.
  with_server(() => {
    (tern, ann) = wanting_a_master()
    expect tern.relieve(ann, "suez") == "ok"
    expect tern.record("calls/suez/arrival") == "ok"
    set_clock(10, 8)
    expect tern.record("posts/master/sign-on") == "ok"
    expect tern.post_field("0.relief.handover_starts") == "2027-03-10T08:00:00.000Z"
    set_clock(10, 9)
    (hours, ends) = each((6, moment(10, 14)), (2, moment(10, 10)))
    expect tern.set_handover("master", hours).status() == 200
    set_clock_to(ends - 1m)
    expect tern.record("posts/master/sign-off") == "handover_not_over"
    set_clock_to(ends)
    expect tern.record("posts/master/sign-off") == "ok"
    expect tern.post_field("0.holder.seafarer.name") == "ann"
    expect handover_hours(tern.office.get(tern.path)) == (hours, 4)
  })
}

test "a broken relief stays broken at a new length that would fit, until it's booked again" {
  with_server(() => {
    (tern, ann) = wanting_a_master()
    expect tern.relieve(ann, "suez") == "ok"
    sooner = Call { ..suez, departs: moment(10, 11) }
    expect tern.revise([sooner, call("rotterdam", 20)]).status() == 200
    expect tern.outlook() == "handover_too_short"
    expect tern.set_handover("master", 2).status() == 200
    expect tern.outlook() == "handover_too_short"
    expect tern.offers() == ["ann rotterdam rotterdam", "ann suez suez"]
    expect tern.relieve(ann, "suez") == "ok" and tern.outlook() == "03-10T08:00"
  })
}

test "only a crewing officer gives a handover a new length, of 1 to 8,760 whole hours" {
  with_server(() => {
    (tern, ann) = wanting_a_master()
    (office, path) = (tern.office, "{tern.path}/posts/master/handover")
    was = office.get(tern.path)
    for each in [tern.master, ann] {
      expect each.client.put(path, `{"handover_hours":6}`).status() == 403
    }

    bad_beds = office.put("{tern.path}/beds", `{"beds":0}`)
    for body in [
      `{"handover_hours":0}`,
      `{"handover_hours":8761}`,
      `{"handover_hours":2.5}`,
      `{}`,
    ] {
      refused = office.put(path, body)
      expect refused.status() == 400 and verdict(refused) == verdict(bad_beds)
    }

    expect tern.set_handover("bosun", 6).status() == 404
    expect TestShip { ..tern, path: "/ships/nothing" }.set_handover("master", 6).status() == 404
    expect office.get(tern.path).body == was.body
    for hours in [1, 8760] {
      expect handover_hours(tern.set_handover("master", hours)) == (hours, 4)
    }
  })
}

test "a longer handover breaks a relief if it would outlast the call, or the holder's contract" {
  with_server(() => {
    (tern, ann) = wanting_a_master()
    (departs, longest, reason) =
      each((moment(10, 20), 12, "handover_too_short"), (moment(12, 20), 15, "past_contract_limit"))
    _ = tern.set_voyage([Call { ..suez, departs }])
    expect tern.set_limit(tern.master, "2027-03-10").status() == 200
    expect tern.relieve(ann, "suez") == "ok"
    expect tern.set_handover("master", longest).status() == 200 and tern.outlook() == "03-10T08:00"
    expect tern.set_handover("master", longest + 1).text_at("posts.0.broken.reason") == reason
    expect tern.office.get("{tern.path}/report").text_at("broken.0.broken.reason") == reason
  })
}

test "a handover that's under way and is made too long breaks, and keeps its bed" {
  with_server(() => {
    tern = usual_ship()
    (ann, bo) = (replacement(tern.office, "ann"), replacement(tern.office, "bo"))
    tern.start_handover(ann)
    expect tern.book("mate", ann, none, "rotterdam").status() == 200
    expect tern.book("cook", bo, "colombo", "colombo").status() == 200

    set_clock(2, 16)
    changed = tern.set_handover("mate", 24)
    expect changed.text_at("posts.1.broken.reason") == "handover_too_short"
    expect changed.text_at("posts.1.successor.contract_ends") == "2027-05-31"
    expect changed.text_at("posts.2.broken.reason") == "no_bed"
    expect tern.record("posts/mate/sign-off") == "not_booked_here"
    expect tern.book("mate", ann, none, "suez").status() == 200
  })
}

test "a handover's new length moves a next tour either way, or breaks the chain for good" {
  with_server(() => {
    ships = chain()

    // With a long stay in Suez, it's the handover that says when Max goes home.
    _ = ships.tern.set_voyage([Call { ..suez, departs: moment(14, 20) }])
    (too_long, broken) = each(
      (72, "03-10T08:00 not_rested not_relieved"),
      (120, "handover_too_short not_relieved not_relieved"),
    )
    for (hours, outlook) in [
      (48, "03-10T08:00 04-12T00:00 05-15T08:00"),
      (4, as_chained),
      (too_long, broken),
      (4, broken),
    ] {
      expect ships.tern.set_handover("master", hours).status() == 200
      expect ships.outlook() == outlook
    }
  })
}

test "a booking or a plan that races a longer handover never leaves too little time for it" {
  with_server(() => {
    (tern, ann) = wanting_a_master()
    is_plan = each(true, false)
    (changed, booked) = simulate(
      only: [],
      () => tasks.all(
        () => tern.set_handover("master", 24),
        () => if is_plan {
          verdict(tern.office.post("{tern.path}/plan?due_by=2027-03-25", ""))
        } else {
          tern.relieve(ann, "suez")
        },
      ),
    )

    saved = tern.office.get(tern.path)
    expect handover_hours(saved) == (24, 4)
    if changed.json_at("posts.0.broken") != "null" {
      expect booked == "ok" and tern.outlook() == "handover_too_short"
    } else if booked == "ok" {
      expect is_plan and relief_at(saved, "posts.0.relief") == "ann suez rotterdam"
    } else {
      expect booked == if is_plan { "plan_outdated" } else { "handover_too_short" }
      expect saved.json_at("posts.0.relief") == "null"
    }
  })
}

test "a holder isn't offered, planned or booked to leave at a call that's over" {
  with_server(() => {
    (tern, ann) = missed_at_suez("2027-03-25")
    set_clock(23, 9)
    report = tern.office.get("{tern.path}/report")
    expect report.int_at("broken.0.alternatives.size") == 1
    expect report.text_at("broken.0.alternatives.0.leaves.id") == "hamburg"
    expect tern.office.post("{tern.path}/plan", "").text_at("booked.0.relief.holder_leaves_on")
      == "2027-03-24"
    expect verdict(tern.book("master", ann, none, "rotterdam")) == "call_is_over"

    expect tern.record("calls/rotterdam/arrival") == "ok"
    expect verdict(tern.book("master", ann, none, "rotterdam")) == "ok"
  })
}

test "an extension passes by a call that's over, unless the ship is in it" {
  with_server(() => {
    (tern, _) = missed_at_suez(each("2027-03-21", "2027-03-19"))
    set_clock(23, 9)
    report = tern.office.get("{tern.path}/report")
    expect report.int_at("broken.0.alternatives.size") == 0
    expect report.text_at("broken.0.if_extended.leaves.id") == "hamburg"

    expect tern.set_limit(tern.master, "2027-03-19").status() == 200
    expect tern.record("calls/rotterdam/arrival") == "ok"
    expect tern.office.get("{tern.path}/report").text_at("broken.0.if_extended.holder_leaves_on")
      == "2027-03-20"
  })
}

test "a handover whose last call is over is overdue, and only a revision breaks it" {
  sim.set_max_delay(0ms)
  with_server(() => {
    (tern, ann) = missed_at_suez("2027-03-25")
    expect verdict(tern.book("master", ann, none, "rotterdam")) == "ok"
    set_clock_to(moment(20, 20) - 1ms)  // A scene's clock can only be set to the millisecond.
    expect tern.overdue() == "[]"
    move_clock(1m)
    expect tern.overdue() == only("master", "call_is_over")
    expect tern.office.put("{tern.path}/beds", `{"beds":3}`).text_at("posts.0.relief.leaves.id")
      == "rotterdam"

    if each(true, false) {
      expect tern.record("calls/rotterdam/arrival") == "ok" and tern.overdue() == "[]"
      expect tern.set_voyage(after_suez).json_at("broken") == "[]"
      expect tern.record("posts/master/sign-off") == "ok"
    } else {
      expect tern.set_voyage(after_suez).text_at("broken.0.broken.reason") == "call_is_over"
    }
  })
}

test "a call that's over is closed to the holder while the ship is still in an earlier one" {
  with_server(() => {
    (tern, ann) = tern_and_ann("2027-03-25", [suez] + after_suez)
    expect tern.record("calls/suez/arrival") == "ok"
    set_clock(23, 9)
    expect verdict(tern.book("master", ann, "suez", "rotterdam")) == "call_is_over"
    expect verdict(tern.book("master", ann, "suez", "hamburg")) == "ok"
  })
}

test "a replacement takes over on the last day of her contract, even if the ship is late" {
  with_server(() => {
    (tern, _) = on_a_short_tour()
    set_clock_to(moment(23, 0) - 1m)
    expect tern.record("calls/rotterdam/arrival") == "ok" and tern.overdue() == "[]"
    expect tern.record("posts/master/sign-off") == "ok"
  })
}

test "a replacement past her contract limit is overdue, and can't take over until it's extended" {
  with_server(() => {
    (tern, ann) = on_a_short_tour()
    reason = "replacement_past_contract_limit"
    set_clock(23, 0)
    expect tern.overdue() == only("master", reason)
    expect tern.record("posts/master/sign-off") == "not_in_port"
    expect tern.record("calls/rotterdam/arrival") == "ok"
    expect tern.overdue() == only("master", reason)
    expect tern.record("posts/master/sign-off") == reason
    expect tern.post_field("0.holder.seafarer.name") == "max"

    if each(true, false) {
      expect verdict(tern.office.post("{tern.path}/posts/master/call-off", "")) == "ok"
    } else {
      set_papers(tern.office, ann, certified_until: "2030-01-01")
      expect tern.set_limit(ann, "2027-06-30").status() == 200 and tern.overdue() == "[]"
      expect tern.record("posts/master/sign-off") == "ok"
    }
  })
}

test "if both are past their contract limits, the holder's is the reason that's reported" {
  with_server(() => {
    (tern, _) = on_a_short_tour()
    expect tern.set_limit(tern.master, "2027-03-22").status() == 200
    set_clock(23, 0)
    expect tern.overdue() == only("master", "past_contract_limit")
  })
}

// The master's `is_certified`, in each reply that shows it.
fn TestShip.shown_as_certified(self) -> List<Text> {
  [
    @office.get(@path).json_at("posts.0.holder.is_certified"),
    @office.put("{@path}/beds", `{"beds":2}`).json_at("posts.0.holder.is_certified"),
    @office.get("/seafarers/{@master.id}/posts").json_at("posts.0.post.holder.is_certified"),
    @office.get("{@path}/report?due_by=2027-03-22").json_at("unbooked.0.holder.is_certified"),
    @office.get("{@path}/posts/master/alternatives").json_at("holder.is_certified"),
  ]
}

test "a holder who has overstayed isn't certified from the day after their certificate ends" {
  with_server(() => {
    (tern, _) = tern_and_ann("2027-03-22", [])
    for (at, until, is_certified) in [
      (moment(23, 0) - 1m, "2027-03-22", true),
      (moment(23, 0), "2027-03-22", false),
      (moment(23, 1), "2030-01-01", true),
    ] {
      set_papers(tern.office, tern.master, certified_until: until)
      set_clock_to(at)
      for query in ["", "?due_by=2027-03-01"] {
        expect tern.office.get("{tern.path}/report{query}").json_at("uncertified")
          == if is_certified { "[]" } else { `["master"]` }
      }

      expect tern.shown_as_certified().all(shown => shown == "{is_certified}")
    }
  })
}

test "a replacement who's aboard isn't certified once her certificate has ended" {
  with_server(() => {
    (tern, _) = on_a_short_tour()
    for (day, shown) in [(22, "true"), (23, "false")] {
      set_clock(day, 0)
      expect tern.office.get(tern.path).json_at("posts.0.successor.is_certified") == shown
      expect tern.office.get("{tern.path}/report").json_at("uncertified") == "[]"
    }
  })
}

const long_stay_in_colombo: List<Call> = [
  Call { ..colombo_in_april, departs: moment(april + 15, 20) },
  call("singapore", april + 23),
]

// Max was due home on the 10th, and is still aboard on the 13th. So his next tour on Skua, which
// has a cook too, is booked from 13 April, and it only just lasts until Sam leaves for Gull.
fn tight_chain() -> Rotation {
  (tern, ann) = tern_and_ann("2027-03-25", [Call { ..suez, departs: moment(14, 20) }])
  (office, max) = (tern.office, tern.master)
  (sam, cook) = (sailor(office, "sam"), sailor(office, "cy"))
  posts = [post_entry("master", sam, "2027-04-30"), post_entry("cook", cook, "2027-09-01")]
  skua = enter_ship(office, ShipEntry { name: "Skua", posts }, long_stay_in_colombo)
  gull = ship_of_one(office, "Gull", "gus", "2027-05-31", [call("hamburg", may + 15)])
  set_papers(office, max, rest_days: 30)
  set_papers(office, max, tour_days: 10)
  max.give_readiness("2027-03-11")
  sam.give_readiness("2027-04-29")
  expect tern.relieve(ann, "suez") == "ok"
  tern.sign_on_at_suez()

  set_clock(13, 9)
  expect verdict(skua.book("master", max, "colombo", "singapore")) == "ok"
  expect gull.relieve(sam, "hamburg") == "ok" and skua.outlook() == "04-13T00:00"
  Rotation { office, tern, skua, gull, ann }
}

test "a next tour that would fail with an earlier start keeps its own, and so does the chain" {
  with_server(() => {
    Rotation { office, tern, skua, gull, .. } = tight_chain()
    booked = [skua, gull].map(each => office.get(each.path).json_at("posts"))
    match each("the cook's dates", "beds", "voyage") {
      "the cook's dates" => skua.holder("cook").give_readiness("2027-12-01")
      "beds" => expect office.put("{skua.path}/beds", `{"beds":4}`).status() == 200
      else => _ = skua.set_voyage(long_stay_in_colombo)
    }

    expect skua.outlook() == "04-13T00:00" and skua.overdue() == "[]"
    expect [skua, gull].map(each => office.get(each.path).json_at("posts")) == booked
    set_papers(office, tern.master, tour_days: 120)
    expect skua.outlook() == "04-10T08:00"
  })
}

test "going home sooner doesn't break a next tour that would fail with an earlier start" {
  with_server(() => {
    Rotation { office, tern, skua, .. } = rotation()
    _ = skua.set_voyage([colombo_in_april, call("singapore", april + 22)])
    set_papers(office, tern.master, tour_days: 10)
    tern.master.give_readiness("2027-03-13")
    expect tern.revise([call("suez", 12)]).status() == 200
    expect verdict(skua.book("master", tern.master, "colombo", "singapore")) == "ok"

    tern.master.give_readiness("2027-03-01")
    expect tern.revise([suez]).status() == 200
    expect skua.outlook() == "04-12T00:00" and skua.overdue() == "[]"
  })
}

// Ann has a tour of 10 days, and is ready from the 8th, the last day of a long stay in Suez. She's
// booked to join there, for Max to leave on the 17th.
fn ready_just_in_time() -> (TestShip, Sailor) {
  (tern, ann) = tern_and_ann("2027-03-25", [suez_until(8), call("rotterdam", 17)])
  set_papers(tern.office, ann, tour_days: 10)
  ann.give_readiness("2027-03-08")
  expect verdict(tern.book("master", ann, "suez", "rotterdam")) == "ok"
  expect tern.outlook() == "03-08T00:00"
  (tern, ann)
}

fn suez_until(day: Int) -> Call { port_call("suez", "suez", moment(5, 8), moment(day, 20)) }

test "becoming ready sooner only moves a relief's start up if it would work then" {
  with_server(() => {
    (tern, ann) = ready_just_in_time()
    ann.give_readiness("2027-03-01")
    expect tern.outlook() == "03-08T00:00" and tern.overdue() == "[]"

    // A new booking starts as soon as it can, and nothing else.
    reason = "replacement_past_contract_limit"
    expect verdict(tern.book("master", ann, "suez", "rotterdam")) == reason

    ann.give_readiness("2027-03-07")
    expect tern.outlook() == "03-07T00:00"
    _ = tern.set_voyage([suez_until(8), call("rotterdam", 18)])
    expect tern.outlook() == reason
  })
}

test "a relief that keeps its start and then loses its bed breaks for the bed" {
  with_server(() => {
    (tern, ann) = ready_just_in_time()
    ann.give_readiness("2027-03-01")
    expect tern.office.put("{tern.path}/beds", `{"beds":1}`).status() == 200
    expect tern.outlook() == "no_bed"
  })
}

test "a relief doesn't keep a start that's no longer within its call, even with the ship in port" {
  with_server(() => {
    (tern, ann) = ready_just_in_time()
    ann.give_readiness("2027-03-01")
    if each(true, false) { expect tern.record("calls/suez/arrival") == "ok" }
    (departs, outlook) =
      each((moment(8, 0), "03-08T00:00"), (moment(8, 0) - 1m, "replacement_past_contract_limit"))

    _ = tern.set_voyage([Call { ..suez_until(8), departs }, call("rotterdam", 17)])
    expect tern.outlook() == outlook
  })
}

test "no reply tells a seafarer about someone else's record" {
  set_time_limit(5m)
  two_worlds.run(with_server, worlds => {
    tern = usual_ship()
    (ann, bo) = (sailor(tern.office, "ann"), sailor(tern.office, "bo"))
    _ = worlds.secretly(
      owner: ann.client,
      outsiders: [bo.client, tern.holder("cook").client, anonymous()],
      () => {
        set_papers(tern.office, ann, tour_days: 45)
        ann.send_readiness(ann.client, "2027-03-05")
      },
    )
  })
}

test "no reply tells a seafarer about a relief that they have no part in" {
  set_time_limit(5m)
  two_worlds.run(with_server, worlds => {
    tern = usual_ship()
    (ann, bo) = (replacement(tern.office, "ann"), sailor(tern.office, "bo"))
    _ = worlds.secretly(
      owner: tern.master.client,
      outsiders: [bo.client, tern.holder("cook").client, anonymous()],
      () => tern.book("mate", ann, "rotterdam", "rotterdam"),
    )

    expect tern.record("calls/rotterdam/arrival") == "ok"
    for outsider in [bo.client, tern.holder("cook").client] {
      for step in ["sign-on", "sign-off"] { _ = outsider.post("{tern.path}/posts/mate/{step}", "") }
    }
  })
}

// A customer here is one ship's captain and the replacements for it. Each route is sent once, so
// that the next two tests have a working request to start from.
fn set_up_ship(name: Str) -> Customer {
  office = log_in("office")
  (master, one, two) =
    (sailor(office, name), sailor(office, "{name}-one"), sailor(office, "{name}-two"))
  for each in [master, one, two] { each.give_readiness("2027-03-01") }

  crew = ["mate", "cook"].map(post => enrolled(office, "{name}-{post}"))
  tern = enter_ship(office, ShipEntry { ..crew_of_three(master, crew[0], crew[1]), name })
  expect tern.revise([rotterdam, suez, colombo, singapore]).status() == 200
  expect tern.record("calls/rotterdam/arrival") == "ok"

  expect tern.book("mate", two, "rotterdam", "rotterdam").status() == 200
  expect tern.record("posts/mate/sign-on") == "ok"
  expect office.post("{tern.path}/posts/mate/call-off", "").status() == 200
  two.give_readiness("2027-03-05")
  expect tern.book("master", two, "suez", "colombo").status() == 200
  expect tern.set_handover("master", 30).status() == 200

  expect tern.book("cook", one, "rotterdam", "rotterdam").status() == 200
  expect tern.record("posts/cook/sign-on") == "ok"
  move_clock(2h)
  expect tern.record("posts/cook/sign-off") == "ok"
  expect tern.record("calls/rotterdam/departure") == "ok"
  Customer {
    people: [master.client, one.client, two.client],
    staff: [office],
    staff_only: [
      "GET POST /seafarers",
      "PATCH /seafarers/:id",
      "/seafarers/:id/invitation",
      "GET POST /ships",
      "DELETE /ships/:id",
      "/ships/:id/beds",
      "/ships/:id/posts/:post/handover",
      "/ships/:id/contracts/:seafarer",
      "/ships/:id/plan",
      "/ships/:id/posts/:post/relief",
      "/ships/:id/posts/:post/call-off",
    ],
  }
}

test "no route lets a captain at another ship, or do a crewing officer's work" {
  set_time_limit(5m)

  access_test.run(with_server, set_up_ship, [
    :shared_input("POST /join", "invitation"),  // It's meant to work for whoever holds it.

    // These name possible replacements, and those who are ashore belong to no one ship.
    :shared_reply("GET /ships/:id/posts/:post/alternatives"),
    :shared_reply("GET /ships/:id/report"),
    :shared_reply("PUT /ships/:id/voyage"),
  ])
}

// The search can't replay the wait for a handover, or enter a ship whose crew already has one. So
// it starts with the mate and the cook free to sign off at Suez, and with a crew that has no ship.
fn set_up_search(name: Str) -> Customer {
  customer = set_up_ship(name)
  office = log_in("office")
  listed = office.get("/ships")
  at = if listed.text_at("ships.0.name") == name { 0 } else { 1 }
  ship = "/ships/{listed.text_at("ships.{at}.id")}"
  people =
    ["three", "four", "five", "six", "seven"].map(each => replacement(office, "{name}-{each}"))

  expect office.put("{ship}/beds", `{"beds":6}`).status() == 200
  expect office.post("{ship}/calls/suez/arrival", "").status() == 200
  for (post, by) in [("mate", people[0]), ("cook", people[1])] {
    booking = json.object().put("replacement", by.id).put("joins", "suez").put("leaves", "suez")
    expect office.put("{ship}/posts/{post}/relief", booking.finish()).status() == 200
    expect office.post("{ship}/posts/{post}/sign-on", "").status() == 200
  }

  move_clock(6h)
  other = enter_ship(office, crew_of_three(people[2], people[3], people[4]))
  expect office.delete(other.path).status() == 204
  customer
}

test "no sequence of requests breaks a rule, or gets a 500" (seed: request_search.Seed) {
  set_time_limit(5m)
  request_search.run(with_server, seed, set_up_search)
}
