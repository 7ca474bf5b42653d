// Signing on, signing off and calling a handover off.
import sim
import server/scenarios { kill, move_clock, start }
import ../samples { call, moment }
import ../voyage { Call }
import ./helpers/people { replacement, sailor, set_papers }
import ./helpers/service { set_clock, with_server }
import ./helpers/setups { colombo, rotterdam, suez, tern_and_ann, usual_ship }

with scenarios

test "the master hands over until the next port, and their replacement is then the captain" {
  with_server(() => {
    tern = usual_ship()
    ann = sailor(tern.office, "ann")
    for each in [ann, tern.master] { each.give_readiness("2027-03-01") }

    expect tern.book("master", ann, "rotterdam", "suez").status() == 200
    expect tern.record("posts/master/sign-on") == "not_in_port"
    set_clock(2, 9)
    expect tern.record("calls/rotterdam/arrival") == "ok"
    expect tern.record("posts/master/sign-off") == "replacement_not_aboard"
    expect tern.record("posts/master/sign-on") == "ok"
    expect tern.record("posts/master/sign-off") == "not_booked_here"
    expect tern.record("calls/rotterdam/departure") == "ok"
    expect tern.office.get(tern.path).int_at("people_aboard") == 4
    expect tern.post_field("0.holder.seafarer.name") == "max"
    expect ann.client.get(tern.path).status() == 404

    set_clock(10, 9)
    expect tern.record("posts/master/sign-off") == "not_in_port"
    expect tern.record("calls/suez/arrival") == "ok"
    expect tern.record("posts/master/sign-off") == "ok"
    expect tern.master.client.get(tern.path).status() == 404
    expect ann.client.get(tern.path).int_at("people_aboard") == 3
    expect tern.post_field("0.holder.contract_ends") == "2027-05-31"
    expect tern.office.get("/seafarers/{tern.master.id}").json_at("readiness") == "null"

    // The master has left here, so the mate can't.
    bo = replacement(tern.office, "bo")
    expect tern.book("mate", bo, "suez", "suez").text_at("error") == "protected_pair"
  })
}

test "a handover is timed from when the replacement really comes aboard" {
  with_server(() => {
    tern = usual_ship()
    expect tern.book("mate", replacement(tern.office, "ann"), "rotterdam", "rotterdam").status()
      == 200
    set_clock(2, 15)
    expect tern.record("calls/rotterdam/arrival") == "ok"
    expect tern.record("posts/mate/sign-on") == "handover_too_short"
    expect tern.revise([Call { ..rotterdam, departs: moment(2, 23) }, suez]).status() == 200
    expect tern.record("posts/mate/sign-on") == "ok"
    move_clock(6h - 1m)
    expect tern.record("posts/mate/sign-off") == "handover_not_over"
    move_clock(1m)
    expect tern.record("posts/mate/sign-off") == "ok"
  })
}

test "a time that's sent with a sign-on or a sign-off is ignored" {
  sim.set_max_delay(0ms)  // Otherwise she signs on a few milliseconds after 08:00.
  with_server(() => {
    (tern, ann) = tern_and_ann("2027-03-25", [suez, call("rotterdam", 20)])
    (captain, post) = (tern.master.client, "{tern.path}/posts/master")
    expect tern.relieve(ann, "suez") == "ok" and tern.record("calls/suez/arrival") == "ok"
    set_clock(10, 8)
    signed_on = captain.post("{post}/sign-on", `{"at": "2027-03-09T08:00:00Z"}`)
    expect signed_on.text_at("posts.0.relief.handover_starts") == "2027-03-10T08:00:00.000Z"
    set_clock(10, 12)
    expect captain.post("{post}/sign-off", `{"at": "2027-03-09T12:00:00Z"}`).status() == 200
    expect tern.office.get("/seafarers/{tern.master.id}").text_at("signed_off_on") == "2027-03-10"
  })
}

test "while the ship stays in port past its time, a relief that begins there still works" {
  with_server(() => {
    tern = usual_ship()
    (cook, ann) = (tern.holder("cook"), replacement(tern.office, "ann"))
    expect tern.book("master", ann, "rotterdam", "suez").status() == 200
    set_clock(2, 9)
    expect tern.record("calls/rotterdam/arrival") == "ok"

    set_clock(2, 21)
    reply = match each("the cook's dates", "booked again", "planned again") {
      "the cook's dates" => cook.send_readiness(cook.client, "2028-01-01")
      "booked again" => tern.book("master", ann, "rotterdam", "suez")
      else => {
        set_papers(tern.office, ann, ports: ["rotterdam"])
        expect tern.office.delete("{tern.path}/posts/master/relief").status() == 200
        tern.office.post("{tern.path}/plan", "")
      }
    }

    expect reply.status() == 200
    kill()
    start([])
    expect tern.record("posts/master/sign-on") == "ok"
  })
}

test "a replacement only signs on within their dates of readiness, however long the ship stays" {
  with_server(() => {
    tern = usual_ship()
    ann = replacement(tern.office, "ann")
    _ = tern.set_voyage([Call { ..suez, departs: moment(12, 20) }])
    ann.give_readiness("2027-03-11", until: "2027-03-11", by: tern.office)
    expect tern.book("mate", ann, "suez", "suez").status() == 200

    (day, outcome) = each((10, "not_ready"), (11, "ok"), (12, "not_ready"))
    set_clock(day, 9)
    expect tern.record("calls/suez/arrival") == "ok"
    expect tern.record("posts/mate/sign-on") == outcome
  })
}

test "a handover is only called off in a port where the replacement can go ashore" {
  with_server(() => {
    tern = usual_ship()
    (office, ann) = (tern.office, replacement(tern.office, "ann"))
    call_off = "{tern.path}/posts/mate/call-off"
    expect office.post(call_off, "").text_at("error") == "replacement_not_aboard"
    tern.start_handover(ann)
    expect tern.record("calls/rotterdam/departure") == "ok"
    expect office.post(call_off, "").text_at("error") == "not_in_port"

    expect tern.record("calls/suez/arrival") == "ok"
    _ = tern.set_voyage([Call { ..suez, allows_crew_change: false }, colombo])
    expect office.post(call_off, "").text_at("error") == "no_crew_change"

    _ = tern.set_voyage([suez, colombo])
    set_papers(office, ann, ports: ["colombo"])
    expect office.post(call_off, "").text_at("error") == "replacement_not_permitted"
    expect office.get(tern.path).int_at("people_aboard") == 4

    // The holder stays, so their ports don't matter.
    set_papers(office, ann, ports: ["suez"])
    set_papers(office, tern.holder("mate"), ports: ["colombo"])
    called_off = office.post(call_off, "")
    expect called_off.text_at("posts.1.holder.seafarer.name") == "mia"
    for field in ["successor", "relief", "broken"] {
      expect called_off.json_at("posts.1.{field}") == "null"
    }
  })
}

test "going home clears readiness that has begun, and keeps dates for a later tour" {
  with_server(() => {
    tern = usual_ship()
    (office, ann) = (tern.office, replacement(tern.office, "ann"))
    tern.start_handover(ann)
    expect tern.book("mate", ann, none, "rotterdam").status() == 200
    set_clock(2, 16)

    (from, is_kept) = each(("2027-03-02", false), ("2027-03-03", true))
    way = each("sign-off", "call-off", "removal")
    leaver = if way == "call-off" { ann } else { tern.holder("mate") }
    if way == "removal" {
      expect office.post("{tern.path}/posts/mate/call-off", "").status() == 200
    }

    leaver.give_readiness(from, by: office)
    match way {
      "sign-off" => expect tern.record("posts/mate/sign-off") == "ok"
      "call-off" => expect office.post("{tern.path}/posts/mate/call-off", "").status() == 200
      else => expect office.delete(tern.path).status() == 204
    }

    left = office.get("/seafarers/{leaver.id}").json_at("readiness")
    expect if is_kept { left.contains(from) } else { left == "null" }

    // Only a sign-off starts a rest.
    expect office.get("/seafarers/{leaver.id}").json_at("signed_off_on")
      == if way == "sign-off" { `"2027-03-02"` } else { "null" }
  })
}

test "whatever fails during a sign-off, the post has one holder and nobody is lost" {
  set_time_limit(120s)
  with_server(() => {
    tern = usual_ship()
    expect tern.book("mate", replacement(tern.office, "ann"), "rotterdam", "rotterdam").status()
      == 200
    set_clock(2, 9)
    expect tern.record("calls/rotterdam/arrival") == "ok"
      and tern.record("posts/mate/sign-on") == "ok"
    set_clock(2, 16)
    reply = simulate(() => tern.master.client.post("{tern.path}/posts/mate/sign-off", ""))

    found = (
      tern.post_field("1.holder.seafarer.name"),
      tern.office.get(tern.path).int_at("people_aboard"),
    )
    expect found == ("ann", 3) or (found == ("mia", 4) and reply.end is not :status(200))
  })
}
