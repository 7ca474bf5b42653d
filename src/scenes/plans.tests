// Booking everyone who's due at once, even while other requests change the ship.
import json
import tasks
import server/scenarios { BodyType }
import ../samples { call }
import ./helpers/people { enrolled, replacement }
import ./helpers/service { relief_at, with_server }
import ./helpers/setups {
  colombo, rotterdam, singapore, sister_ship, suez, tern_and_ann, usual_ship,
}
import ./helpers/ships { crew_of_three, send_ship }

with scenarios

test "a plan books everyone who's due, and leaves alone what's booked" {
  with_server(() => {
    tern = usual_ship()
    for name in ["ann", "bo"] { _ = replacement(tern.office, name) }
    planned = tern.office.post("{tern.path}/plan", "")
    expect planned.int_at("booked.size") == 1 and planned.json_at("unbooked") == "[]"
    expect tern.post_field("0.relief.leaves.id") == "colombo"

    // The mate's contract ends the day after the voyage does.
    expect tern.office.get("{tern.path}/report").int_at("unbooked.size") == 0
    expect tern.office.get("{tern.path}/report?due_by=2027-03-28").int_at("unbooked.size") == 1
    expect tern.office.post("{tern.path}/plan?due_by=2027-03-28", "").int_at("booked.size") == 1
    expect tern.post_field("1.relief.leaves.id") == "singapore"

    again = tern.office.post("{tern.path}/plan?due_by=2027-09-01", "")
    expect again.int_at("booked.size") == 0 and again.json_at("unbooked") == `["cook"]`
    expect again.json_at("undecided") == "[]"
    _ = replacement(tern.office, "cy")
    expect tern.office.post("{tern.path}/plan?due_by=2027-09-01", "")
        .text_at("booked.0.relief.leaves.id")
      == "rotterdam"
  })
}

test "a plan takes `due_by` from its query, and refuses one in its body" {
  with_server(() => {
    (tern, _) = tern_and_ann("2027-03-15", [suez, call("rotterdam", 20)])
    (office, path) = (tern.office, "{tern.path}/plan")
    expect office.post(path, `{"due_by": "2027-03-01"}`).status() == 400
    expect office.get(tern.path).json_at("posts.0.relief") == "null"
    expect office.post("{path}?due_by=2027-03-01", "").json_at("booked") == "[]"
    planned =
      office.post(path, each("", `{}`, "\{ }\n"), each(BodyType.json, BodyType.form, BodyType.text))
    expect relief_at(planned, "booked.0.relief") == "ann suez suez"
  })
}

test "a plan books nothing if its body isn't empty or an empty object" (name: Text, value: Text?) {
  with_server(() => {
    (tern, _) = tern_and_ann("2027-03-15", [suez])
    drawn = json.encode(Map.of_pairs([(name, value)]))
    for body in [drawn, json.encode(value), "[]", " ", `{}{}`, `{`, "due_by=2027-03-01"] {
      for body_type in [BodyType.json, BodyType.form, BodyType.text] {
        expect tern.office.post("{tern.path}/plan", body, body_type).status() == 400
      }
    }

    expect tern.office.get(tern.path).json_at("posts.0.relief") == "null"
  })
}

test "a plan that races a revision never leaves a relief at a call that has gone" {
  with_server(() => {
    tern = usual_ship()
    for name in ["ann", "bo"] { _ = replacement(tern.office, name) }
    (planned, revised) = simulate(
      only: [],
      () => tasks.all(
        () => tern.office.post("{tern.path}/plan", ""),
        () => tern.revise([suez, singapore]),
      ),
    )

    expect revised.status() == 200
    expect planned.status() == 200 or planned.text_at("error") == "plan_outdated"
    expect tern.office.get(tern.path).json_at("posts.0.relief") == "null"
  })
}

test "a plan that races a revision books the calls that it chose, or none" {
  with_server(() => {
    tern = usual_ship()
    _ = replacement(tern.office, "ann")
    longer = [rotterdam, call("antwerp", 4), call("hamburg", 6), suez, colombo, singapore]
    (planned, revised) = simulate(
      only: [],
      () => tasks.all(() => tern.office.post("{tern.path}/plan", ""), () => tern.revise(longer)),
    )

    // On either voyage, the master's last chance is Colombo.
    expect revised.status() == 200
    saved = tern.office.get(tern.path)
    if planned.status() == 200 {
      expect relief_at(saved, "posts.0.relief") == "ann suez colombo"
    } else {
      expect planned.text_at("error") == "plan_outdated"
      expect saved.json_at("posts.0.relief") == "null"
    }
  })
}

test "when two ships' plans choose one replacement, the loser is told to ask again" {
  with_server(() => {
    tern = usual_ship()
    ships = [tern.path, sister_ship(tern.office).path]
    for name in ["ann", "bo"] { _ = replacement(tern.office, name) }
    replies = simulate(only: [], () => {
      tasks.map_index(2, i => tern.office.post("{ships[i]}/plan", ""))
    })

    for i, reply in replies {
      if reply.status() == 200 { continue }
      expect reply.text_at("error") == "plan_outdated"
      expect tern.office.post("{ships[i]}/plan", "").int_at("booked.size") == 1
    }
  })
}

test "however its replacement is lost meanwhile, a plan is only ever refused as outdated" {
  with_server(() => {
    tern = usual_ship()
    (office, other) = (tern.office, sister_ship(tern.office))
    (ann, crew) = (replacement(office, "ann"), ["bo", "cy"].map(name => enrolled(office, name)))
    way = each("readiness", "papers", "this ship", "another ship", "a new ship")
    (planned, _) = simulate(
      only: [],
      () => tasks.all(
        () => office.post("{tern.path}/plan", ""),
        () => match way {
          "readiness" => office.delete("/seafarers/{ann.id}/readiness")
          "papers" => office.patch("/seafarers/{ann.id}", `{"certificates":{}}`)
          "this ship" => tern.book("cook", ann, "rotterdam", "rotterdam")
          "another ship" => other.book("cook", ann, "suez", "suez")
          else => send_ship(office, crew_of_three(ann, crew[0], crew[1]))
        },
      ),
    )

    expect planned.status() == 200 or planned.text_at("error") == "plan_outdated"
  })
}

// This runs many times, each with a different crash, power loss, full disk or failed sync.
test "whatever fails, a plan is booked whole or not at all, and a retry finishes it" {
  set_time_limit(120s)
  with_server(() => {
    tern = usual_ship()
    for name in ["ann", "bo"] { _ = replacement(tern.office, name) }
    (office, path) =
      (tern.office.with_header("idempotency-key", "k"), "{tern.path}/plan?due_by=2027-03-31")
    reply = simulate(() => office.post(path, ""))

    saved = tern.office.get(tern.path)
    booked = [0, 1].count(at => saved.json_at("posts.{at}.relief") != "null")
    expect booked == 2 or (booked == 0 and reply.end is not :status(200))
    expect office.post(path, "").int_at("booked.size") == 2
  })
}
