// Tests of the whole service, which try every route as every kind of caller. The tests of each rule
// are in scenes/, in a file named for it.
import json
import server/access_test { Customer }
import server/request_search
import server/scenarios { anonymous, move_clock }
import server/two_worlds
import ./scenes/helpers/people { enrolled, replacement, sailor, set_papers }
import ./scenes/helpers/service { log_in, with_server }
import ./scenes/helpers/setups { colombo, rotterdam, singapore, suez, usual_ship }
import ./scenes/helpers/ships { crew_of_three, enter_ship, ShipEntry }

with scenarios

test "no reply tells a seafarer about someone else's record" {
  set_time_limit(5m)
  two_worlds.run(with_server, worlds => {
    tern = usual_ship()
    (ann, bo) = (sailor(tern.office, "ann"), sailor(tern.office, "bo"))
    _ = worlds.secretly(
      owner: ann.client,
      outsiders: [bo.client, tern.holder("cook").client, anonymous()],
      () => {
        set_papers(tern.office, ann, tour_days: 45)
        ann.send_readiness(ann.client, "2027-03-05")
      },
    )
  })
}

test "no reply tells a seafarer about a relief that they have no part in" {
  set_time_limit(5m)
  two_worlds.run(with_server, worlds => {
    tern = usual_ship()
    (ann, bo) = (replacement(tern.office, "ann"), sailor(tern.office, "bo"))
    _ = worlds.secretly(
      owner: tern.master.client,
      outsiders: [bo.client, tern.holder("cook").client, anonymous()],
      () => tern.book("mate", ann, "rotterdam", "rotterdam"),
    )

    expect tern.record("calls/rotterdam/arrival") == "ok"
    for outsider in [bo.client, tern.holder("cook").client] {
      for step in ["sign-on", "sign-off"] { _ = outsider.post("{tern.path}/posts/mate/{step}", "") }
    }
  })
}

// A customer here is one ship's captain and the replacements for it. Each route is sent once, so
// that the next two tests have a working request to start from.
fn set_up_ship(name: Str) -> Customer {
  office = log_in("office")
  (master, one, two) =
    (sailor(office, name), sailor(office, "{name}-one"), sailor(office, "{name}-two"))
  for each in [master, one, two] { each.give_readiness("2027-03-01") }

  crew = ["mate", "cook"].map(post => enrolled(office, "{name}-{post}"))
  tern = enter_ship(office, ShipEntry { ..crew_of_three(master, crew[0], crew[1]), name })
  expect tern.revise([rotterdam, suez, colombo, singapore]).status() == 200
  expect tern.record("calls/rotterdam/arrival") == "ok"

  expect tern.book("mate", two, "rotterdam", "rotterdam").status() == 200
  expect tern.record("posts/mate/sign-on") == "ok"
  expect office.post("{tern.path}/posts/mate/call-off", "").status() == 200
  two.give_readiness("2027-03-05")
  expect tern.book("master", two, "suez", "colombo").status() == 200
  expect tern.set_handover("master", 30).status() == 200

  expect tern.book("cook", one, "rotterdam", "rotterdam").status() == 200
  expect tern.record("posts/cook/sign-on") == "ok"
  move_clock(2h)
  expect tern.record("posts/cook/sign-off") == "ok"
  expect tern.record("calls/rotterdam/departure") == "ok"
  Customer {
    people: [master.client, one.client, two.client],
    staff: [office],
    staff_only: [
      "GET POST /seafarers",
      "PATCH /seafarers/:id",
      "/seafarers/:id/invitation",
      "GET POST /ships",
      "DELETE /ships/:id",
      "/ships/:id/beds",
      "/ships/:id/posts/:post/handover",
      "/ships/:id/contracts/:seafarer",
      "/ships/:id/plan",
      "/ships/:id/posts/:post/relief",
      "/ships/:id/posts/:post/call-off",
    ],
  }
}

test "no route lets a captain at another ship, or do a crewing officer's work" {
  set_time_limit(5m)

  access_test.run(with_server, set_up_ship, [
    :shared_input("POST /join", "invitation"),  // It's meant to work for whoever holds it.

    // These name possible replacements, and those who are ashore belong to no one ship.
    :shared_reply("GET /ships/:id/posts/:post/alternatives"),
    :shared_reply("GET /ships/:id/report"),
    :shared_reply("PUT /ships/:id/voyage"),
  ])
}

// The search can't replay the wait for a handover, or enter a ship whose crew already has one. So
// it starts with the mate and the cook free to sign off at Suez, and with a crew that has no ship.
fn set_up_search(name: Str) -> Customer {
  customer = set_up_ship(name)
  office = log_in("office")
  listed = office.get("/ships")
  at = if listed.text_at("ships.0.name") == name { 0 } else { 1 }
  ship = "/ships/{listed.text_at("ships.{at}.id")}"
  people =
    ["three", "four", "five", "six", "seven"].map(each => replacement(office, "{name}-{each}"))

  expect office.put("{ship}/beds", `{"beds":6}`).status() == 200
  expect office.post("{ship}/calls/suez/arrival", "").status() == 200
  for (post, by) in [("mate", people[0]), ("cook", people[1])] {
    booking = json.object().put("replacement", by.id).put("joins", "suez").put("leaves", "suez")
    expect office.put("{ship}/posts/{post}/relief", booking.finish()).status() == 200
    expect office.post("{ship}/posts/{post}/sign-on", "").status() == 200
  }

  move_clock(6h)
  other = enter_ship(office, crew_of_three(people[2], people[3], people[4]))
  expect office.delete(other.path).status() == 204
  customer
}

test "no sequence of requests breaks a rule, or gets a 500" (seed: request_search.Seed) {
  set_time_limit(5m)
  request_search.run(with_server, seed, set_up_search)
}
