// A relief is kept through a change if it still works, and is otherwise on record as broken.
import server/scenarios
import ../samples { call }
import ../voyage { Call }
import ./helpers/people { enrolled, replacement, sailor, set_papers }
import ./helpers/service { set_clock, verdict, with_server }
import ./helpers/setups { colombo, rotterdam, singapore, suez, tern_and_ann, usual_ship }

with scenarios

test "a relief follows its calls through a revision, until one makes it unworkable" {
  with_server(() => {
    tern = usual_ship()
    ann = replacement(tern.office, "ann")
    for (stops, reason) in [
      ([suez, singapore], "call_dropped"),
      ([suez, call("colombo", 26)], "past_contract_limit"),
      ([call("colombo", 5), suez], "leaves_before_joining"),
    ] {
      expect tern.revise([suez, colombo]).status() == 200
      expect tern.book("master", ann, "suez", "colombo").json_at("posts.0.broken") == "null"
      expect tern.revise([rotterdam, suez, call("aden", 14), call("colombo", 22)]).status() == 200
      expect tern.post_field("0.relief.holder_leaves_on") == "2027-03-22"

      expect tern.revise(stops).status() == 200
      expect tern.post_field("0.broken.reason") == reason
      expect tern.post_field("0.broken.leaves.arrives") == "2027-03-22T08:00:00.000Z"
    }
  })
}

test "when two reliefs come to need one bed, the contract that ends first keeps it" {
  with_server(() => {
    tern = usual_ship()
    expect tern.book("cook", replacement(tern.office, "ann"), "suez", "colombo").status() == 200
    expect tern.book("mate", replacement(tern.office, "bo"), "singapore", "singapore").status()
      == 200
    expect tern.revise([suez, call("singapore", 15), colombo]).status() == 200
    expect tern.post_field("1.relief.holder_leaves_on") == "2027-03-15"
    expect tern.post_field("2.broken.reason") == "no_bed"
  })
}

test "a change of readiness, papers, contract or beds breaks a relief too, and so does sailing" {
  with_server(() => {
    tern = usual_ship()
    (office, ship, ann) = (tern.office, tern.path, sailor(tern.office, "ann"))
    ann.give_readiness("2027-03-01")
    reason = each(
      "not_ready",
      "not_certified",
      "holder_not_permitted",
      "past_contract_limit",
      "no_bed",
      "missed",
    )
    expect tern.book("mate", ann, "rotterdam", "rotterdam").status() == 200
    expect office.post("{ship}/calls/rotterdam/arrival", "").status() == 200
    reply = match reason {
      "not_ready" => ann.send_readiness(ann.client, "2027-03-03")
      "not_certified" => office.patch("/seafarers/{ann.id}", `{"certificates":{}}`)
      "holder_not_permitted" =>
        office.patch("/seafarers/{tern.holder("mate").id}", `{"ports":["suez"]}`)
      "past_contract_limit" => tern.set_limit(tern.holder("mate"), "2027-03-01")
      "no_bed" => office.put("{ship}/beds", `{"beds":3}`)
      else => office.post("{ship}/calls/rotterdam/departure", "")
    }

    expect reply.status() == 200
    expect tern.post_field("1.broken.reason") == reason
    expect office.put("{ship}/beds", `{"beds":2}`).text_at("error") == "no_bed"
    expect office.delete("{ship}/posts/mate/relief").json_at("posts.1.broken") == "null"
  })
}

test "a holder who loses their port keeps their bed, until they're booked to leave elsewhere" {
  with_server(() => {
    tern = usual_ship()
    (ann, bo) = (replacement(tern.office, "ann"), replacement(tern.office, "bo"))
    expect tern.book("mate", ann, "rotterdam", "suez").status() == 200
    expect tern.book("cook", bo, "singapore", "singapore").status() == 200
    set_clock(2, 9)
    expect tern.record("calls/rotterdam/arrival") == "ok"
    expect tern.record("posts/mate/sign-on") == "ok"
    expect tern.office.delete("{tern.path}/posts/mate/relief").text_at("error")
      == "handover_under_way"

    expect tern.revise([rotterdam, colombo, singapore]).status() == 200
    expect tern.post_field("1.broken.reason") == "call_dropped"
    expect tern.post_field("2.broken.reason") == "no_bed"
    if each(true, false) {
      expect tern.book("mate", ann, none, "colombo").status() == 200
    } else {
      expect tern.office.post("{tern.path}/posts/mate/call-off", "").int_at("people_aboard") == 3
    }

    expect tern.book("cook", bo, "singapore", "singapore").status() == 200
  })
}

test "a replacement who's aboard keeps her bed, and her contract has to last until she takes over" {
  with_server(() => {
    (tern, ann) = tern_and_ann("2027-03-25", [suez, call("rotterdam", 20)])
    set_papers(tern.office, ann, tour_days: 120)
    expect verdict(tern.book("master", ann, "suez", "rotterdam")) == "ok"
    tern.sign_on_at_suez()
    expect tern.post_field("0.successor.contract_ends") == "2027-07-08"
    expect verdict(tern.office.put("{tern.path}/beds", `{"beds":1}`)) == "no_bed"
    expect tern.record("posts/master/sign-on") == "handover_under_way"
    expect verdict(tern.set_limit(enrolled(tern.office, "bo"), "2027-03-20")) == "not_aboard"

    booked = tern.office.get(tern.path).json_at("posts.0.relief")
    expect tern.set_limit(ann, "2027-03-20").json_at("posts.0.relief") == booked
    expect tern.set_limit(ann, "2027-03-19").text_at("posts.0.broken.reason")
      == "replacement_past_contract_limit"
  })
}

test "both people in a relief can see it, and can see that it has broken" {
  with_server(() => {
    tern = usual_ship()
    ann = sailor(tern.office, "ann")
    ann.give_readiness("2027-03-01")
    expect tern.book("mate", ann, "suez", "suez").status() == 200
    expect tern.holder("cook").client.get("/seafarers/{ann.id}/posts").status() == 404
    for person in [ann, tern.holder("mate")] {
      expect person.client.get("/seafarers/{person.id}/posts")
          .text_at("posts.0.post.relief.leaves.port")
        == "suez"
    }

    expect tern.revise([colombo]).status() == 200
    for person in [ann, tern.holder("mate")] {
      own = person.client.get("/seafarers/{person.id}/posts")
      expect own.int_at("posts.size") == 1
      expect own.text_at("posts.0.post.broken.reason") == "call_dropped"
    }

    expect tern.office.delete("{tern.path}/posts/mate/relief").status() == 200
    expect ann.client.get("/seafarers/{ann.id}/posts").int_at("posts.size") == 0
  })
}

test "a handover that has broken is still shown to its replacement, and still holds the ship" {
  with_server(() => {
    tern = usual_ship()
    ann = replacement(tern.office, "ann")
    tern.start_handover(ann)

    // Another port under the same id is another call.
    _ = tern.set_voyage([rotterdam, Call { ..call("suez", 20), id: "colombo" }])
    own = tern.office.get("/seafarers/{ann.id}/posts")
    expect own.text_at("posts.0.post.broken.reason") == "call_dropped"
    expect own.text_at("posts.0.post.successor.contract_ends") == "2027-05-31"
    expect tern.office.delete(tern.path).text_at("error") == "has_reliefs"
  })
}
