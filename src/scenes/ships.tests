// Entering, showing, listing and removing ships.
import server/scenarios
import ./helpers/people { enrolled, nobody, replacement, sailor }
import ./helpers/service { log_in, with_server }
import ./helpers/setups { usual_ship }
import ./helpers/ships { crew_of_three, enter_ship, post_entry, send_ship, ShipEntry }

with scenarios

test "a ship is shown to its captain and to crewing officers" {
  with_server(() => {
    tern = usual_ship()
    expect tern.office.get("/ships").text_at("ships.0.name") == "Tern"
    expect tern.office.get(tern.path).json_at("protected_pairs") == `[["master","mate"]]`
    expect tern.master.client.get(tern.path).text_at("posts.1.holder.seafarer.name") == "mia"
    for rest in ["", "/report", "/posts/mate/alternatives"] {
      expect tern.holder("mate").client.get("{tern.path}{rest}").status() == 404
    }
  })
}

test "a ship is entered with a different holder for each post, and a bed for each" {
  with_server(() => {
    tern = usual_ship()
    office = tern.office
    (ann, bo, cy) = (enrolled(office, "ann"), enrolled(office, "bo"), enrolled(office, "cy"))
    good = crew_of_three(ann, bo, cy)
    two_mates = good.posts[..2] + [post_entry("mate", cy, "2027-09-01")]
    for (entry, code) in [
      (crew_of_three(ann, bo, bo), "already_assigned"),
      (crew_of_three(ann, bo, tern.holder("cook")), "already_assigned"),
      (crew_of_three(ann, bo, nobody), "bad_request"),
      (ShipEntry { ..good, spare_beds: -1 }, "no_bed"),
      (ShipEntry { ..good, posts: two_mates }, "bad_request"),
      (ShipEntry { ..good, protected_pairs: [("mate", "mate")] }, "bad_request"),
      (ShipEntry { ..good, protected_pairs: [("mate", "bosun")] }, "bad_request"),
    ] {
      expect send_ship(office, entry).text_at("error") == code
    }

    expect send_ship(office, good).status() == 201
  })
}

test "a ship is saved with its captain's post, and every pair and certificate that was entered" {
  with_server(() => {
    office = log_in("office")
    (max, mia, cal) = (sailor(office, "max"), sailor(office, "mia"), sailor(office, "cal"))
    var entry = ShipEntry { ..crew_of_three(max, mia, cal), captain_post: "mate" }
    entry.protected_pairs.push(("cook", "mate"))
    for edit post in entry.posts { post.certificates.push("tanker") }
    ship = enter_ship(office, entry).path
    expect max.client.get(ship).status() == 404
    saved = mia.client.get(ship)
    expect saved.text_at("captain_post") == "mate" and saved.int_at("beds") == 4
    expect saved.json_at("protected_pairs") == `[["master","mate"],["cook","mate"]]`
    expect saved.json_at("posts.2.certificates") == `["deck","tanker"]`
    expect saved.int_at("posts.2.handover_hours") == 2
    expect saved.text_at("posts.2.holder.contract_ends") == "2027-09-01"
  })
}

test "the list of ships has each one's broken posts, in the order that they were entered" {
  with_server(() => {
    tern = usual_ship()
    expect tern.set_limit(tern.holder("cook"), "2027-03-12").status() == 200
    for (post, call) in [("cook", "suez"), ("mate", "colombo")] {
      expect tern.book(post, replacement(tern.office, "new-{post}"), call, call).status() == 200
    }

    expect tern.office.get("/ships").json_at("ships.0.broken") == "[]"
    expect tern.revise([]).text_at("broken.0.post") == "cook"
    expect tern.office.get("/ships").json_at("ships.0.broken") == `["mate","cook"]`
    expect tern.office.delete("{tern.path}/posts/mate/relief").status() == 200
    expect tern.office.get("/ships").json_at("ships.0.broken") == `["cook"]`
  })
}

test "a ship with no reliefs booked can be removed, which frees its crew" {
  with_server(() => {
    tern = usual_ship()
    expect tern.book("mate", replacement(tern.office, "ann"), "suez", "suez").status() == 200
    expect tern.office.delete(tern.path).text_at("error") == "has_reliefs"
    expect tern.office.delete("{tern.path}/posts/mate/relief").status() == 200
    expect tern.office.delete(tern.path).status() == 204
    expect send_ship(
      tern.office,
      crew_of_three(tern.master, tern.holder("mate"), tern.holder("cook")),
    ).status() == 201
  })
}
