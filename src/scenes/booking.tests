// Booking and canceling one relief by hand.
import tasks
import server/scenarios
import ./helpers/people { nobody, replacement }
import ./helpers/service { with_server }
import ./helpers/setups { suez, usual_ship }
import ./helpers/ships { crew_of_three, enter_ship }

with scenarios

test "a relief is booked with its handover, and holds its replacement until it's canceled" {
  with_server(() => {
    tern = usual_ship()
    ann = replacement(tern.office, "ann")
    expect tern.book("master", ann, "suez", "suez").text_at("error") == "handover_too_short"
    booked = tern.book("master", ann, "suez", "colombo")
    expect booked.text_at("posts.0.relief.handover_starts") == "2027-03-10T08:00:00.000Z"
    expect booked.text_at("posts.0.relief.handover_ends") == "2027-03-11T08:00:00.000Z"
    expect booked.text_at("posts.0.relief.holder_leaves_on") == "2027-03-20"

    expect tern.book("cook", ann, "rotterdam", "rotterdam").text_at("error") == "already_assigned"
    expect tern.master.client.delete("{tern.path}/posts/master/relief").status() == 403
    expect tern.office.delete("{tern.path}/posts/master/relief").status() == 200
    expect tern.book("cook", ann, "rotterdam", "rotterdam").status() == 200
    expect tern.book("bosun", ann, "suez", "suez").status() == 404
    expect tern.book("cook", ann, "suez", "atlantis").text_at("error") == "no_such_call"
    expect tern.book("cook", nobody, "suez", "suez").text_at("error") == "no_such_seafarer"
  })
}

test "a handover keeps the spare bed, and a protected pair leaves at different calls" {
  with_server(() => {
    tern = usual_ship()
    (ann, bo) = (replacement(tern.office, "ann"), replacement(tern.office, "bo"))
    expect tern.book("master", ann, "suez", "colombo").status() == 200
    expect tern.book("mate", bo, "suez", "suez").text_at("error") == "no_bed"
    expect tern.book("mate", bo, "colombo", "colombo").text_at("error") == "protected_pair"
    expect tern.book("mate", bo, "singapore", "singapore").status() == 200
  })
}

test "when two bookings race for the last bed, only one gets it" {
  with_server(() => {
    tern = usual_ship()
    asks = [("mate", replacement(tern.office, "ann")), ("cook", replacement(tern.office, "bo"))]
    statuses = simulate(only: [], () => {
      tasks.map_index(2, i => tern.book(asks[i].0, asks[i].1, "suez", "suez").status())
    })

    expect statuses.sorted() == [200, 409]
  })
}

test "when two ships race for one replacement, only one gets them" {
  with_server(() => {
    tern = usual_ship()
    people = ["ann", "bo", "cy", "di"].map(name => replacement(tern.office, name))
    ships = [tern, enter_ship(tern.office, crew_of_three(people[0], people[1], people[2]), [suez])]
    expect tern.book("cook", people[0], "suez", "suez").text_at("error") == "already_assigned"
    statuses = simulate(only: [], () => {
      tasks.map_index(2, i => ships[i].book("cook", people[3], "suez", "suez").status())
    })

    expect statuses.sorted() == [200, 409]
  })
}
