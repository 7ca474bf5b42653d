// The lists of seafarers and ships come a page at a time.
import server/scenarios
import ../samples { call }
import ./helpers/service { with_server }
import ./helpers/setups { ship_of_one, suez, tern_and_ann }

with scenarios

test "the lists of seafarers and ships come in pages of 1 to 200" {
  with_server(() => {
    (tern, _) = tern_and_ann("2027-03-25", [suez, call("rotterdam", 20)])
    _ = ship_of_one(tern.office, "Skua", "bo", "2027-03-25", [])
    (list, limit, names) = each(("seafarers", 2, "ann bo max"), ("ships", 1, "Skua Tern"))
    first = tern.office.get("/{list}?limit={limit}")
    last = tern.office.get("/{list}?limit={limit}&from={first.text_at("next")}")
    expect first.int_at("{list}.size") == limit
    expect last.int_at("{list}.size") == 1 and last.json_at("next") == "null"
    listed = List.filled_by(limit, at => first.text_at("{list}.{at}.name"))
      + [last.text_at("{list}.0.name")]
    expect listed.sorted().join(" ") == names

    for (size, status) in [(200, 200), (0, 400), (201, 400)] {
      expect tern.office.get("/{list}?limit={size}").status() == status
    }
  })
}
