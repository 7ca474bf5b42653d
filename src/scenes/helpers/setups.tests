// The calls and ships that the scenes of more than one file start from.
import server/scenarios { TestClient }
import ../../samples { call, moment }
import ../../voyage { Call }
import ./people { enrolled, replacement, Sailor, sailor, set_papers }
import ./service { log_in, verdict }
import ./ships { crew_of_three, enter_ship, post_entry, ShipEntry, TestShip }

// Days in April and May, as days in March.
pub const april = 31
pub const may = 61

pub fn port_call(id: Str, port: Str, arrives: Moment, departs: Moment) -> Call {
  Call { id, port, arrives, departs }
}

// The usual voyage.
pub const rotterdam = call("rotterdam", 2)
pub const suez = call("suez", 10)
pub const colombo = call("colombo", 20)
pub const singapore = call("singapore", 27)

pub const late_rotterdam = port_call("rotterdam", "rotterdam", moment(20, 6), moment(20, 22))
pub const hamburg = port_call("hamburg", "hamburg", moment(27, 6), moment(27, 22))

pub const colombo_in_april =
  port_call("colombo", "colombo", moment(april + 10, 8), moment(april + 12, 20))

pub const after_suez: List<Call> = [call("rotterdam", 20), call("hamburg", 24)]

// Tern, with Max, Mia and Cal as her crew of three, on the usual voyage.
pub fn usual_ship() -> TestShip {
  office = log_in("office")
  (max, mia, cal) = (sailor(office, "max"), sailor(office, "mia"), sailor(office, "cal"))
  enter_ship(office, crew_of_three(max, mia, cal), [rotterdam, suez, colombo, singapore])
}

// Another ship like `usual_ship`, whose crew aren't ready to join any other.
pub fn sister_ship(office: TestClient) -> TestShip {
  (di, ed, flo) = (enrolled(office, "di"), enrolled(office, "ed"), enrolled(office, "flo"))
  enter_ship(office, crew_of_three(di, ed, flo), [rotterdam, suez, colombo, singapore])
}

// A ship whose only post is the master's.
pub fn ship_of_one(
  office: TestClient,
  name: Str,
  master: Str,
  ends: Str,
  calls: [Call],
) -> TestShip {
  posts = [post_entry("master", sailor(office, master), ends)]
  enter_ship(office, ShipEntry { name, posts }, calls)
}

// Tern alone, with Max as her master until that day, and Ann, who's ready from the 1st.
pub fn tern_and_ann(ends: Str, calls: [Call]) -> (TestShip, Sailor) {
  office = log_in("office")
  (tern, ann) = (ship_of_one(office, "Tern", "max", ends, calls), sailor(office, "ann"))
  ann.give_readiness("2027-03-01")
  (tern, ann)
}

// A ship with no protected pair, whose master has to go home from Suez. Ann and Bo are ready
// from the 1st and the 2nd.
pub fn bound_for_suez() -> (TestShip, Sailor, Sailor) {
  office = log_in("office")
  (master, mate) = (sailor(office, "max"), sailor(office, "mia"))
  posts = [
    post_entry("master", master, "2027-03-12"),
    post_entry("mate", mate, "2027-03-25", hours: 48),
  ]
  tern = enter_ship(office, ShipEntry { posts }, [suez, late_rotterdam, hamburg])
  (ann, bo) = (replacement(office, "ann"), replacement(office, "bo"))
  bo.give_readiness("2027-03-02", by: office)
  (tern, ann, bo)
}

// The same ship, with Ann, who's booked to relieve the master at Suez.
pub fn booked_for_suez() -> (TestShip, Sailor) {
  (tern, ann, _) = bound_for_suez()
  expect tern.book("master", ann, "suez", "suez").status() == 200
  (tern, ann)
}

// Ann has signed on at Suez, and the ship has sailed without Max signing off.
pub fn missed_at_suez(ends: Str) -> (TestShip, Sailor) {
  (tern, ann) = tern_and_ann(ends, [suez] + after_suez)
  expect tern.relieve(ann, "suez") == "ok"
  tern.sign_on_at_suez()
  expect tern.record("calls/suez/departure") == "ok" and tern.outlook() == "missed"
  (tern, ann)
}

// Ann's contract and certificate end on the 22nd. She has signed on at Suez, and the ship has
// sailed for Rotterdam, where Max is to leave on the 20th.
pub fn on_a_short_tour() -> (TestShip, Sailor) {
  (tern, ann) = tern_and_ann("2027-04-30", [suez, call("rotterdam", 20)])
  set_papers(tern.office, ann, tour_days: 12)
  set_papers(tern.office, ann, certified_until: "2027-03-22")
  expect verdict(tern.book("master", ann, "suez", "rotterdam")) == "ok"
  tern.sign_on_at_suez()
  expect tern.record("calls/suez/departure") == "ok"
  (tern, ann)
}

// Three ships with one post each, whose masters are Max, Sam and Gus.
pub data Rotation {
  office: TestClient,
  tern: TestShip,
  skua: TestShip,
  gull: TestShip,
  ann: Sailor,
}

pub fn Rotation.outlook(self) -> Text {
  [@tern, @skua, @gull].map(each => each.outlook()).join(" ")
}

// Max and Sam need 30 days of rest, and Ann is booked to relieve Max on the 10th.
pub fn rotation() -> Rotation {
  office = log_in("office")
  tern = ship_of_one(office, "Tern", "max", "2027-03-25", [suez, call("rotterdam", 20)])
  skua_calls = [call("antwerp", april + 5), colombo_in_april, call("singapore", april + 25)]
  skua = ship_of_one(office, "Skua", "sam", "2027-04-30", skua_calls)
  gull = ship_of_one(office, "Gull", "gus", "2027-05-31", [call("hamburg", may + 15)])
  ann = sailor(office, "ann")
  for each in [tern, skua] { set_papers(office, each.master, rest_days: 30) }
  tern.master.give_readiness("2027-03-11")
  skua.master.give_readiness("2027-05-01")
  ann.give_readiness("2027-03-01")
  expect tern.relieve(ann, "suez") == "ok"
  Rotation { office, tern, skua, gull, ann }
}

pub const as_chained = "03-10T08:00 04-10T08:00 05-15T08:00"

// Max is also booked for Skua, and Sam for Gull.
pub fn chain() -> Rotation {
  ships = rotation()
  expect ships.skua.relieve(ships.tern.master, "colombo") == "ok"
  expect ships.gull.relieve(ships.skua.master, "hamburg") == "ok"
  expect ships.outlook() == as_chained
  ships
}
