// Enters ships for a scene, and sends the requests that change one or ask about it.
import json
import server/scenarios { Reply, TestClient }
import ../../voyage { Call }
import ./people { Sailor }
import ./service { relief_at, set_clock, verdict }

pub data PostEntry {
  code: Text,
  holder: Sailor,
  contract_ends: Text,
  handover_hours: Int,
  certificates: List<Text> = ["deck"],
}

pub fn post_entry(code: Str, holder: Sailor, ends: Str, hours: Int = 4) -> PostEntry {
  PostEntry { code, holder, contract_ends: ends, handover_hours: hours }
}

// A ship as a crewing officer would enter it.
pub data ShipEntry {
  posts: List<PostEntry>,
  name: Text = "Tern",
  spare_beds: Int = 1,
  captain_post: Text = "master",
  protected_pairs: List<(Text, Text)> = [],
}

fn ShipEntry.holder(self, code: Str) -> Sailor {
  @posts.first_where(post => post.code == code)?.holder else panic("the ship has no {code}")
}

// The master and the mate are a protected pair, and the master's handover outlasts any one call.
pub fn crew_of_three(master: Sailor, mate: Sailor, cook: Sailor) -> ShipEntry {
  posts = [
    post_entry("master", master, "2027-03-25", hours: 24),
    post_entry("mate", mate, "2027-03-28", hours: 6),
    post_entry("cook", cook, "2027-09-01", hours: 2),
  ]
  ShipEntry { posts, protected_pairs: [("master", "mate")] }
}

// Sends the entry, which may be refused.
pub fn send_ship(office: TestClient, entry: ShipEntry) -> Reply {
  posts = entry.posts.map(post => {
    json.object()
      .put("post", post.code)
      .put("certificates", post.certificates)
      .put("handover_hours", post.handover_hours)
      .put("holder", post.holder.id)
      .put("contract_ends", post.contract_ends)
      .finish()
  })

  body = """
    \{"name": "{entry.name}", "beds": {posts.size + entry.spare_beds},
      "captain_post": "{entry.captain_post}",
      "protected_pairs": {json.encode(entry.protected_pairs)}, "posts": [{posts.join(", ")}]}
    """
  office.post("/ships", body)
}

// A ship that has been entered. `master` is whoever it was entered with, and sends what a captain
// does.
pub data TestShip { office: TestClient, path: Text, master: Sailor, entry: ShipEntry }

// Enters the ship, and then its voyage if it has one.
pub fn enter_ship(office: TestClient, entry: ShipEntry, calls: [Call] = []) -> TestShip {
  path = "/ships/{send_ship(office, entry).text_at("id")}"
  ship = TestShip { office, path, master: entry.holder("master"), entry }
  if not calls.is_empty() { _ = ship.set_voyage(calls) }
  ship
}

// Whoever held that post when the ship was entered.
pub fn TestShip.holder(self, code: Str) -> Sailor { @entry.holder(code) }

pub fn voyage_json(calls: [Call]) -> Text { "\{\"calls\": {json.encode(calls)}}" }

// The captain sends the voyage, and gets the report unless it's refused.
pub fn TestShip.revise(self, calls: [Call]) -> Reply {
  @master.client.put("{@path}/voyage", voyage_json(calls))
}

// A crewing officer sends it, and it has to be accepted.
pub fn TestShip.set_voyage(self, calls: [Call]) -> Reply {
  reply = @office.put("{@path}/voyage", voyage_json(calls))
  expect reply.status() == 200
  reply
}

pub fn TestShip.book(self, post: Str, by: Sailor, joins: Str?, leaves: Str) -> Reply {
  var body = json.object().put("replacement", by.id).put("leaves", leaves)
  if joins is some(call) { body = body.put("joins", call) }
  @office.put("{@path}/posts/{post}/relief", body.finish())
}

// Books the master's relief at one call.
pub fn TestShip.relieve(self, by: Sailor, call: Str) -> Text {
  verdict(@book("master", by, call, call))
}

pub fn TestShip.set_limit(self, whose: Sailor, ends: Str) -> Reply {
  @office.put("{@path}/contracts/{whose.id}", json.object().put("contract_ends", ends).finish())
}

pub fn TestShip.set_handover(self, post: Str, hours: Int) -> Reply {
  @office.put("{@path}/posts/{post}/handover", json.object().put("handover_hours", hours).finish())
}

// Sends one of the captain's records.
pub fn TestShip.record(self, event: Str) -> Text {
  verdict(@master.client.post("{@path}/{event}", ""))
}

// The mate's replacement has signed on in Rotterdam, for a handover that lasts until Colombo.
pub fn TestShip.start_handover(self, by: Sailor) {
  expect @book("mate", by, "rotterdam", "colombo").status() == 200
  set_clock(2, 9)
  expect @record("calls/rotterdam/arrival") == "ok" and @record("posts/mate/sign-on") == "ok"
}

pub fn TestShip.sign_on_at_suez(self) {
  set_clock(10, 8)
  for step in ["calls/suez/arrival", "posts/master/sign-on"] { expect @record(step) == "ok" }
}

pub fn TestShip.post_field(self, field: Str) -> Text { @office.get(@path).text_at("posts.{field}") }

// When the master's relief starts, as in "04-10T08:00", or why it broke.
pub fn TestShip.outlook(self) -> Text {
  ship = @office.get(@path)
  if ship.json_at("posts.0.relief") == "null" { return ship.text_at("posts.0.broken.reason") }
  ship.text_at("posts.0.relief.handover_starts").trim_prefix("2027-").first_bytes(11)
}

pub fn TestShip.overdue(self) -> Text { @office.get("{@path}/report").json_at("overdue") }

pub fn TestShip.offers(self) -> List<Text> {
  reply = @office.get("{@path}/posts/master/alternatives")
  List.filled_by(reply.int_at("alternatives.size"), at => relief_at(reply, "alternatives.{at}"))
}
