// Enrolls seafarers for a scene, and changes their records.
import json { Json }
import server/scenarios { anonymous, Reply, TestClient }
import ./service { log_in }

// Everyone holds the same certificate, and may use the same ports.
pub const papers = """
  "tour_days": 90,
  "certificates": \{"deck": "2030-01-01"},
  "ports": ["rotterdam", "suez", "colombo", "singapore", "hamburg", "antwerp", "cork", "doha"]
  """

pub fn enroll(office: TestClient, name: Str) -> Reply {
  office.post("/seafarers", "\{\"login\": \"{name}\", \"name\": \"{name}\", {papers}}")
}

pub fn join(name: Str, invitation: Str) -> Reply {
  body = json.object().put("invitation", invitation).put("password", "{name} password").finish()
  anonymous().post("/join", body)
}

pub data Sailor { id: Text, client: TestClient }

pub const nobody = Sailor { id: "nobody", client: TestClient {} }

// Enrolls someone who never chooses a password, so their client isn't signed in.
pub fn enrolled(office: TestClient, name: Str) -> Sailor {
  Sailor { id: enroll(office, name).text_at("id"), client: anonymous() }
}

// Enrolls someone, who joins and logs in.
pub fn sailor(office: TestClient, name: Str) -> Sailor {
  reply = enroll(office, name)
  expect join(name, reply.text_at("invitation")).status() == 204
  Sailor { id: reply.text_at("id"), client: log_in(name) }
}

// Enrolls someone who's ready from the first of March.
pub fn replacement(office: TestClient, name: Str) -> Sailor {
  person = enrolled(office, name)
  person.give_readiness("2027-03-01", by: office)
  person
}

// Sends their dates of readiness as that caller, who may be refused.
pub fn Sailor.send_readiness(self, by: TestClient, from: Str, until: Str? = none) -> Reply {
  var body = json.object().put("from", from)
  if until is some(last) { body = body.put("until", last) }
  by.put("/seafarers/{@id}/readiness", body.finish())
}

// They give their dates themselves, unless it's `by` someone else.
pub fn Sailor.give_readiness(self, from: Str, until: Str? = none, by: TestClient? = none) {
  expect @send_readiness(by else @client, from, until).status() == 200
}

// Changes those of their papers that are named.
pub fn set_papers(
  office: TestClient,
  whose: Sailor,
  tour_days: Int? = none,
  rest_days: Int? = none,
  certified_until: Str? = none,
  ports: List<Text>? = none,
) {
  certificates = certified_until.map(day => Map.of_pairs([(Text("deck"), Text(day))]))
  body = json.encode(PaperChanges { tour_days, rest_days, certificates, ports })
  expect office.patch("/seafarers/{whose.id}", body).status() == 200
}

data PaperChanges is Json {
  tour_days: Int?,
  rest_days: Int?,
  certificates: Map<Text, Text>?,
  ports: List<Text>?,
}
