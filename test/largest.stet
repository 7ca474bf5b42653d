// Takes the largest ship that the limits allow through the built server, and logs how long each
// request takes. It has 100 posts, 100 protected pairs and 100 calls, and every seafarer has 100
// certificates and 1,000 ports. ASHORE sets how many wait ashore. A request fails if it takes more
// than the client's 10 seconds.
import exec
import json
import settings
import tasks
import time
import web

fn start(added: Setting = "office", removed: Setting = "") -> exec.Child {
  program = settings.program("PROGRAM") else panic("PROGRAM isn't set")
  options = exec.Start {
    output: :pipe,
    error: :discard,
    overrides: exec.any_environment(),
    settings: [
      exec.EnvVar { name: "OFFICER_NAME", value: added },
      exec.EnvVar { name: "OFFICER_PASSWORD", value: "a long password" },
      exec.EnvVar { name: "REMOVE_OFFICER", value: removed },
    ],
  }

  :started(server) = exec.start(program, options) else panic("the server didn't start")
  if Exec.stream(server, :output)?.next() is none { panic("the server didn't start") }
  server
}

fn send(api: web.Client, method: Str, path: Url, body: Str = "") -> json.Doc {
  json.parse(api.request(path, web.Request { method, body: :bytes("application/json", body) }).body)
}

fn timed<E>(label: Literal, request: fn() -> json.Doc fails E) -> json.Doc {
  began = Clock.monotonic()
  reply = request()
  Log.line("{label}: {(Clock.monotonic() - began).ms()} ms")
  reply
}

// Asks for the report when nobody can relieve any post, so that everyone ashore has to be tried.
fn expect_no_alternatives(label: Literal, api: web.Client, report: Url) {
  reply = timed(label, () => send(api, "GET", report))
  expect_size(reply, "unbooked", 100)
  for post in reply.at("unbooked").items() {
    if post.at("alternatives").items().count() > 0 { panic("a post has an alternative") }
  }
}

fn set_papers(api: web.Client, ids: [Text], ports: [Text], tour_days: Int = 180) {
  body = json.object().put("ports", ports).put("tour_days", tour_days).finish()
  for id in ids { _ = send(api, "PATCH", "/seafarers/{id}", body) }
}

fn set_readiness(api: web.Client, ids: [Text], body: Str) {
  for id in ids { _ = send(api, "PUT", "/seafarers/{id}/readiness", body) }
}

// Makes everyone ashore unsuitable in each way that depends on the call, and then undoes that.
fn try_hopeless_reports(api: web.Client, report: Url, holders: [Text], ashore: [Text]) {
  set_readiness(api, ashore, `{"from":"2000-01-01","until":"2000-01-01"}`)
  expect_no_alternatives("report, when nobody is ready", api, report)
  set_readiness(api, ashore, `{"from":"2000-01-01"}`)

  set_papers(api, ashore, codes("elsewhere", 1000))
  expect_no_alternatives("report, when nobody may join", api, report)

  set_papers(api, holders, ["port99"])
  set_papers(api, ashore, codes("port", 90), tour_days: 5)
  expect_no_alternatives("report, when every tour is too short", api, report)
  set_papers(api, holders + ashore, codes("port", 1000))
}

fn expect_size(reply: json.Doc, field: Str, size: Int) {
  found = reply.at(field).items().count()
  if found != size { panic("{field} has {found} items, and not {size}") }
}

fn codes(prefix: Str, count: Size) -> List<Text> { List.filled_by(count, i => "{prefix}{i}") }

fn enroll(api: web.Client, count: Size) -> List<Text> {
  certificates = Map.of(codes("kind", 100), kind => (copy kind, "9000-01-01"))
  ports = codes("port", 1000)
  codes("sailor", count).map(login => {
    body = json.object()
      .put("login", login)
      .put("name", login)
      .put("tour_days", 180)
      .put("certificates", certificates)
      .put("ports", ports)
      .finish()
    id = Text(send(api, "POST", "/seafarers", body).at("id").text())
    _ = send(api, "PUT", "/seafarers/{id}/readiness", `{"from":"2000-01-01"}`)
    id
  })
}

fn ship_json(holders: [Text], contracts_end: time.Date) -> Text {
  posts = List.filled_by(
    100,
    i => json.object()
      .put("post", "post{i}")
      .put("certificates", codes("kind", 100))
      .put("handover_hours", 6)
      .put("holder", holders[i])
      .put("contract_ends", contracts_end)
      .finish(),
  )
  pairs = List.filled_by(100, i => ("post{i}", "post{(i + 1) % 100}"))
  """
    \{"name": "Largest", "beds": 101, "captain_post": "post0",
      "protected_pairs": {json.encode(pairs)}, "posts": [{posts.join(",")}]}
    """
}

// Another `prefix` makes them all new calls. A visit has `terminals` of them.
fn voyage_json(
  prefix: Str,
  port_prefix: Str,
  begins: Moment,
  count: Size,
  terminals: Int = 1,
  days_apart: Int = 1,
) -> Text {
  calls = List.filled_by(
    count,
    i => json.object()
      .put("id", "{prefix}{i}")
      .put("port", "{port_prefix}{i / terminals}")
      .put("arrives", begins + 24h * days_apart * i)
      .put("departs", begins + 24h * days_apart * i + 12h)
      .finish(),
  )
  "\{\"calls\": [{calls.join(",")}]}"
}

// Has every replacement join at the first call, and lets that call's time pass.
fn try_late_ship(api: web.Client, ship: Str, holders: [Text], ashore: [Text], begins: Moment) {
  (voyage, beds): (Url, Url) = ("/ships/{ship}/voyage", "/ships/{ship}/beds")
  _ = send(api, "PUT", voyage, voyage_json("d", "port", begins, 100))
  _ = send(api, "PUT", beds, `{"beds":200}`)
  for i in 0..100 {
    body =
      json.object().put("replacement", ashore[i]).put("joins", "d0").put("leaves", "d{90 + i % 2}")
    _ = send(api, "PUT", "/ships/{ship}/posts/post{i}/relief", body.finish())
    _ = send(api, "PATCH", "/seafarers/{holders[i]}", `{"certificates":{}}`)
  }

  _ = send(api, "PUT", voyage, voyage_json("d", "port", Clock.now() - 12h + 10s, 100))
  _ = tasks.sleep(11s)
  _ = timed(
    "change the beds, when every relief is late",
    () => send(api, "PUT", beds, `{"beds":201}`),
  )
  _ = timed(
    "change a handover, when every relief is late",
    () => send(api, "PUT", "/ships/{ship}/posts/post99/handover", `{"handover_hours":2000}`),
  )
  report =
    timed("report, when every relief is overdue", () => send(api, "GET", "/ships/{ship}/report"))
  for list in ["overdue", "uncertified"] { expect_size(report, list, 100) }
}

// Puts these people on ships of the largest size, and books each to relieve the next, a day later
// and on the next ship. `first` is ashore, and relieves the first of them. Then it breaks them all.
fn try_longest_chain(api: web.Client, first: Str, people: [Text], begins: Moment) {
  count = people.size / 100
  ships = List.filled_by(count, number => {
    holders = List.filled_by(100, post => people[post * count + number])
    body = ship_json(holders, time.date(begins + 24h * (people.size + 1)))
    id = Text(send(api, "POST", "/ships", body).at("id").text())
    calls = voyage_json("e", "port", begins + 24h * number, 100, days_apart: count)
    _ = send(api, "PUT", "/ships/{id}/voyage", calls)
    id
  })

  for link in 0..people.size {
    (id, at) = (if link == 0 { first } else { people[link - 1] }, link / count)
    set_readiness(api, [id], json.object().put("from", time.date(begins + 24h * link)).finish())
    body = json.object().put("replacement", id).put("joins", "e{at}").put("leaves", "e{at}")
    _ = send(api, "PUT", "/ships/{ships[link % count]}/posts/post{at}/relief", body.finish())
  }

  _ = timed(
    "change the beds, under 100 next tours",
    () => send(api, "PUT", "/ships/{ships[0]}/beds", `{"beds":102}`),
  )
  handover: Url = "/ships/{ships[0]}/posts/post0/handover"
  _ = timed(
    "change a handover, under 100 next tours",
    () => send(api, "PUT", handover, `{"handover_hours":12}`),
  )
  _ = timed("break the whole chain", () => send(api, "DELETE", "/seafarers/{first}/readiness"))
  for ship in timed("list the ships", () => send(api, "GET", "/ships?limit=200"))
      .at("ships")
      .items() {
    is_all_broken = ship.at("broken").items().count() == 100
    if ships.has(ship.at("id").text()) and not is_all_broken { panic("a next tour still stands") }
  }
}

fn main() {
  url = settings.url("URL") else panic("URL isn't set")
  ashore = Size((Env.get("ASHORE") else "300").to_int() else panic("ASHORE isn't a number"))
  var api = web.Client { site: web.site(url) }, server = start()
  login = send(api, "POST", "/login", `{"name":"office","password":"a long password"}`)
  api.auth = web.bearer_from_secret(Text(login.at("token").text()), url)

  ids = enroll(api, 100 + ashore)
  begins = time.date(Clock.now()).start_of_day() + 48h
  body = ship_json(ids, time.date(begins + 24h * 99))
  ship = Text(timed("enter the ship", () => send(api, "POST", "/ships", body)).at("id").text())
  (voyage, plan): (Url, Url) = ("/ships/{ship}/voyage", "/ships/{ship}/plan")

  var report =
    timed("enter the voyage", () => send(api, "PUT", voyage, voyage_json("a", "port", begins, 100)))
  expect_size(report, "unbooked", 100)

  try_hopeless_reports(api, "/ships/{ship}/report", ids[..100], ids[100..])

  // With one spare bed, every call is needed.
  expect_size(timed("plan", () => send(api, "POST", plan)), "booked", 100)
  report = timed(
    "revise, breaking none",
    () => send(api, "PUT", voyage, voyage_json("a", "port", begins + 1h, 100)),
  )
  expect_size(report, "broken", 0)
  report = timed(
    "revise, to where nobody may go",
    () => send(api, "PUT", voyage, voyage_json("a", "elsewhere", begins, 100)),
  )
  expect_size(report, "broken", 100)

  // With one visit in all, only every other post can be relieved.
  _ = send(api, "PUT", voyage, voyage_json("c", "port", begins, 100, terminals: 100))
  expect_size(timed("plan, in one visit", () => send(api, "POST", plan)), "booked", 50)

  // With half as many calls as posts, half of the searches are hopeless.
  _ = send(api, "PUT", voyage, voyage_json("b", "port", begins, 50))
  expect_size(timed("plan, with too few calls", () => send(api, "POST", plan)), "booked", 50)

  // It's all really on the disk.
  _ = exec.stop(server, :kill, 0s)
  server = start()
  expect_size(timed("report", () => send(api, "GET", "/ships/{ship}/report")), "broken", 50)

  try_late_ship(api, ship, ids[..100], ids[100..], begins)
  _ = send(api, "DELETE", "/ships/{ship}/posts/post0/relief")
  try_longest_chain(api, ids[100], ids[200..], begins)

  _ = exec.stop(server, :kill, 0s)
  server = start(added: "second", removed: "office")
  if api.send("/ships", web.Request {}).status() != 401 { panic("the officer wasn't removed") }
  if exec.stop(server, :term, 10s) is not :exited(0) { panic("the server didn't stop cleanly") }
}
