// The captain's routes, which a crewing officer may use too.
import json { Json }
import server/http { Request, Response, SignedIn }
import server/verbs { Verbs }
import ./access
import ./report { Due, PostReport, Report }
import ./ship_changes { change_ship }
import ./state { database }
import ./voyage { Calls }

pub fn add_routes(edit router: http.Router<Text>) {
  router.write("PUT /ships/:id/voyage", revise)
  router.write("POST /ships/:id/calls/:call/arrival", arrive)
  router.write("POST /ships/:id/calls/:call/departure", depart)
  router.write("POST /ships/:id/posts/:post/sign-on", sign_on)
  router.write("POST /ships/:id/posts/:post/sign-off", sign_off)
  router.read("GET /ships/:id/report", show_report)
  router.read("GET /ships/:id/posts/:post/alternatives", show_alternatives)
}

data Revision is Json { calls: Calls }

// The search for alternatives comes after the change, so that it can't hold up other writers, or
// cost the captain the revision by running out of time.
fn revise(caller: SignedIn<Text>, request: Request, id: Str, revision: Revision) -> Response {
  saved = change_ship(caller, request, id, (ship, roster, now) => {
    ship.revise(revision.calls, roster, now)
  })

  if saved.status != 200 { return saved }
  http.json_of(200, show_report(caller, request, id, Due {}))
}

fn show_report(caller: SignedIn<Text>, request: Request, id: Str, due: Due) -> Report {
  now = Clock.now()
  database.read(request, state => {
    report.of_ship(state, id, access.ship(state, caller, id), due, now)
  })
}

fn show_alternatives(caller: SignedIn<Text>, request: Request, id: Str, post: Str) -> PostReport {
  now = Clock.now()
  database.read(request, state => {
    ship = access.ship(state, caller, id)
    at = ship.post_position(post) catch refusal { fail refusal.error() }
    report.of_post(state, id, ship, at, now)
  })
}

fn arrive(caller: SignedIn<Text>, request: Request, id: Str, call: Str) -> Response {
  change_ship(caller, request, id, (ship, _, _) => ship.arrive(call))
}

fn depart(caller: SignedIn<Text>, request: Request, id: Str, call: Str) -> Response {
  change_ship(caller, request, id, (ship, roster, now) => ship.depart(call, roster, now))
}

fn sign_on(caller: SignedIn<Text>, request: Request, id: Str, post: Str) -> Response {
  change_ship(caller, request, id, (ship, roster, now) => {
    ship.sign_on(ship.post_position(post), roster, now)
  })
}

fn sign_off(caller: SignedIn<Text>, request: Request, id: Str, post: Str) -> Response {
  change_ship(caller, request, id, (ship, roster, now) => {
    ship.sign_off(ship.post_position(post), roster, now)
  })
}
