// The captain's routes, which a crewing officer may use too.
import json { Json }
import server/http { Request, Response, SignedIn }
import server/verbs { Verbs }
import ./ship_changes { change_ship }
import ./voyage { Calls }

pub fn add_routes(edit router: http.Router<Text>) {
  router.write("PUT /ships/:id/voyage", revise)
  router.write("POST /ships/:id/calls/:call/arrival", arrive)
  router.write("POST /ships/:id/calls/:call/departure", depart)
  router.write("POST /ships/:id/posts/:post/sign-on", sign_on)
  router.write("POST /ships/:id/posts/:post/sign-off", sign_off)
}

data Revision is Json { calls: Calls }

fn revise(caller: SignedIn<Text>, request: Request, id: Str, revision: Revision) -> Response {
  change_ship(
    caller,
    request,
    id,
    (ship, seafarers, now) => ship.revise(revision.calls, seafarers, now),
  )
}

fn arrive(caller: SignedIn<Text>, request: Request, id: Str, call: Str) -> Response {
  change_ship(caller, request, id, (ship, _, _) => ship.arrive(call))
}

fn depart(caller: SignedIn<Text>, request: Request, id: Str, call: Str) -> Response {
  change_ship(caller, request, id, (ship, seafarers, now) => ship.depart(call, seafarers, now))
}

fn sign_on(caller: SignedIn<Text>, request: Request, id: Str, post: Str) -> Response {
  change_ship(caller, request, id, (ship, seafarers, now) => {
    ship.sign_on(ship.post_position(post), seafarers, now)
  })
}

fn sign_off(caller: SignedIn<Text>, request: Request, id: Str, post: Str) -> Response {
  change_ship(caller, request, id, (ship, seafarers, now) => {
    ship.sign_off(ship.post_position(post), seafarers, now)
  })
}
