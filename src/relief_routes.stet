// The crewing officer's routes for booking reliefs.
import json { Json }
import server/http { Request, Response, Staff }
import server/verbs { Verbs }
import ./access
import ./names { Code }
import ./planner
import ./refusal { Refusal }
import ./report { Due }
import ./ship_changes { change_ship_as_officer }
import ./ship_view { PostView }
import ./state { database }

pub fn add_routes(edit router: http.Router<Text>) {
  router.write("POST /ships/:id/plan", plan)
  router.write("PUT /ships/:id/posts/:post/relief", book)
  router.write("DELETE /ships/:id/posts/:post/relief", cancel)
  router.write("POST /ships/:id/posts/:post/call-off", call_off)
}

data Planned is Json { booked: List<PostView>, unbooked: List<Text>, undecided: List<Text> }

data NoFields is Json {}

// The search comes before the change, so that it doesn't hold up other writers. The change checks
// each relief again, and books all of them or none.
fn plan(
  officer: Staff<Text>,
  request: Request,
  id: Str,
  due: Due,
  body: http.Body,
  fields: http.Later<NoFields>,
) -> Response {
  // Otherwise a `due_by` in the body would be ignored, and the plan would book too much.
  if not body.bytes.is_empty() { _ = fields.read() }

  (caller, asked_at) = (http.caller_of_staff(officer), Clock.now())
  found = database.read(request, state => {
    ship = access.ship(state, caller, id)
    due_by = due.due_by else ship.horizon(asked_at)
    planner.plan(ship, state.people_for(id, ship, asked_at), due_by, asked_at)
  })

  database.write(request, officer, (state, tx) => {
    chosen = found.pairings.map(pairing => pairing.relief.replacement)
    ship = ship_changes.apply(edit state, tx, id, chosen, (ship, roster, now) => {
      found.book(edit ship, roster, now) catch _ { fail Refusal.plan_outdated }
    })

    http.json_of(200, Planned {
      booked: found.pairings.map(
        pairing => ship_view.of_post(state, ship, ship.posts[pairing.at], tx.now)
      ),
      unbooked: found.unbooked.map(at => Text(ship.posts[at].code)),
      undecided: found.undecided.map(at => Text(ship.posts[at].code)),
    })
  })
}

// `joins` and `leaves` are calls' ids. `joins` is left out if the replacement is already aboard.
data NewRelief is Json { replacement: Text, joins: Code? = none, leaves: Code }

fn book(officer: Staff<Text>, request: Request, id: Str, post: Str, new: NewRelief) -> Response {
  change_ship_as_officer(officer, request, id, [new.replacement], (ship, roster, now) => {
    at = ship.post_position(post)
    joins = if new.joins is some(call) { some(ship.call_position(call)) } else { none }
    ship.book(at, new.replacement, joins, ship.call_position(new.leaves), roster, now)
  })
}

fn cancel(officer: Staff<Text>, request: Request, id: Str, post: Str) -> Response {
  change_ship_as_officer(officer, request, id, (ship, roster, _) => {
    ship.cancel(ship.post_position(post), roster)
  })
}

fn call_off(officer: Staff<Text>, request: Request, id: Str, post: Str) -> Response {
  change_ship_as_officer(officer, request, id, (ship, roster, _) => {
    ship.call_off(ship.post_position(post), roster)
  })
}
