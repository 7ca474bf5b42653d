// The crewing officer's routes for booking reliefs.
import json { Json }
import server/http { Request, Response, Staff }
import server/verbs { Verbs }
import ./names { Code }
import ./ship_changes { change_ship }

pub fn add_routes(edit router: http.Router<Text>) {
  router.write("PUT /ships/:id/posts/:post/relief", book)
  router.write("DELETE /ships/:id/posts/:post/relief", cancel)
  router.write("POST /ships/:id/posts/:post/call-off", call_off)
}

// `joins` and `leaves` are calls' ids. `joins` is left out if the replacement is already aboard.
data Booking is Json { replacement: Text, joins: Code? = none, leaves: Code }

fn book(officer: Staff<Text>, request: Request, id: Str, post: Str, booking: Booking) -> Response {
  change_ship(http.caller_of_staff(officer), request, id, (ship, seafarers, now) => {
    at = ship.post_position(post)
    joins = if booking.joins is some(call) { some(ship.call_position(call)) } else { none }
    ship.book(at, booking.replacement, joins, ship.call_position(booking.leaves), seafarers, now)
  })
}

fn cancel(officer: Staff<Text>, request: Request, id: Str, post: Str) -> Response {
  change_ship(http.caller_of_staff(officer), request, id, (ship, _, _) => {
    ship.cancel(ship.post_position(post))
  })
}

fn call_off(officer: Staff<Text>, request: Request, id: Str, post: Str) -> Response {
  change_ship(http.caller_of_staff(officer), request, id, (ship, seafarers, _) => {
    ship.call_off(ship.post_position(post), seafarers)
  })
}
