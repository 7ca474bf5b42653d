// A change to a ship as a value, so that a test can draw one, or loop over a list of them.
import time { Date }
import ../../post { Relief }
import ../../samples { World }
import ../../seafarer { Seafarer }
import ../../voyage { Call }

// `at` is the position of a post. An arrival or a departure is at the ship's first call.
pub type Change =
  | recheck
  | recheck_post(at: Size)
  | record(id: Text, seafarer: Seafarer)
  | voyage(calls: List<Call>)
  | beds(count: Int)
  | handover(at: Size, hours: Int)
  | contract_limit(id: Text, ends: Date)
  | booking(at: Size, relief: Relief)
  | cancellation(at: Size)
  | call_off(at: Size)
  | arrival
  | departure
  | sign_on(at: Size)
  | sign_off(at: Size)

// Fails if the ship refuses it.
pub fn Change.apply(self, edit world: World) {
  if self is :record(id, seafarer) { world.roster.seafarers.put(id, seafarer) }
  (roster, now) = (world.roster, world.now)
  call_id = Text(world.ship.calls.first()?.id else "none")
  edit ship = world.ship
  match self {
    :recheck | :record(_, _) => ship.recheck(roster, now)
    :recheck_post(at) => ship.recheck_post(at, roster, now)
    :voyage(calls) => ship.revise(calls, roster, now)
    :beds(count) => ship.set_beds(count, roster, now)
    :handover(at, hours) => ship.set_handover(at, hours, roster, now)
    :contract_limit(id, ends) => ship.set_contract_limit(id, ends, roster, now)
    :booking(at, asked) => ship.book(at, asked.replacement, asked.joins, asked.leaves, roster, now)
    :cancellation(at) => ship.cancel(at, roster)
    :call_off(at) => ship.call_off(at, roster)
    :arrival => ship.arrive(call_id)
    :departure => ship.depart(call_id, roster, now)
    :sign_on(at) => ship.sign_on(at, roster, now)
    :sign_off(at) => ship.sign_off(at, roster, now)
  }
}

// The changes that set a fact about the ship or that post to what it is already, apart from the
// voyage.
pub fn restatements(world: World, at: Size) -> List<Change> {
  post = world.ship.posts[at]
  [
    :recheck,
    :beds(world.ship.beds),
    :handover(at, post.handover_hours),
    :contract_limit(post.holder.seafarer, post.holder.ends),
  ]
}
