// A ship and its posts. Only this module can change one, and each change has to keep the claims
// below the type. Its methods are in the parts.
part ship/lookups, ship/booking, ship/settling, ship/starts, ship/in_port, ship/upgrade, ship/lemmas

import time { Date }
import server/store
import ./names { Name }
import ./obstacles { Judged }
import ./permissions
import ./post { BrokenRelief, Contract, HandoverHours, Post, Relief, Successor }
import ./refusal { Refusal }
import ./relief_rules { can_still_leave_at, is_timely, is_workable }
import ./relief_times
import ./roster { Roster, Whereabouts }
import ./rotation_rules { booked_record, can_come, candidate_record, spares_next_tour }
import ./seafarer { Seafarer }
import ./settling_rules {
  Booking, booking_in, booking_of, booking_to_keep, carried_as_booked, carried_over,
  carries_reliefs_over, is_more_urgent, is_rechecked, is_settled, retimed, start_to_keep,
  with_reliefs_before, works_as_booked,
}
import ./ship_rules {
  are_all_different_people, are_all_timely, are_pairs_apart_here, differ_only_in_reliefs,
  has_enough_beds, has_overstayer, has_room_in, has_same_contracts, has_same_handover_hours,
  has_same_holders, has_same_posts, has_same_successors, has_signed_off, is_doubled, is_free_for,
  keeps_pairs_apart, leaves_in_visit, loses_no_relief, newcomer, remembers_sign_offs,
}
import ./voyage { Call, Calls, visit_of, Voyage }

pub const max_posts = 100

pub type Beds = Int where 1 <= it <= 100_000

// The positions of two posts whose holders mustn't leave together.
pub data Pair { first: Size, second: Size }

pub type Ship {
  pub readonly name: Name,
  pub readonly beds: Beds,
  pub readonly posts: List<Post>,
  pub readonly captain_post: Size,
  pub readonly pairs: List<Pair>,
  pub readonly calls: Calls = [],
  pub readonly is_in_port: Bool = false,  // It's at the first of `calls`.
  pub readonly last_call: Call? = none,   // The last that it left, whose visit may not be over.
}
  claim @captain_post < @posts.size
  claim if @is_in_port { @calls.size > 0 }
  // **One post each.** Nobody is in two of the ship's posts.
  // allow(slow-guard): there are at most `max_posts` of them.
  claim are_all_different_people(@posts)
  // **Enough beds.** The people aboard never outnumber the beds, even during handovers.
  // allow(slow-guard): there are at most 100 posts and 100 calls.
  claim has_enough_beds(@posts, @calls.size, @beds)
  // **Protected pairs.** Two officers of a pair are never booked to leave in one visit to a port,
  // and nor is one of them if the other has gone home in it.
  claim keeps_pairs_apart(@posts, @pairs, @calls, @last_call)
  // **Handovers and contracts.** Every booked relief has time for both.
  claim are_all_timely(@posts, @calls, @is_in_port)
  // **Always a holder.** No post is added or lost, and only a sign-off changes who holds one.
  claim every method { has_same_posts(old @posts, @posts) }
  claim every method except [sign_off] { has_same_holders(old @posts, @posts) }
  // **Nobody slips on or off.** Only these three bring a replacement aboard, or end their handover.
  claim every method except [sign_on, sign_off, call_off] {
    has_same_successors(old @posts, @posts)
  }
  // A contract's limit only moves when it's set.
  claim every method except [set_contract_limit, sign_on, sign_off, call_off] {
    has_same_contracts(old @posts, @posts)
  }
  // The name, the captain's post and the pairs are fixed, and the rest only changes where it's
  // asked.
  claim every method {
    @name == old @name and @captain_post == old @captain_post and @pairs == old @pairs
  }
  claim every method except [set_beds] { @beds == old @beds }
  claim every method except [set_handover] { has_same_handover_hours(old @posts, @posts) }
  claim every method except [revise, depart] { @calls == old @calls }
  claim every method except [arrive, depart] { @is_in_port == old @is_in_port }
  // Who has gone home from which visit is remembered. `depart` says how it's carried on.
  claim every method except [depart] {
    remembers_sign_offs(old @posts, @posts) and @last_call == old @last_call
  }
  // **Nothing breaks silently.** A relief stays on record until it's made or given up.
  claim every method except [cancel, sign_off, call_off] { loses_no_relief(old @posts, @posts) }

pub Ship is store.Row {
  version = 2
  fn upgrade(take old: ShipV1) -> Ship { old.by_visit() }
}

pub fn Ship.new(
  name: Name,
  beds: Beds,
  posts: List<Post>,
  captain_post: Size,
  pairs: List<Pair>,
) -> Ship {
  require captain_post < posts.size <= max_posts
  require pairs.all(pair => max(pair.first, pair.second) < posts.size and pair.first != pair.second)
  require posts.all(post => post.incoming() is none and not post.was_relieved_here)

  if posts.size > beds { fail Refusal.no_bed }
  for post in posts {
    if posts.count(other => other.holder.seafarer == post.holder.seafarer) > 1 {
      fail Refusal.already_assigned
    }
  }

  Ship { name, beds, posts, captain_post, pairs }
}
