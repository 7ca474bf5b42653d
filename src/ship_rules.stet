// What has to be true of a ship's posts taken together. These are only used in claims, and are
// written apart from the code that enforces them.
import time { Date }
import ./post { Post, Relief }
import ./relief_rules { is_timely }
import ./ship { Pair, Ship }
import ./voyage { Call }

pub spec fn is_pair_of(post_count: Int, pair: Pair) -> Bool {
  pair.first < post_count and pair.second < post_count and pair.first != pair.second
}

// Nobody holds two posts, comes for two, or comes for one while they hold one.
pub spec fn are_all_different_people(posts: [Post]) -> Bool {
  every i in 0..posts.size {
    every j in 0..posts.size {
      (i == j or posts[i].holder.seafarer != posts[j].holder.seafarer)
        and if newcomer(posts[i]) is some(id) {
          id != posts[j].holder.seafarer and (i == j or newcomer(posts[j]) != id)
        }
    }
  }
}

// Whether that seafarer has no part in the ship, other than coming for the post at that position.
pub spec fn is_free_for(posts: [Post], at: Int, id: Str) -> Bool {
  every i in 0..posts.size {
    posts[i].holder.seafarer != id and (i == at or newcomer(posts[i]) != id)
  }
}

pub spec fn newcomer(post: Post) -> Text? {
  if post.successor is some(successor) { return successor.contract.seafarer }
  post.relief?.replacement
}

// Whether the post's holder, or a replacement who's aboard for it, is past their contract limit.
pub spec fn has_overstayer(post: Post, today: Date) -> Bool {
  post.holder.ends < today
    or (post.successor is some(successor) and successor.contract.ends < today)
}

// There's a bed for everyone at each call, and after the last.
pub spec fn has_enough_beds(posts: [Post], call_count: Int, beds: Int) -> Bool {
  every call in 0..=call_count {
    posts.size + posts.count(post => is_doubled(post, call)) <= beds
  }
}

// Whether two people are aboard for the post at any time during that call, or on the way to it.
pub spec fn is_doubled(post: Post, call: Int) -> Bool {
  relief = post.relief else return post.successor is not none
  has_joined = post.successor is not none or (relief.joins is some(joins) and joins <= call)
  has_joined and call <= relief.leaves
}

// Two calls that follow each other are in one visit if they have the same port, and the second
// arrives less than 24 hours after the first departs.
spec fn is_same_stay(first: Call, second: Call) -> Bool {
  first.port == second.port and second.arrives - first.departs < 24h
}

// A visit is a whole run of such calls. `one` and `other` are positions, in either order.
pub spec fn is_one_visit(calls: [Call], one: Int, other: Int) -> Bool {
  every at in 1..calls.size {
    if min(one, other) < at <= max(one, other) { is_same_stay(calls[at - 1], calls[at]) }
  }
}

// Whether a holder of the post has already gone home in the visit that the first call is in.
// `last_call` is the one that the ship left before `calls`.
pub spec fn has_signed_off(post: Post, calls: [Call], last_call: Call?) -> Bool {
  goes_on = last_call is some(left) and calls.size > 0 and is_same_stay(left, calls[0])
  post.was_relieved_here or (goes_on and post.was_relieved_last_visit)
}

// Whether a holder of the post has gone home in the visit that this call is in, or is booked to.
pub spec fn leaves_in_visit(post: Post, call: Int, calls: [Call], last_call: Call?) -> Bool {
  (post.relief is some(relief) and is_one_visit(calls, relief.leaves, call))
    or (has_signed_off(post, calls, last_call) and is_one_visit(calls, 0, call))
}

pub spec fn keeps_pairs_apart(
  posts: [Post],
  pairs: [Pair],
  calls: [Call],
  last_call: Call?,
) -> Bool {
  are_pairs_apart_here(posts, pairs) and every pair in pairs {
    not is_booked_with(posts[pair.first], posts[pair.second], calls, last_call)
      and not is_booked_with(posts[pair.second], posts[pair.first], calls, last_call)
  }
}

// Each pair is two of the posts, which haven't both lost a holder at the present call.
pub spec fn are_pairs_apart_here(posts: [Post], pairs: [Pair]) -> Bool {
  every pair in pairs {
    is_pair_of(posts.size, pair)
      and not (posts[pair.first].was_relieved_here and posts[pair.second].was_relieved_here)
  }
}

spec fn is_booked_with(one: Post, other: Post, calls: [Call], last_call: Call?) -> Bool {
  one.relief is some(relief) and leaves_in_visit(other, relief.leaves, calls, last_call)
}

// Whether the ship would keep its claims about people, beds and pairs, if it had these posts, and
// the one at that position had this relief.
pub spec fn has_room_in(ship: Ship, posts: [Post], at: Int, relief: Relief) -> Bool {
  post = posts.get(at) else return false
  changed = posts.with_item_at(at, Post { ..post, relief, broken: none })
  are_all_different_people(changed)
    and has_enough_beds(changed, ship.calls.size, ship.beds)
    and keeps_pairs_apart(changed, ship.pairs, ship.calls, ship.last_call)
}

pub spec fn are_all_timely(posts: [Post], calls: [Call], is_in_port: Bool) -> Bool {
  every post in posts {
    if post.relief is some(relief) { is_timely(relief, post, calls, is_in_port) }
  }
}

pub spec fn has_same_holders(before: [Post], after: [Post]) -> Bool {
  before.size == after.size
    and every i in 0..before.size { before[i].holder.seafarer == after[i].holder.seafarer }
}

pub spec fn has_same_successors(before: [Post], after: [Post]) -> Bool {
  before.size == after.size and every i in 0..before.size {
    before[i].successor?.contract.seafarer == after[i].successor?.contract.seafarer
      and before[i].successor?.since == after[i].successor?.since
  }
}

pub spec fn has_same_contracts(before: [Post], after: [Post]) -> Bool {
  before.size == after.size and every i in 0..before.size {
    before[i].holder == after[i].holder and before[i].successor == after[i].successor
  }
}

pub spec fn has_same_posts(before: [Post], after: [Post]) -> Bool {
  before.size == after.size and every i in 0..before.size {
    before[i].code == after[i].code and before[i].certificates == after[i].certificates
  }
}

pub spec fn has_same_handover_hours(before: [Post], after: [Post]) -> Bool {
  before.size == after.size
    and every i in 0..before.size { before[i].handover_hours == after[i].handover_hours }
}

pub spec fn differ_only_in_reliefs(before: [Post], after: [Post]) -> Bool {
  before.size == after.size and every i in 0..before.size {
    identical(after[i], Post { ..before[i], relief: after[i].relief, broken: after[i].broken })
  }
}

// Each post that had a relief, booked or broken, still has one or the other.
pub spec fn loses_no_relief(before: [Post], after: [Post]) -> Bool {
  before.size == after.size and every i in 0..before.size {
    if is_on_record(before[i]) { is_on_record(after[i]) }
  }
}

spec fn is_on_record(post: Post) -> Bool { post.relief is not none or post.broken is not none }

pub spec fn remembers_sign_offs(before: [Post], after: [Post]) -> Bool {
  before.size == after.size and every i in 0..before.size {
    (after[i].was_relieved_here or not before[i].was_relieved_here)
      and after[i].was_relieved_last_visit == before[i].was_relieved_last_visit
  }
}
