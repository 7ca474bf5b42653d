// What has to be true of a ship's posts taken together. These are only used in claims, and are
// written apart from the code that enforces them.
import ./post { Post }
import ./relief_rules { is_timely }
import ./ship { Pair }
import ./voyage { Call }

pub spec fn is_pair_of(post_count: Int, pair: Pair) -> Bool {
  pair.first < post_count and pair.second < post_count and pair.first != pair.second
}

// Nobody holds two posts, comes for two, or comes for one while they hold one.
pub spec fn are_all_different_people(posts: [Post]) -> Bool {
  every i in 0..posts.size {
    every j in 0..posts.size {
      (i == j or posts[i].holder.seafarer != posts[j].holder.seafarer)
        and if newcomer(posts[i]) is some(id) {
          id != posts[j].holder.seafarer and (i == j or newcomer(posts[j]) != id)
        }
    }
  }
}

// Whether that seafarer has no part in the ship, other than coming for the post at that position.
pub spec fn is_free_for(posts: [Post], at: Int, id: Str) -> Bool {
  every i in 0..posts.size {
    posts[i].holder.seafarer != id and (i == at or newcomer(posts[i]) != id)
  }
}

pub spec fn newcomer(post: Post) -> Text? {
  if post.successor is some(successor) { return successor.contract.seafarer }
  post.relief?.replacement
}

// There's a bed for everyone at each call, and after the last.
pub spec fn has_enough_beds(posts: [Post], call_count: Int, beds: Int) -> Bool {
  every call in 0..=call_count {
    posts.size + posts.count(post => is_doubled(post, call)) <= beds
  }
}

// Whether two people are aboard for the post at any time during that call, or on the way to it.
pub spec fn is_doubled(post: Post, call: Int) -> Bool {
  relief = post.relief else return post.successor is not none
  has_joined = post.successor is not none or (relief.joins is some(joins) and joins <= call)
  has_joined and call <= relief.leaves
}

pub spec fn keeps_pairs_apart(posts: [Post], pairs: [Pair]) -> Bool {
  every pair in pairs {
    is_pair_of(posts.size, pair) and not leave_together(posts[pair.first], posts[pair.second])
  }
}

// Someone who has already gone home from the present call still counts as leaving at it.
spec fn leave_together(one: Post, other: Post) -> Bool {
  both_here = (one.was_relieved_here or one.relief?.leaves == 0)
    and (other.was_relieved_here or other.relief?.leaves == 0)
  both_here
    or (one.relief is some(mine) and other.relief is some(theirs) and mine.leaves == theirs.leaves)
}

pub spec fn are_all_timely(posts: [Post], calls: [Call]) -> Bool {
  every post in posts {
    if post.relief is some(relief) { is_timely(relief, post, calls) }
  }
}

pub spec fn has_same_holders(before: [Post], after: [Post]) -> Bool {
  before.size == after.size
    and every i in 0..before.size { before[i].holder.seafarer == after[i].holder.seafarer }
}

pub spec fn has_same_posts(before: [Post], after: [Post]) -> Bool {
  before.size == after.size and every i in 0..before.size { before[i].code == after[i].code }
}

// Each post that had a relief, booked or broken, still has one or the other.
pub spec fn loses_no_relief(before: [Post], after: [Post]) -> Bool {
  before.size == after.size and every i in 0..before.size {
    if is_on_record(before[i]) { is_on_record(after[i]) }
  }
}

spec fn is_on_record(post: Post) -> Bool { post.relief is not none or post.broken is not none }

pub spec fn remembers_sign_offs(before: [Post], after: [Post]) -> Bool {
  before.size == after.size and every i in 0..before.size {
    if before[i].was_relieved_here { after[i].was_relieved_here }
  }
}
