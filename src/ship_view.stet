// A ship as the API shows it.
import json { Json }
import time { Date }
import ./post { BrokenRelief, Contract, Post, Relief }
import ./relief_times
import ./ship { Ship }
import ./state { State }
import ./voyage { Call }

pub data PersonView is Json { id: Text, name: Text }

pub fn person(state: State, id: Str) -> PersonView {
  name = state.seafarers.read(id, seafarer => copy seafarer.name)
  PersonView { id, name: name else panic("a ship's people are all enrolled") }
}

// `is_certified` says whether the post's certificates last until the contract ends, or until today
// if that's later.
pub data ContractView is Json { seafarer: PersonView, contract_ends: Date, is_certified: Bool }

pub fn of_contract(state: State, post: Post, contract: Contract, now: Moment) -> ContractView {
  last_day = max(contract.ends, time.date(now))
  is_certified = state.seafarers.read(contract.seafarer, seafarer => {
    seafarer.is_certified(post.certificates, last_day.day_number())
  })

  ContractView {
    seafarer: person(state, contract.seafarer),
    contract_ends: contract.ends,
    is_certified: is_certified else panic("a ship's people are all enrolled"),
  }
}

pub data ReliefView {
  replacement: PersonView,
  joins: Call?,
  leaves: Call,
  handover_starts: Moment,
  handover_ends: Moment,
  holder_leaves_on: Date,
}

pub ReliefView is Json { writes_null = true }

pub fn of_relief(state: State, ship: Ship, post: Post, relief: Relief) -> ReliefView {
  leaving = ship.calls[relief.leaves]
  ReliefView {
    replacement: person(state, relief.replacement),
    joins: relief.joins.map(at => ship.calls[at]),
    leaves: leaving,
    handover_starts: relief.starts,
    handover_ends: relief.starts + post.handover(),
    holder_leaves_on: relief_times.leaving_date(post, relief.starts, leaving),
  }
}

pub data BrokenView {
  replacement: PersonView,
  joins: Call?,
  leaves: Call,
  reason: Text,
  message: Text,
}

pub BrokenView is Json { writes_null = true }

pub fn of_broken(state: State, broken: BrokenRelief) -> BrokenView {
  BrokenView {
    replacement: person(state, broken.replacement),
    joins: broken.joins,
    leaves: broken.leaves,
    reason: broken.reason.name,
    message: "{broken.reason.message}",
  }
}

pub data PostView {
  post: Text,
  certificates: List<Text>,
  handover_hours: Int,
  holder: ContractView,
  successor: ContractView?,  // The replacement, once they're aboard.
  relief: ReliefView?,
  broken: BrokenView?,
}

pub PostView is Json { writes_null = true }

pub fn of_post(state: State, ship: Ship, post: Post, now: Moment) -> PostView {
  PostView {
    post: post.code,
    certificates: post.certificates.map(code => Text(code)),
    handover_hours: post.handover_hours,
    holder: of_contract(state, post, post.holder, now),
    successor: post.successor.map(successor => of_contract(state, post, successor.contract, now)),
    relief: post.relief.map(relief => of_relief(state, ship, post, relief)),
    broken: post.broken.map(broken => of_broken(state, broken)),
  }
}

pub data ShipView {
  id: Text,
  name: Text,
  beds: Int,
  people_aboard: Int,
  captain_post: Text,
  protected_pairs: List<(Text, Text)>,
  posts: List<PostView>,
  calls: List<Call>,
  is_in_port: Bool,
}

pub ShipView is Json { writes_null = true }

pub fn of_ship(state: State, id: Str, ship: Ship, now: Moment) -> ShipView {
  ShipView {
    id,
    name: ship.name,
    beds: ship.beds,
    people_aboard: ship.people_aboard().size,
    captain_post: ship.posts[ship.captain_post].code,
    protected_pairs: ship.pairs.map(
      pair => (Text(ship.posts[pair.first].code), Text(ship.posts[pair.second].code))
    ),
    posts: ship.posts.map(post => of_post(state, ship, post, now)),
    calls: ship.calls,
    is_in_port: ship.is_in_port,
  }
}
