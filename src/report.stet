// What needs the crewing officer's attention on a ship, and what could be done about it.
import json { Json }
import time { Date }
import server/http
import ./alternatives { Search }
import ./post { Post }
import ./roster { Roster }
import ./ship { Ship }
import ./ship_rules { has_overstayer }
import ./ship_view { BrokenView, ContractView, ReliefView }
import ./state { State }

// Contracts that end by this day are due. It's the voyage's last day if it isn't given.
pub data Due is http.Query { due_by: Date? = none }

pub data PostReport {
  post: Text,
  holder: ContractView,
  broken: BrokenView?,
  alternatives: List<ReliefView>,
  if_extended: ReliefView?,  // It's only looked for if there's no alternative.
}

pub PostReport is Json { writes_null = true }

pub data Overdue is Json { post: Text, reason: Text }

pub data Report is Json {
  broken: List<PostReport>,
  unbooked: List<PostReport>,  // The other posts whose holder is due to leave, with no relief.
  overdue: List<Overdue>,      // Those whose relief is still booked, but hasn't been made in time.
  uncertified: List<Text>,     // Those whose holder isn't certified, whether or not they're due.
}

pub fn of_ship(state: State, id: Str, ship: Ship, due: Due, now: Moment) -> Report {
  // **Nobody overstays unnoticed.** Anyone aboard who's past their limit has their post in the
  // default report.
  claim every post in ship.posts {
    if due.due_by is none and has_overstayer(post, time.date(now)) {
      result.broken.any(each => each.post == post.code)
        or result.unbooked.any(each => each.post == post.code)
        or result.overdue.any(each => each.post == post.code)
    }
  }

  // **No lapsed certificate goes unnoticed,** whatever the holder's contract says.
  claim every post in ship.posts {
    if not has_papers_on(state, post, post.holder.seafarer, time.date(now)) {
      result.uncertified.has(post.code)
    }
  }

  wanting = ship.wanting_relief(due.due_by else ship.horizon(now))
  people = if wanting.is_empty() { List() } else { state.people_for(id, ship, now) }
  search = Search(ship, people, now)
  reports = wanting.map(at => post_report(state, search, at, now))
  broken = reports.filter(report => report.broken is not none)
  unbooked = reports.filter(report => report.broken is none)

  // Each post that wants a relief is in one of the two lists.
  prove every at in wanting {
    code = ship.posts[at].code
    broken.any(each => each.post == code) or unbooked.any(each => each.post == code)
  }

  // Anyone who has overstayed with no relief makes their post one of those.
  prove every at in 0..ship.posts.size {
    post = ship.posts[at]
    if due.due_by is none and post.relief is none and has_overstayer(post, time.date(now)) {
      wanting.has(at)
    }
  }

  Report {
    broken,
    unbooked,
    overdue: overdue(ship, state.roster(id, ship.people()), now),
    uncertified: uncertified(state, ship, now),
  }
}

// Whether that seafarer has every certificate that the post needs, and none has ended before that
// day.
spec fn has_papers_on(state: State, post: Post, id: Str, day: Date) -> Bool {
  seafarer = state.seafarers.row(id) else return false
  every kind in post.certificates {
    seafarer.certificates.get(kind) is some(expires) and day <= expires
  }
}

fn overdue(ship: Ship, roster: Roster, now: Moment) -> List<Overdue> {
  claim every post in ship.posts {
    if post.relief is not none and has_overstayer(post, time.date(now)) {
      result.any(each => each.post == post.code)
    }
  }

  ship.by_urgency().filter_map(at => {
    reason = try ship.why_overdue(at, roster, now)
    Overdue { post: ship.posts[at].code, reason: reason.name }
  })
}

fn uncertified(state: State, ship: Ship, now: Moment) -> List<Text> {
  claim every post in ship.posts {
    if not has_papers_on(state, post, post.holder.seafarer, time.date(now)) {
      result.has(post.code)
    }
  }

  ship.posts
    .filter(post => not ship_view.of_contract(state, post, post.holder, now).is_certified)
    .map(post => Text(post.code))
}

pub fn of_post(state: State, id: Str, ship: Ship, at: Size, now: Moment) -> PostReport {
  people = state.people_for(id, ship, now)
  post_report(state, Search(ship, people, now), at, now)
}

fn post_report(state: State, search: Search, at: Size, now: Moment) -> PostReport {
  claim result.post == search.ship.posts[at].code

  post = search.ship.posts[at]
  qualified = search.qualified(at)
  alternatives = search.last_workable(at, qualified)
  if_extended = if alternatives.is_empty() {
    search.soonest_if_extended(at, qualified)
  } else {
    none
  }

  PostReport {
    post: post.code,
    holder: ship_view.of_contract(state, post, post.holder, now),
    broken: post.broken.map(broken => ship_view.of_broken(state, broken)),
    alternatives: alternatives.map(relief => ship_view.of_relief(state, search.ship, post, relief)),
    if_extended: if_extended.map(relief => ship_view.of_relief(state, search.ship, post, relief)),
  }
}
