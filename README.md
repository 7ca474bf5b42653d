# Crew Reliefs at Port
This is an HTTP service for a shipping company's crewing office. Seafarers can only go home when
their ship is in a suitable port and someone has come to take their place. The service books those
changes of crew at a ship's port calls. When the captain revises the voyage, it reports the bookings
that no longer work, and the last alternatives that do.

- A **post** is a job on a ship that has to be filled at all times, such as the master's.
- Its **holder** is the one person who's responsible for it. Their *contract limit* is the last day
  that they may spend aboard.
- A **relief** is a booking that sends a holder home. It names their replacement, the call at which
  the replacement joins, and the call at which the holder leaves. It's *broken* once a change has
  made it unworkable.
- A **handover** is the time that both spend aboard, so it needs a spare bed. It starts when the
  replacement *signs on*, and may last until a later port. The holder stays responsible until they
  *sign off*.

## Running it
    stet build
    OFFICER_NAME=office OFFICER_PASSWORD='a long password' tmp/main

That adds a crewing officer, if the name is new, and listens on 127.0.0.1:8080 (`HOST`, `PORT`).
The data is kept in data/ (`DATA`).

### From entering a ship to the sign-off
Run these steps in another shell, with curl and jq. The officer sends them all here, though Ann
could give her own readiness, and the captain could revise the voyage and record what happens on it.

First log in, and enroll two seafarers. Ann is ashore, and is ready to join from today.

```sh
api() { curl -s -X "$1" "127.0.0.1:8080$2" -H "Authorization: Bearer $token" --json "${3:-}"; }
in_hours() { jq -nr "now + $1 * 3600 | todate"; }
in_days() { jq -nr "now + $1 * 86400 | todate | .[:10]"; }
token=$(curl -s 127.0.0.1:8080/login -d name=office -d 'password=a long password' | jq -r .token)

enroll() {
  api POST /seafarers '{"login": "'$1'", "name": "'$1'", "tour_days": 120,
    "certificates": {"master": "'$(in_days 700)'"}, "ports": ["rotterdam", "suez"]}' | jq -r .id
}
max=$(enroll max) ann=$(enroll ann)
api PUT /seafarers/$ann/readiness '{"from": "'$(in_days 0)'"}' > /dev/null
```

Enter the ship with Max as her master for 15 more days, and then her voyage. She's due in Rotterdam
now, and in Suez in 10 days.

```sh
ship=$(api POST /ships '{"name": "Tern", "beds": 2, "captain_post": "master", "protected_pairs": [],
  "posts": [{"post": "master", "certificates": ["master"], "handover_hours": 1,
             "holder": "'$max'", "contract_ends": "'$(in_days 15)'"}]}' | jq -r .id)

call() {
  echo '{"id": "'$1'", "port": "'$1'",
    "arrives": "'$(in_hours $2)'", "departs": "'$(in_hours $(($2 + 12)))'"}'
}
voyage() { api PUT /ships/$ship/voyage "{\"calls\": [$(call rotterdam 0), $(call suez $1)]}"; }
voyage 240 > /dev/null
```

Ask for a plan, which books each holder who's due at their last chance. Then Suez slips to 20 days
from now, which breaks the relief, so book the alternative that the report gives.

```sh
api POST "/ships/$ship/plan?due_by=$(in_days 30)" |
  jq -c '.booked[].relief | [.replacement.name, .joins.port, .leaves.port]'
# ["ann","suez","suez"]

voyage 480 | jq -c '.broken[] | [.broken.reason, (.alternatives[0] | .joins.port, .leaves.port)]'
# ["past_contract_limit","rotterdam","rotterdam"]

api PUT /ships/$ship/posts/master/relief \
  '{"replacement": "'$ann'", "joins": "rotterdam", "leaves": "rotterdam"}' > /dev/null
```

Last, record what happens in port. The handover goes by the real clock, so Max has to wait an hour.

```sh
record() {
  api POST /ships/$ship/$1 | jq -c '.error // [.posts[0].holder.seafarer.name, .people_aboard]'
}
record calls/rotterdam/arrival  # ["max",1]
record posts/master/sign-on     # ["max",2]
record posts/master/sign-off    # "handover_not_over"
sleep 3600
record posts/master/sign-off    # ["ann",1]
```

**An arrival or a sign-off can't be undone,** so check before you record one. The service doesn't
compare it with the day that the call is due. A sign-off passes the post on at once, and the
holder's rest counts from that day.

### Removing an officer
    REMOVE_OFFICER=office OFFICER_NAME=second OFFICER_PASSWORD='another password' tmp/main

`REMOVE_OFFICER` removes that officer before any request is served. Their tokens and password get
401 from then on, their bookings stay, and `OFFICER_NAME` never brings the name back. Adding comes
first, so one start can replace an officer, or a password that has leaked, by a new name, as above.
If the name isn't an officer's, or is the last officer's, nobody is removed, and the service logs a
warning and starts. Invite again any seafarer whose invitation the officer may have kept.

## Routes
A crewing officer may use every route. The *captain* is whoever holds the ship's `captain_post` now,
and *self* is the seafarer in the path. Bodies are JSON, and `?` marks an optional field. A refusal
is `{"error", "message"}`, and src/refusal.stet lists the codes that come with a 409.

| Route | Who else | Body, and what it does |
|-|-|-|
| `POST /join` | anyone | `invitation`, `password`. Sets a seafarer's password |
| `POST /login`, `POST /logout` | anyone | `name`, `password`. Logging in returns a bearer `token` |
| `POST /seafarers` | | `login`, `name`, `tour_days`, `rest_days?`, `certificates`, `ports`. Returns `id` and `invitation` |
| `POST /seafarers/:id/invitation` | | Ends their password, and returns a new `invitation` |
| `PATCH /seafarers/:id` | | `name?`, `tour_days?`, `rest_days?`, `certificates?`, `ports?` |
| `PUT`, `DELETE /seafarers/:id/readiness` | self | `from`, `until?`. The days on which they can join |
| `GET /seafarers/:id`, `GET /seafarers/:id/posts` | self | Their record, with `signed_off_on`, and their posts and reliefs on every ship |
| `GET /seafarers`, `GET /ships` | | A page, by `?limit=` and `?from=`, which is the last page's `next`. Each ship has the codes of its `broken` posts |
| `POST /ships`, `DELETE /ships/:id` | | As in the example. A protected pair is two posts, as in `["master", "mate"]` |
| `GET /ships/:id` | captain | Its posts, reliefs and calls |
| `PUT /ships/:id/beds` | | `beds` |
| `PUT /ships/:id/posts/:post/handover` | | `handover_hours`, from 1 to 8,760. It applies at once, even to a relief that's booked or under way, which breaks if it no longer works |
| `PUT /ships/:id/contracts/:seafarer` | | `contract_ends` |
| `PUT /ships/:id/voyage` | captain | `calls`, each with `allows_crew_change?` too. Returns the report |
| `GET /ships/:id/report?due_by=` | captain | The `broken` and `unbooked` posts, each with `alternatives` or `if_extended`, the `overdue` ones, each with a `reason`, and the `uncertified` |
| `GET /ships/:id/posts/:post/alternatives` | captain | One post's `alternatives` or `if_extended` |
| `POST /ships/:id/plan?due_by=` | | Books those who are due. Any body but an empty one or `{}` gets 400. Returns `booked`, `unbooked` and `undecided` |
| `PUT`, `DELETE /ships/:id/posts/:post/relief` | | `replacement`, `joins?`, `leaves`, by their ids. Books, moves or cancels one |
| `POST /ships/:id/calls/:call/arrival`, `…/departure` | captain | Records where the ship is |
| `POST /ships/:id/posts/:post/sign-on` | captain | The replacement is aboard, and the handover starts |
| `POST /ships/:id/posts/:post/sign-off` | captain | The holder goes home, and the replacement takes over |
| `POST /ships/:id/posts/:post/call-off` | | The replacement goes ashore again, and the holder stays |

## Protected pairs
A *protected pair* is two posts whose holders never leave in one *visit* to a port. Two calls that
follow each other are in one visit if they have the same port, and the second arrives less than 24
hours after the first departs. A visit is a whole run of such calls, whether or not they allow crew
changes. Beds, handovers, signing on and signing off go by the call.

## Rest and next tours
A seafarer's `rest_days` whole days lie between a sign-off and their next sign-on. With 30, someone
who signs off on 10 March can start a handover from 00:00 on 10 April. A relief whose joining call
departs before then gets `not_rested`, and so does an early sign-on. A call-off or a ship's removal
starts no rest, and entering a ship ignores it.

A holder whose own relief is booked can be booked for one *next tour*, on another ship. It's an
ordinary relief there, and alternatives, `if_extended` and plans consider them like anyone else.
- Their rest counts from their `holder_leaves_on`. New bookings and `overdue` count from today, if
  that's later.
- To be booked, they need readiness that begins after `holder_leaves_on`. Once they are, it needn't,
  and going home doesn't clear it.
- They can't sign on until they've signed off (`not_relieved`).
- Whenever the day that they go home moves, the next tour is judged again. It may start at another
  time in the same call, or break. If their own relief breaks or is called off, it breaks with
  `not_relieved`. That carries on to the next tour of whoever they were to relieve, and so on, in
  the same request, and whatever breaks stays broken.
- A revision only reports on its own ship, so watch each ship's `broken` in `GET /ships`.
- An officer gets `has_next_tour` for canceling their relief, or for moving it so that they wouldn't
  be rested in time. To undo or delay a rotation, start at its far end. A longer handover isn't
  refused for that, so it can move or break their next tour.

NOTES.md has the finer rules.

## What's proved
The three promises of SPEC.md are proved for every change to a ship (src/ship.stet).
1. **Every post has exactly one holder,** who only changes at a sign-off. Nobody is in two posts of
   one ship.
2. **The people aboard never outnumber the beds** at any call, counting those who are booked to
   join.
3. **A protected pair is never booked to leave in one visit.** Once one has signed off, the other is
   neither booked to leave nor signs off in that visit. That goes by the voyage's times, and not by
   when the ship really moved. NOTES.md says what that lets through.

These are proved too, in src/ship/ and in the terms of the four `_rules` files.
- **Booking.** A relief is booked exactly if it breaks no rule. It leaves time for the handover
  within both contracts, both people may use their ports, the replacement is ready, rested and
  certified, and the call to leave at isn't over. That goes by the times that were booked. Nothing
  says that people keep to them, so someone can still be aboard past their limit.
- **Changes.** After a change, a relief keeps its replacement and its calls if it works and the more
  urgent ones leave room for it, and starts when NOTES.md says. Otherwise it's on record as broken.
  Nothing breaks if the ship could keep all of its reliefs, but that's judged before the change
  reaches other ships. If a chain of next tours comes back, a relief may have broken that would have
  worked in the end. A contract's limit and a handover's length only move when they're set.
- **In port.** A replacement only signs on at the booked call, when they're ready, rested and aboard
  no other ship, and their contract lasts one tour. A holder only signs off after the whole
  handover, to someone who's within their own limit. A sign-off or a call-off needs a call that
  allows a crew change, in a port that the person who leaves may use. None of the three is refused
  at the booked call if it would work, and a departure is never refused for a booking's sake.
- **Next tours.** Someone on another ship is only booked if their own relief is booked in time for
  their rest, and an officer then can't cancel that relief or move it into the rest. Carrying a
  change on to other ships only moves or breaks reliefs that haven't begun (src/next_tours.stet).
  When going home clears readiness, it keeps any that has yet to begin (src/seafarer.stet).
- **Reports.** Reports and plans start from every post that's broken, or is due and has no relief.
  A relief counts as overdue exactly when NOTES.md says. Anyone aboard past their limit has their
  post in the default report, and a holder whose certificate is missing or has run out is in every
  report's `uncertified` (src/report.stet).
- **Old data.** A ship that was saved before visits were counted opens with the three promises kept,
  the same holders, and every relief still on record.
- **Who may do what,** on every route (src/state.stet). Only a crewing officer changes papers,
  enters or removes a ship, changes its beds, a handover's length or a contract limit, or books,
  moves, cancels or calls off a relief. Only they or the captain revise a voyage or record its
  events. That doesn't say who can make a relief break. A record or a ship that you may not see gets
  the same refusal as one that doesn't exist (src/access.stet).

Each proof about a ship takes people's records, and what they've arranged with other ships, as
given. Gathering those facts is only tested. The proofs don't say that a route passes on what was
asked, or that a reply shows what was saved, apart from the overstays and certificates in a report.
They trust the store and logging in, and say nothing of a request that panics.

### Checked as it runs
That a plan never moves a booked relief is checked on every call. Every save checks who may do what,
as above, and these rules, which aren't proved.
- Nobody is aboard two ships, or booked to join two, and no unworkable relief is left booked.
- Only a seafarer or a crewing officer changes their readiness, apart from what a sign-off uses up.
  Only a sign-off changes `signed_off_on`.
- On a ship that they have no part in, a captain or a seafarer only affects a next tour whose
  replacement's way home has changed.

### Only tested
The tests in src/scenes/ run the whole server, with a file for each rule. Those in src/random/ try
small random ships and fleets, and src/main.tests tries every route as every kind of caller.
- **The searches.** Alternatives are the last ones and in the right order, `if_extended` is the
  shortest extension, and a plan leaves out no post that it could have booked. Those are compared
  with trying everything. A plan that's overtaken by a change, or has a body, is refused.
- **Reasons and replies.** The right reason is given for a refusal, a break or an overdue relief. A
  report lists just those who are overdue or uncertified, in order. Replies show what they should,
  and tell a seafarer who isn't a captain nothing about a relief that they have no part in, or about
  the record of someone whose post they have no part in.
- **People.** Whoever takes over is certified on that day. A sign-off, a call-off and removing a
  ship each count as going home, a sign-off starts a rest, and someone with a next tour keeps their
  readiness. A change judges just the next tours whose way home it changes. Sending old calls again
  doesn't let a pair leave in one visit.
- **Saving.** Ships and papers are saved as they were entered, and an upgrade keeps the right
  reliefs. A removed officer is shut out for good, and the last one is never removed. Races, crashes
  and a full disk lose nothing that was acknowledged, and generated requests break no rule.

## Speed
test/largest.stet runs the largest ship and a chain of next tours, and slow/largest.sh does so with
5,000 seafarers ashore. Its slowest request took about 5 seconds, and breaking a chain of 4,900
reliefs took about 0.2. A plan can take longer than that. One for the largest ship took 14 seconds,
in a review that tried next tours, mixed tour lengths, and holders who may use few ports.
