# Notes

## Open questions
None.

## What must always hold
1. Every post has exactly one responsible holder, and nobody is in two posts at once.
2. There are never more people aboard than beds, even during handovers.
3. Two officers of a protected pair are never booked to leave, and never sign off, in one visit to
   a port. A pair is two posts, so the protection passes to their replacements.
4. Nobody goes home until the ship is in a port that they may use, and their replacement is aboard
   and has had the whole handover. A handover is only called off in a port that the replacement may
   use, at a call that allows a crew change.
5. No booked relief keeps someone past their contract limit, or brings a replacement who isn't
   ready, certified and permitted in that port. Nobody is newly booked to go home at a call that's
   over, unless the ship is in it.
6. A relief that still works, even a next tour, is kept at its calls through every change. No change
   breaks it by moving its start earlier, and only a revision breaks it just because time has
   passed. One that stops working is reported as broken, and never dropped silently. The ship that
   changed is settled first, so if a chain of next tours comes back to it, a relief there may break
   that would have worked in the end.
7. Anyone aboard past their contract limit has their post in the ship's default report, and nobody
   takes over a post past their own limit.
8. No extension would get the holder home on an earlier day than the one that the report shows.
9. Nobody is aboard two ships, or booked to join two, or signs on before their rest is over. No
   booked relief counts on someone who's aboard another ship, unless their own relief is booked in
   time for their rest.
10. Only a crewing officer books, moves or cancels reliefs, or changes papers, beds, contract limits
    or the length of a handover. Only they or the ship's own captain revise a voyage, or record what
    happens on it. A captain or a seafarer only affects another ship by having its next tours judged
    again.
11. Only whoever starts the service removes a crewing officer, and never the last one.
12. A handover's length belongs to its post, and outlasts the holder. Setting it changes no other
    post's, and nobody's contract. A handover that's under way counts it from the sign-on.

## Other rules
### Accounts and requests
- One server is for one company. Every crewing officer sees everything. A captain sees the names of
  the replacements in their ship's alternatives. Both people in a relief see the whole post, even
  once it has broken, with the other's name, contract limit and `is_certified`, and why it broke.
- An invitation works once, for a week. The officer who hands it over could use it themselves, even
  after they've been removed.
- `REMOVE_OFFICER` ignores case, as logging in does. A removed officer's name can be given to a new
  seafarer, who gets none of their access. If a removal can't be saved, the service doesn't start.
- Dates are days in UTC, and include the day itself. Ports, posts, calls and certificates are named
  by codes of lower-case letters, digits, - and _.
- Unknown names in a query are ignored. Only a plan refuses a stray body. The other routes that take
  none ignore it, so a time that's sent with a sign-on or a sign-off doesn't count.
- A ship has at most 100 posts, 100 protected pairs and 100 calls ahead, and its posts and pairs are
  fixed once it's entered, but for the handovers' lengths. A seafarer has at most 100 certificates
  and 1,000 ports, and a page has 1 to 200 items.

### Ships and voyages
- A ship can't be entered with a holder who's aboard another, or booked to join one. It can be
  removed wherever it is, which counts as its whole crew going home. That's refused while a relief
  is booked or a replacement is aboard.
- The ship is where the captain last recorded it, and nobody signs on or off by the clock alone.
- A revision replaces every call that the ship hasn't left, and the last one saved wins. It stands
  even if its report can't then be made. A call whose id or port changes is a new call. A revision
  is refused with `call_is_over` if it starts with a call that's in the past, and that ended before
  the last one that the ship left began.
- Visits go by the voyage's times, which the captain has to keep true. If they don't revise an
  overstay or an early arrival, a pair can sign off at calls that were really in one visit. A
  revision that joins the visits of two sign-offs already made is accepted, and isn't reported.
- An officer who has signed off counts for the rest of the visit, even at a call that's entered
  after the ship has left theirs. A call that it has left keeps the times that it last had.
- A ship that was saved before visits were counted opens as if it had been revised, so a pair's less
  urgent relief may be broken. Sign-offs at calls that it had already left aren't known.

### Booking
- A post has one relief at a time. It takes a spare bed for the whole of the calls at which it
  begins and ends. So two handovers at one call need two beds, and a ship with no spare bed can't
  relieve anyone.
- A replacement's contract ends `tour_days` after the day that they sign on. Their certificates
  have to last until then.
- A new booking starts as soon as it can, and never in the past. Nobody is booked or proposed to
  join or leave at a call whose departure time has passed, unless the ship is in it. Then the
  replacement must have been ready by the day that it was due to sail. For the call to leave at,
  `call_is_over` comes after any fault in the people or the ports, and before any in the handover's
  length or a contract.
- Someone who's aboard can only be booked for a next tour. If they can't be booked because they're
  aboard, or booked for another ship, they're never refused for their rest, and any other fault in
  the relief comes before their `already_assigned`.

### Changes
- A change of voyage, papers, readiness, contract, beds or a handover's length is never refused for
  a booking's sake, even a next tour's, and nor is a departure. The reliefs that no longer work
  break, and one that the ship sails without is `missed`. They stay broken until an officer books
  again or cancels, even if the change is undone. A replacement who isn't aboard yet is then free.
- After any of those, a relief starts as soon as it can. But it keeps its booked start, if that
  still works, in two cases:
  - The start has passed, the relief still has room, and the change isn't a revision. Any other late
    relief is judged from the present moment, so it starts later or breaks with the reason that a
    new booking would get.
  - The start is still to come and within its call, and the soonest would fail, since it ends the
    replacement's contract earlier too. If the relief then has no room, it breaks with `no_bed` or
    `protected_pair`. Booking it again by hand may be refused.
- When reliefs compete for a bed, or a pair's come into one visit, handovers under way come first,
  then the contracts that end first, and then the post that was entered first.
- If a relief breaks with the replacement aboard, the holder stays responsible and both keep their
  beds, which may break other reliefs. It can be booked again or called off, but not canceled.

### Signing on and off
- A sign-on goes by the clock, and is refused if it's too late for the relief as booked. The captain
  can delay the departure, or the officer can book a later call to leave at. It's also refused, with
  `not_ready`, on a day outside the replacement's readiness, until those dates are changed.
- A sign-off gets `replacement_past_contract_limit` from the day after the replacement's contract
  ends, after any other refusal, until an officer extends it. The handover can still be called off.
- Going home clears any readiness that has already begun, unless they have a next tour. It's kept
  even if that very sign-off breaks the tour.
- With `rest_days` 0, nobody signs on on the day that they signed off.

### Next tours
- After the ship that changed, next tours are judged in the order that their people were to go
  home, even if the new `holder_leaves_on` has passed. One that was booked counting from today may
  then start earlier, as it may after any change on its own ship.
- A next tour that has broken no longer counts as one. So booking it again while they're aboard
  needs readiness that begins after their `holder_leaves_on`.
- `has_next_tour` comes after every other refusal, so canceling a handover that's under way gets
  `handover_under_way`. It counts the rest from the new `holder_leaves_on`, even if that has passed.

### Reports and plans
- A post is due if its contract ends by `due_by`, or its relief has broken. That day is the voyage's
  last by default, or today if that's later, so pass a later one to look past the known calls.
- Every report has `overdue`, most urgent first, whatever `due_by` is. Those reliefs stay booked,
  and each has the first of these reasons that applies:
  - `past_contract_limit`, if today is after the holder's limit.
  - `replacement_past_contract_limit`, if it's after that of a replacement who's aboard.
  - The refusal that booking the same relief now would get, starting no earlier than it's booked to.
    That's `call_is_over` if the call to leave at is, even with the handover under way, and a
    revision then breaks the relief. It's `has_next_tour` if a late relief is holding up its
    holder's next tour, but once the replacement is aboard only the next ship's report shows that
    delay.
- While the ship is in a port, `holder_leaves_on` there may be a day that has passed, in
  `if_extended` too. That alone doesn't make a handover that's under way overdue.
- A holder, or a replacement who's aboard, has `is_certified: false` if a certificate for the post
  ends before their contract does, or before today. Every report lists such holders' posts as
  `uncertified`, in the order that they were entered, whatever `due_by` is. That doesn't make a post
  due, so it's for the officer to shorten the contract.
- Alternatives are the last three calls at which someone can join, with up to three people each.
  Whoever was booked comes first, and then whoever has been ready longest. Each alternative works
  by itself, and two posts' may clash. An overlap may pass several ports, and the service proposes
  the shortest that works, except to keep a protected pair apart.
- A post with no alternative shows `if_extended`, the relief with the earliest `holder_leaves_on`
  that extending the contract would allow. Among equals it's the earliest call to leave at, then the
  latest to join at, and then whoever has been ready longest. It takes the other posts' bookings as
  they stand, and leaves the holder rested for any next tour. It doesn't look at the holder's
  certificates.
- In a plan, a post is `undecided` if the search for room gave up. It may still be possible by hand,
  or there may be no room for it. A plan is refused with `plan_outdated` if the ship changes while
  it's being made, or if one of its replacements can no longer come.
