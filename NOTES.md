# Notes

## Open questions
None.

## What must always hold
1. Every post has exactly one responsible holder, and nobody is in two posts at once.
2. There are never more people aboard than beds, even during handovers.
3. Two officers of a protected pair are never booked to leave, and never sign off, in one visit to
   a port. A pair is two posts, so the protection passes to their replacements.
4. Nobody goes home until the ship is in a port that they may use, and their replacement is aboard
   and has had the whole handover. A handover is only called off in a port that the replacement may
   use, at a call that allows a crew change.
5. No booked relief keeps someone past their contract limit, or brings a replacement who isn't
   ready, certified and permitted in that port.
6. A relief that still works is kept through every change. One that stops being workable is reported
   as broken, and never dropped silently. The ship that changed is settled first, even if a chain of
   next tours comes back to it, so a relief there may break that would have worked in the end.
7. Only a crewing officer books, moves or cancels reliefs, or changes papers, beds, contract limits
   or the length of a handover. Only they or the ship's own captain revise a voyage, or record what
   happens on it.
8. No extension would get the holder home on an earlier day than the one that the report shows.
9. A change that isn't a revision never breaks a relief just because time has passed, and never
   moves it to other calls.
10. Anyone aboard past their contract limit has their post in the ship's default report, and nobody
    takes over a post past their own limit.
11. Only whoever starts the service removes a crewing officer, and never the last one.
12. Nobody is aboard two ships, or booked to join two, or signs on before their rest is over.
13. No booked relief counts on someone who's aboard another ship, unless their own relief is booked
    in time for their rest.
14. A next tour that stops working is reported as broken, and never dropped silently.
15. A captain or a seafarer only affects another ship by having its next tours judged again.
16. Changing the length of one post's handover changes no other post's, and nobody's contract.
17. Nobody is newly booked to go home at a call that's over, unless the ship is in it.
18. No change breaks a relief by moving its start earlier, if it still works as booked.

## Other rules
- One server is for one company. Every crewing officer sees everything. A captain sees the names of
  the replacements in their ship's alternatives.
- `REMOVE_OFFICER` ignores case, as logging in does. A removed officer's name can be given to a new
  seafarer, who gets none of their access. If a removal can't be saved, the service doesn't start.
- Both people in a relief see the whole post, even once the relief has broken. That includes the
  other's name, contract limit and `is_certified`, and the reason that it broke.
- An invitation works once, for a week. The officer who hands it over could use it themselves.
  Removing an officer doesn't end the invitations that they handed over.
- Dates are days in UTC, and include the day itself. Ports, posts, calls and certificates are named
  by codes of lower-case letters, digits, - and _.
- A replacement's contract ends `tour_days` after the day that they sign on. Their certificates
  have to last until then.
- A holder, or a replacement who's aboard, has `is_certified: false` if a certificate for the post
  ends before their contract does, or before today. Every report lists such holders' posts as
  `uncertified`, in the order that they were entered, whatever `due_by` is. That doesn't make a post
  due, so it's for the officer to shorten the contract.
- A post has one relief at a time. Someone who's aboard can only be booked for a next tour.
- With `rest_days` 0, nobody signs on on the day that they signed off. Their rest ends at 00:00 on
  the next day, as any other does.
- Going home clears any readiness that has already begun, unless they have a next tour. It's kept
  even if that very sign-off breaks the tour.
- A next tour that has broken no longer counts as one. So booking it again while they're aboard
  needs readiness that begins after their `holder_leaves_on`.
- `has_next_tour` comes after every other refusal, so canceling a handover that's under way gets
  `handover_under_way`. It counts the rest from the new `holder_leaves_on`, even if that has passed.
- Someone who can't be booked because they're aboard, or booked for another ship, is never refused
  for their rest. Any other fault in the relief comes before their `already_assigned`.
- A ship can't be entered with a holder who's aboard another, or booked to join one.
- After the ship that changed, next tours are judged in the order that their people were to go
  home. One that was booked counting from today may then start earlier, if it works then, as it may
  after any change of facts on its own ship.
- A ship can be removed at sea. That counts as its whole crew going home, wherever it is. It's
  refused while a relief is booked or a replacement is aboard.
- A relief takes a spare bed for the whole of the calls at which it begins and ends. So two
  handovers at one call need two beds, and a ship with no spare bed can't relieve anyone.
- Visits go by the voyage's times, which the captain has to keep true. If they don't revise an
  overstay or an early arrival, a pair can sign off at calls that were really in one visit.
- A revision that joins the visits of two sign-offs already made is accepted, and isn't reported.
- An officer who has signed off counts for the rest of the visit, even at a call that's entered
  after the ship has left theirs. A call that it has left keeps the times that it last had.
- A ship that was saved before visits were counted opens as if it had been revised, so a pair's less
  urgent relief may be broken. Sign-offs at calls that it had already left aren't known.
- An overlap may pass several ports. The service proposes the shortest that works, except to keep a
  protected pair apart.
- The ship is where the captain last recorded it, and nobody signs on or off by the clock alone.
  But a handover can't be booked to start in the past, or at a call that's due to be over, unless
  the ship is still in it. Then the replacement must have been ready by the day it was due to sail.
- Nor can a holder be booked to leave at a call whose departure time has passed, unless the ship is
  in it, and no search proposes one. That gets `call_is_over`, after any fault in the people or the
  ports, and before any in the handover's length or a contract. A relief that's booked there already
  is `overdue`, even with its handover under way. A revision breaks it, and other changes keep it.
- A revision replaces every call that the ship hasn't left, and the last one saved wins. A call
  whose id or port changes is a new call. A revision is refused with `call_is_over` if it starts
  with a call that's in the past, and that ended before the last one that the ship left began.
- A handover's length stays with the post when the holder changes. A new one applies at once, even
  to a relief that's booked, or to a handover that's under way, which counts it from the sign-on.
  If that moves `holder_leaves_on`, even to a day that has passed, any next tour is judged again.
- A longer handover is accepted even if it spoils a next tour, and setting it back mends nothing.
- A change of voyage, papers, readiness, contract, beds or a handover's length is never refused for
  a booking's sake, even a next tour's, and nor is a departure. The reliefs that no longer work
  break, and stay broken until an officer books again or cancels. A replacement who isn't aboard yet
  is then free for other posts.
- After any of those, a relief starts as soon as it can. But an earlier start ends the replacement's
  contract earlier too. If the relief would fail with it, it keeps its booked start, if that's
  within its call and still works. If it then has no room, it breaks with `no_bed` or
  `protected_pair`. A new booking always starts as soon as it can, so booking that relief again may
  be refused.
- In any of those but a revision, a relief whose `handover_starts` has passed keeps that time, its
  replacement and its bed, if it would still work starting then. If it wouldn't, it's judged from
  the present moment, so it starts later or breaks with the reason that a new booking would get.
  Revisions, new bookings and sign-ons always go by the clock, and a relief that the ship sails
  without is `missed`.
- If the report can't be made after a revision is saved, the revision stands.
- An arrival or a sign-off can't be undone.
- A sign-on is refused if it's too late for the relief as booked. The captain can delay the
  departure, or the officer can book a later call to leave at. It's also refused, with
  `not_ready`, on a day outside the replacement's readiness, until they or an officer change those
  dates.
- If a relief breaks with the replacement aboard, the holder stays responsible and both keep their
  beds, which may break other reliefs. It can be booked again or called off, but not canceled.
- When reliefs compete for a bed, or a pair's come into one visit, handovers under way come first,
  then the contracts that end first, and then the post that was entered first.
- A post is due if its contract ends by `due_by`, or its relief has broken. That day is the voyage's
  last by default, or today if that's later, so pass a later one to look past the known calls.
- Every report has `overdue`, most urgent first, whatever `due_by` is. A post with a booked relief
  is in it with `past_contract_limit` if today is after the holder's limit, or else with
  `replacement_past_contract_limit` if it's after that of a replacement who's aboard, or else with
  the refusal that booking the same relief again now would get, starting no earlier than it's
  booked to. The relief stays booked.
- A sign-off gets `replacement_past_contract_limit` from the day after the replacement's contract
  ends, after any other refusal, until an officer extends it. The handover can still be called off.
- A late relief that's holding up its holder's next tour is `overdue`, with `has_next_tour`. Once
  the replacement is aboard it isn't, and only the next ship's report shows the delay.
- While the ship is in a port, `holder_leaves_on` there may be a day that has passed, in
  `if_extended` too. That alone doesn't make a handover that's under way overdue.
- Alternatives are the last three calls at which someone can join, with up to three people each.
  Whoever was booked comes first, and then whoever has been ready longest. Each alternative works
  by itself, and two posts' may clash.
- Nothing is booked past a contract limit until an officer extends it. A post with no alternative
  shows `if_extended`, the relief with the earliest `holder_leaves_on` that an extension would
  allow. Among equals it's the earliest call to leave at, then the latest to join at, and then
  whoever has been ready longest. It takes the other posts' bookings as they stand, and leaves the
  holder rested for any next tour. It doesn't look at the holder's certificates.
- A plan never moves a relief that's booked already. A post is `undecided` if the search for room
  gave up. It may still be possible by hand, or there may be no room for it.
- A plan is refused with `plan_outdated` if the ship changes while it's being made, or if one of
  its replacements can no longer come.
- Unknown names in a query are ignored. Only a plan refuses a stray body. The other routes that take
  none ignore it, so a time that's sent with a sign-on or a sign-off doesn't count.
- A ship has at most 100 posts, 100 protected pairs and 100 calls ahead, and its posts and pairs are
  fixed once it's entered, but for the handovers' lengths. A seafarer has at most 100 certificates
  and 1,000 ports.
