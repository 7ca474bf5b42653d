# Reviews

## 7 January 2027, at 480d204
One bug was found, and there are six questions for the owner. Days are in March and times are UTC.
Unless a case says otherwise, a call lasts from 08:00 to 20:00, a handover takes 4 hours, and a ship
has one spare bed.

### What was tried
- On the built server: odd dates, times, names, logins, bodies and queries, routes as a stranger, a
  seafarer and a captain, repeats, four ships racing for one replacement, restarts after a kill, and
  removing an officer. Nothing was lost or leaked, and nothing got a 500.
- Alternatives, the day in `if_extended` and plans were compared with a separate model on 1,200
  small random ships, and plans on 150 ships of 24 posts. They all agreed.
- Six shapes of the largest ship, with 5,000 ashore. The slowest request took under 3 seconds.
- On a simulated clock: late ships, overstays, and new handover lengths under next tours.

### Bug: once the replacement is aboard, the holder can be booked to go home in the past
**Input.** Max is the master until the 25th. The ship calls at suez on the 10th, rotterdam on the
20th and hamburg on the 24th. Ann is booked at suez and signs on there, and the ship sails without
Max signing off, so the relief is `missed`. Nothing more is recorded. On the 23rd, an officer reads
the report and sends `POST /ships/:id/plan`.

**The right answer.** Hamburg is the only alternative, the plan books it, and booking rotterdam gets
`call_is_over`. NOTES.md says that a handover can't be booked "at a call that's due to be over,
unless the ship is still in it", and that revisions and new bookings "always go by the clock". On
the same day, a ship whose replacement is still ashore does get `call_is_over` for that call.

**What it did.** The report offers rotterdam too, and the plan books it, with `holder_leaves_on` the
20th, three days ago. Booking it by hand is accepted, and a revision with the same times keeps it.
The post is then in none of `broken`, `unbooked` and `overdue`. It only comes back on the 26th, when
hamburg's day has gone and Max is past his limit.

NOTES.md does let a handover's `holder_leaves_on` pass without its being overdue. It doesn't say
that one can be newly booked for a past call that the ship isn't in. If that's wanted, it should say
so.

### For the owner to decide
The first two follow from the ticket that said "the ship that changed is settled first, and whatever
breaks stays broken". But they go against rule 6 in NOTES.md, "a relief that still works is kept".
In both, Ann relieves Max on Tern, Max relieves Bo on Gull, and Bo relieves Tern's mate.

1. **Should a relief lose its bed to one that breaks in the same request?** Ann is booked for the
   5th, Max for the 10th, and Bo from the 20th to the 22nd. Eve relieves the cook, who's less
   urgent, on the 24th. One revision drops Ann's call and moves Eve's to the 21st. Eve's relief
   breaks with `no_bed`, though Bo's breaks too, with `not_relieved`, and the bed is free. She's
   released, and booking her again at once works. The same happens with `protected_pair`.
2. **Should a relief break for a rest that the same request moves out of its way?** Ann is booked
   for the 10th, Max for the 11th in a call from the 5th to the 15th, and Bo for the 14th. Max is
   ready from the 6th, and Bo from the 7th. One revision moves Tern's two calls to the 5th and the
   9th. Bo now goes home on the 6th, yet his relief breaks with `not_rested`. Booking it again at
   once works.
3. **Should giving earlier readiness break a relief?** Ann has a tour of 10 days and is ready from
   the 8th. She's booked to join at a call from the 5th to the 8th, with Max leaving on the 17th.
   She changes her readiness to the 1st, and it breaks with `replacement_past_contract_limit`,
   though it would work as booked. That's settled for going home sooner, but not for readiness.
4. **Should a mistyped handover length be possible to undo?** Ann has signed on, and Max has a next
   tour. Setting 60 hours and then 6 leaves both ships' reliefs broken, and Max's sign-off gets
   `not_booked_here`. This adds to the open question in NOTES.md.
5. **Should `if_extended` name a day that has passed?** Ann is aboard, Max's limit is the 25th, and
   the ship is in port from the 26th to the 30th. On the 29th, it gives the 26th. After that
   extension the relief can be booked, but Max is still past his limit, and is `overdue` at once.
6. **Is `undecided` acceptable on an ordinary ship?** With 24 posts, two spare beds and 8 or 12
   calls, 119 of 150 plans had undecided posts. None of those posts had room, so an officer who
   tried by hand would have been wasting their time.
