# Reviews
The bugs below have been fixed, and the owner has settled the questions. NOTES.md has the rules.

## 7 January 2027, at 480d204
One bug was found, and there are six questions for the owner. Days are in March and times are UTC.
Unless a case says otherwise, a call lasts from 08:00 to 20:00, a handover takes 4 hours, and a ship
has one spare bed.

### What was tried
- On the built server: odd dates, times, names, logins, bodies and queries, routes as a stranger, a
  seafarer and a captain, repeats, four ships racing for one replacement, restarts after a kill, and
  removing an officer. Nothing was lost or leaked, and nothing got a 500.
- Alternatives, the day in `if_extended` and plans were compared with a separate model on 1,200
  small random ships, and plans on 150 ships of 24 posts. They all agreed.
- Six shapes of the largest ship, with 5,000 ashore. The slowest request took under 3 seconds.
- On a simulated clock: late ships, overstays, and new handover lengths under next tours.

### Bug: once the replacement is aboard, the holder can be booked to go home in the past
**Input.** Max is the master until the 25th. The ship calls at suez on the 10th, rotterdam on the
20th and hamburg on the 24th. Ann is booked at suez and signs on there, and the ship sails without
Max signing off, so the relief is `missed`. Nothing more is recorded. On the 23rd, an officer reads
the report and sends `POST /ships/:id/plan`.

**The right answer.** Hamburg is the only alternative, the plan books it, and booking rotterdam gets
`call_is_over`. NOTES.md says that a handover can't be booked "at a call that's due to be over,
unless the ship is still in it", and that revisions and new bookings "always go by the clock". On
the same day, a ship whose replacement is still ashore does get `call_is_over` for that call.

**What it did.** The report offers rotterdam too, and the plan books it, with `holder_leaves_on` the
20th, three days ago. Booking it by hand is accepted, and a revision with the same times keeps it.
The post is then in none of `broken`, `unbooked` and `overdue`. It only comes back on the 26th, when
hamburg's day has gone and Max is past his limit.

NOTES.md does let a handover's `holder_leaves_on` pass without its being overdue. It doesn't say
that one can be newly booked for a past call that the ship isn't in. If that's wanted, it should say
so.

### For the owner to decide
The first two follow from the ticket that said "the ship that changed is settled first, and whatever
breaks stays broken". But they go against rule 6 in NOTES.md, "a relief that still works is kept".
In both, Ann relieves Max on Tern, Max relieves Bo on Gull, and Bo relieves Tern's mate.

1. **Should a relief lose its bed to one that breaks in the same request?** Ann is booked for the
   5th, Max for the 10th, and Bo from the 20th to the 22nd. Eve relieves the cook, who's less
   urgent, on the 24th. One revision drops Ann's call and moves Eve's to the 21st. Eve's relief
   breaks with `no_bed`, though Bo's breaks too, with `not_relieved`, and the bed is free. She's
   released, and booking her again at once works. The same happens with `protected_pair`.
2. **Should a relief break for a rest that the same request moves out of its way?** Ann is booked
   for the 10th, Max for the 11th in a call from the 5th to the 15th, and Bo for the 14th. Max is
   ready from the 6th, and Bo from the 7th. One revision moves Tern's two calls to the 5th and the
   9th. Bo now goes home on the 6th, yet his relief breaks with `not_rested`. Booking it again at
   once works.
3. **Should giving earlier readiness break a relief?** Ann has a tour of 10 days and is ready from
   the 8th. She's booked to join at a call from the 5th to the 8th, with Max leaving on the 17th.
   She changes her readiness to the 1st, and it breaks with `replacement_past_contract_limit`,
   though it would work as booked. That's settled for going home sooner, but not for readiness.
4. **Should a mistyped handover length be possible to undo?** Ann has signed on, and Max has a next
   tour. Setting 60 hours and then 6 leaves both ships' reliefs broken, and Max's sign-off gets
   `not_booked_here`. This adds to the open question in NOTES.md.
5. **Should `if_extended` name a day that has passed?** Ann is aboard, Max's limit is the 25th, and
   the ship is in port from the 26th to the 30th. On the 29th, it gives the 26th. After that
   extension the relief can be booked, but Max is still past his limit, and is `overdue` at once.
6. **Is `undecided` acceptable on an ordinary ship?** With 24 posts, two spare beds and 8 or 12
   calls, 119 of 150 plans had undecided posts. None of those posts had room, so an officer who
   tried by hand would have been wasting their time.

## 7 January 2027, a second review, at 6dbb70e
The code is as it was in the review above, so that bug is still open. This one found another, and
has four more questions for the owner. It ran the built server with its clock set from outside.
Cases begin on 1 March 2040, with the same defaults as above.

### What was tried
- 600 random fleets of three small ships, for 250 steps each, with rest, next tours, late ships and
  handovers under way. Captains and seafarers made their own requests. Bookings, alternatives,
  `if_extended`, plans and `overdue` all agreed with a separate model, which allowed the bug above.
  Asking whether each relief that broke could be booked again at once found the bug below.
- Data from two older releases, cfad1c1 and 72d2834, saved partway through 25 random voyages each.
  It all opened unchanged.
- Data files cut short, damaged, missing, reached through a link, replaced while in use, and opened
  by a second server. Each time the server kept the data, or refused to start or to save.
- Invitations at the end of their week, after a year, and replaced. `OFFICER_NAME` as a seafarer's
  login, and as a removed officer's in another case. Paging past a removed ship.
- Plans for the largest ship with next tours, mixed tour lengths, and holders who may use few ports.
  All were answered. The slowest took 14 seconds, where README.md gives 4 for its own script.

### Bug: an unrelated change breaks a next tour that works, and the chain after it
**Input.** Max is Tern's master. He has `rest_days` 30 and a tour of 10 days, and is ready from
11 March. Tern is at suez from 10 to 14 March, and Ann signs on there on the 10th at 08:00. On the
13th at 09:00 Max is still aboard, and an officer books two next tours:
- Max relieves Sam, Skua's master until 30 April. He joins at busan, a call from 10 to 15 April,
  and Sam leaves at cork on 23 April. The handover starts on 13 April at 00:00.
- Sam, who's ready from 29 April, relieves Gull's master at doha on 15 May.

Then Skua's cook, who has no relief, gives her own readiness for next year.

**The right answer.** Both reliefs stay booked. Rule 6 in NOTES.md says that "a relief that still
works is kept through every change", and nothing about Max, Sam or the voyage has changed. Without
the cook's request, Max signs off that day, signs on at busan and relieves Sam at cork, as booked.

**What it did.** Skua's relief breaks with `replacement_past_contract_limit`, and Gull's with
`not_relieved`. Booking Skua's again at once works, with the very same times, and Gull's stays
broken. Giving Skua another bed, correcting Sam's name or sending the same voyage again does it too,
and so did a departure from an earlier call in a random fleet.

It's rare, since the tour has to only just cover the overlap. NOTES.md says that a tour booked
counting from today may "start earlier" after any change, but not that it may break. The break that
the owner settled is for going home sooner, and here nobody does.

### For the owner to decide
1. **Should `uncertified` list a holder whose certificate has run out by today?** It only compares
   the certificate with the contract. A master whose contract and certificate both ended on the 22nd
   still holds the post on the 24th, and `uncertified` is empty. The post is in `unbooked`, but
   nothing warns of what an inspector could detain the ship for. `if_extended` also proposes a day
   after the holder's certificate ends, without saying so.
2. **Should the report show a replacement who's aboard past her own limit?** Ann has a tour of 12
   days and a certificate until the 22nd. She signs on on the 10th, and Max, whose limit is in April,
   is to leave on the 20th. The ship is late, with no revision. On the 24th every list in
   the report is empty. Max's sign-off is then accepted, and she takes the post with her contract
   and her certificate both over. Rule 10 only covers holders.
3. **Should a plan refuse a `due_by` that's in its body?** `POST …/plan` with
   `{"due_by": "2040-03-01"}` ignores it, goes by the whole voyage, and books a master who's due on
   the 15th. A report ignores a misspelled `?dueby=` too, though a misspelled field in a body is
   refused.
4. **Should an arrival or a sign-off be possible to undo?** On the 1st, the arrival at the call of
   the 10th is recorded by mistake, and so are Ann's sign-on and, four hours later, Max's sign-off.
   All are accepted, and no route takes the arrival or the sign-off back. Ann is then the captain,
   and Max's rest counts from the 1st, so it would be nine days short.
