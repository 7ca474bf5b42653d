# Notes

## Open questions
- **Is "the same port" one call, or the port on any visit?** It's taken as one call. A ship that
  comes back to Rotterdam may land one officer of a pair on each visit.
- **Is a protected pair two people, or two posts?** It's taken as two posts, such as master and
  chief officer, so that the protection passes to their replacements.
- **What if no port is workable within a contract limit?** Nothing is booked past the limit. The
  report shows the soonest relief after it, which the crewing officer can book once they have
  extended the contract.

## What must always hold
1. Every post has exactly one responsible holder, and nobody is in two posts at once.
2. There are never more people aboard than beds, even during handovers.
3. Two officers of a protected pair are never booked to leave at the same port call.
4. Nobody goes home until the ship is in a port that they may use, and their replacement is aboard
   and has had the whole handover.
5. No booked relief keeps someone past their contract limit, or brings a replacement who isn't
   ready, certified and permitted in that port.
6. A relief that stops being workable is reported as broken, and never dropped silently.
7. Only a crewing officer books reliefs, and only they or the ship's own captain revise a voyage.
