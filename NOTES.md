# Notes

## Open questions
- Should replacing the clerk also reset the technicians' passwords? The clerk chooses each one, so an old clerk can log in as any technician who hasn't changed theirs, and act as that technician. Here the technicians' accounts stay as they are, as the ticket that added this asks.

## What must always hold
1. A technician is at each house when its window opens, even if every earlier inspector came at the last possible minute.
2. A day that can be covered uses the fewest technicians that can cover its booked windows, leaving the visits that have begun or are held where they are.
3. No inspection is booked before installation ends or after the permit expires.
4. Every booked inspection is in its day's plan exactly once.
5. Nobody is sent out on their day off, or given two chains on one day.
6. Only the clerk books inspections and edits jobs, travel times and the list of technicians. A technician changes only their own days off, and reports only on their own visits.
7. Whenever a day's plan is revised, it covers as many visits as the available technicians can, leaving the visits that have begun or are held where they are. After a booking, that's as many as rule 8 allows.
8. A booking is refused with `no_technician_free` exactly when the available technicians can't cover it together with every other visit that's covered, on its day and on any day that it moves from. Recommendations agree with that. It never costs another visit its cover, except where the day that it leaves then covers more.
9. A proposal always fits: booked at once, it's accepted and uses just the staff that it said. If it's called best, no set that fits is better. Either way, it books at least as many urgent jobs as a proposal for just those, in the same order.
10. A list is booked whole or not at all, and never costs another visit its cover. It's accepted exactly when all of its jobs are waiting and the set fits, in whatever order it's given.
11. Every rule for plans and inspection dates holds however the bookings were made.
12. A town's move is made whole or not at all, and every other inspection keeps its date and window. A refused move adds no offers.
13. A moved inspection keeps its times, and has a technician on its new day.
14. A town's move is refused with `no_technician_free` exactly when nothing else rules it out, and the available technicians can't cover all that move together with every other visit that's covered now on either day.
15. A travel time only gets shorter when the clerk gives that direction a shorter time.
16. Once a clerk is replaced, their password and tokens can read and change nothing.
17. In the last hour before a technician's first window opens, no change to another visit or technician takes that house from them, or puts another ahead of it. Refusals, recommendations and proposals all leave it where it is.

## Other rules
- One server serves one installer, in one time zone.
- An inspection can't be on the day that installation ends. It may be on the day that the permit expires.
- A missing travel time is never guessed, not even within one area or by way of a third, so those two visits aren't linked. Canceling the middle of a chain can therefore split it.
- A day off is accepted even if it leaves a booked day with too few technicians, and the plan shows which visits nobody covers. The same goes for a longer drive, a cancellation and a technician's removal.
- Technicians get no notice. They make their own way to their first house, and apart from a hold, may be given a visit until they'd have to leave for it, even after they were released. Nobody is notified, so they have to check their agendas.
- There are no shifts or breaks. A chain may span the whole day.
- A booking is refused if its window has opened.
- An offer needs extra staff if booking it would have its day, or the day that the job leaves, use more technicians than it does now. That counts whoever has the job's present booking, and anyone who has finished or gone home. Freeing someone on one day doesn't make up for needing someone on the other.
- While a job is booked or passed, its area is fixed, and its dates can't move so as to rule out that inspection.
- Two visits for one job need no drive between them, unless its area or address was changed after the first began. Any edit to the address counts, even of its spelling. A visit that's under way stays with its technician, who has to read the new address in their agenda.
- Areas are compared exactly as they're spelled.
- An inspection has to end by midnight.
- There are no inspections while the clocks change. Times are by the wall clock, and the service doesn't refuse such a window.
- A visit begins when its technician has to leave the house before, or for a first visit, when its window opens.
- Holds go by the plan before a change. So the change that ends a hold may also take away that technician's second visit, even if it opens within the hour.
- Only the day's first visit is held. Someone who has already been out has no hold on their next.
- A visit that's canceled or narrowed to a later start after it has begun stays in the plan, as `canceled` or `postponed`. Its technician still counts as used that day, and their next drive starts from there.
- A window only narrows. To widen it, the clerk books again. Offers stay until they're deleted.
- A result can be entered from when the window opens, however late. Until then the job stays booked.
- After a failure, the clerk can move `installation_ends` to allow for repairs.
- A technician can't take the day off or be removed while on a visit.
- A day that has passed can't be taken off, but one that was taken can still be withdrawn.
- An uncovered window that has opened gets nobody, even if a technician becomes free, unless it's narrowed to a later start.
- A day that gains a booking keeps its covered visits, even if dropping one would cover more. Its next revision that isn't a booking makes that swap.
- A day that a booking leaves may swap at once, uncovering one visit to cover more.
- A chain goes to whoever had its first visit, or else another of its visits, or else to the free technician who was added first.
- Among equally small plans, one that releases the technicians who have finished is preferred.
- Among plans that cover equally many visits, the one chosen keeps covered the most of those that were with a technician who is still available. They may pass to another technician. Any further tie is arbitrary, and takes no account of permit dates.
- The uncovered visits still to come are shown in as few chains as they can form among themselves.
- A set of new bookings fits if each meets the rules on dates and opened windows, together they keep the quotas, and on each day the available technicians can cover them all along with every visit that's covered now. Their chains may go by way of a visit that's uncovered now, as for a single booking.
- The best set books the most urgent jobs, then the most jobs, then leaves the least total of `technicians_used`, and then has the least sum of dates. Any further tie is arbitrary, but the same request on the same data gets the same answer.
- Only a waiting job is urgent, so one that's booked or passed isn't, whenever its permit expires.
- A proposal holds nothing for the clerk. Its set may no longer fit by the time that it's booked.
- A town's move gives a job's `permit_expired` or `installation_not_ended` only if that job's window hasn't opened on the new date, and it has room for the offer.
- When a booking or a town moves, the chains on either day may go by way of a visit that's uncovered now.
- A moved job already has the same offer only if the date, both times and the inspection's length all match.
- Moved inspections whose windows open together are listed in the order that their jobs were added.
- A town can be moved from a day that has passed, which takes the inspections that never got a result.
- Data from an earlier release may have several clerks. They all keep their access until a start adds a new one.
