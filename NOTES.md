# Notes

## What must always hold
Each of these holds however the bookings were made: singly, in a list or by a town's move.

1. A technician is at each house when its window opens, even if every earlier inspector came at the last possible minute.
2. Leaving the visits that have begun or are held where they are, a day that can be covered uses the fewest technicians that can cover it. Any other day, whenever it's revised, covers as many visits as the available technicians can. After a booking, that's as many as rule 7 allows.
3. No inspection is booked before installation ends or after the permit expires.
4. Every booked inspection is in its day's plan exactly once.
5. Nobody is sent out on their day off, or given two chains on one day.
6. Only the clerk books inspections and edits jobs, travel times and the list of technicians. A technician changes only their own days off, and reports only on their own visits.
7. Bookings that nothing else rules out are accepted, in whatever order they're given, exactly when the available technicians can cover them together with every other visit that's covered now, on their days and on any day that they leave. Otherwise they get `no_technician_free`, and recommendations agree with that. They never cost another visit its cover, except where a day that they leave then covers more.
8. A list, which takes only waiting jobs, is booked whole or not at all, and so is a town's move. A refused move adds no offers.
9. An inspection that moves with its town keeps its times, and has a technician on its new day. Every other inspection keeps its date and window.
10. A proposal always fits: booked at once, it's accepted and uses just the staff that it said. If it's called best, no set that fits is better. Either way, it books at least as many urgent jobs as a proposal for just those, in the same order.
11. A travel time only gets shorter when the clerk gives that direction a shorter time.
12. Once a clerk is replaced, their password and tokens can read and change nothing.
13. In the last hour before a technician's first window opens, no change to another visit or technician takes that house from them, or puts another ahead of it. Refusals, recommendations and proposals all leave it where it is.

## Other rules

### Jobs and bookings
- Areas are compared exactly as they're spelled.
- An inspection has to end by midnight.
- A booking is refused if its window has opened.
- An offer needs extra staff if booking it would have its day, or the day that the job leaves, use more technicians than it does now. That counts whoever has the job's present booking, and anyone who has finished or gone home. Freeing someone on one day doesn't make up for needing someone on the other.
- While a job is booked or passed, its area is fixed, and its dates can't move so as to rule out that inspection.
- A window only narrows. To widen it, the clerk books again. Offers stay until they're deleted.
- A result can be entered from when the window opens, however late.
- After a failure, the clerk can move `installation_ends` to allow for repairs.
- Where proposals tie for the best, the choice is arbitrary, but the same request on the same data gets the same answer.
- A proposal reserves nothing. Its set may no longer fit by the time that it's booked.
- A moved job already has the same offer only if the date, both times and the inspection's length all match.
- Moved inspections whose windows open together are listed in the order that their jobs were added.
- A town can be moved from a day that has passed, which takes the inspections that never got a result.

### Visits and chains
- A missing travel time is never guessed, not even within one area or by way of a third, so those two visits aren't linked. Canceling the middle of a chain can therefore split it.
- There are no shifts or breaks. A chain may span the whole day.
- A visit begins when its technician has to leave the house before, or for a first visit, when its window opens. Apart from a hold, they may be given one until then, even after they were released.
- Someone who has already been out has no hold on their next visit.
- Holds go by the plan before a change. So the change that ends a hold may also take away that technician's second visit, even if it opens within the hour.
- A visit that's canceled or narrowed to a later start after it has begun stays in the plan, as `canceled` or `postponed`. Its technician still counts as used that day, and their next drive starts from there.
- Any edit to an address makes it another house, even an edit to its spelling. A visit that's under way stays with its technician, who has to read the new address in their agenda.
- A chain goes to whoever had its first visit, or else another of its visits, or else to the free technician who was added first.
- Among equally small plans, one that releases the technicians who have finished is preferred.

### Short days
- A day off is accepted even if it leaves a booked day with too few technicians. The same goes for a longer drive, a cancellation and a technician's removal.
- When bookings are judged, the chains on the days that they join or leave may go by way of a visit that's uncovered now.
- A day that gains a booking keeps its covered visits, even if dropping one would cover more. Its next revision that isn't a booking makes that swap, and a day that a booking leaves may make it at once.
- An uncovered window that has opened gets nobody, even if a technician becomes free, unless it's narrowed to a later start.
- Among plans that cover equally many visits, the one chosen keeps covered the most of those that were with a technician who is still available. They may pass to another technician. Any further tie is arbitrary, and takes no account of permit dates.
- The uncovered visits still to come are shown in as few chains as they can form among themselves.

### People
- One server serves one installer.
- A technician can't take the day off or be removed while on a visit.
- A day that has passed can't be taken off, but one that was taken can still be withdrawn.
- Data from an earlier release may have several clerks. They all keep their access until a start adds a new one.
