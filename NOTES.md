# Notes

## Open questions
- What if a booking fits with every covered visit, but dropping one of those would now cover more? "Covers as many as it can" and "never costs another visit its cover" can't both hold then. Say that ann alone has Ash 08:00–14:00 and Elm 15:00–16:00, that Birch 08:00–10:00 and Cedar 13:00–16:00 are uncovered, and that Elm moves to 17:00. Here the booking is accepted and ann keeps Ash, though Birch, Cedar and Elm would be one more. The day's next revision that isn't a booking makes that swap.
- The same clash can arise on the day that a booking moves away from, and there the other rule wins. If Elm moves to another day, ann is given Birch and Cedar at once, and Ash loses its cover. Should she keep Ash?
- Should a technician who becomes free be sent to an uncovered window that has already opened? If ann withdraws her day off at 09:00, Ash 08:00–12:00 stays uncovered here while she's idle, unless the clerk narrows it to a later start. Sending her would catch most inspectors, but the plan would call a visit covered whose inspector may have come and gone.
- Are there ever inspections on the night that the clocks change? No allowance is made here. In spring, a chain that spans the skipped hour can be an hour short of time. In autumn, a visit that ended in the repeated hour counts as unfinished again, and if its technician has gone off duty, changes that touch that day fail with 500 until the clock catches up. If there are, times would need their UTC offsets.

## What must always hold
1. A technician is at each house when its window opens, even if every earlier inspector came at the last possible minute.
2. A day that can be covered uses the fewest technicians that can cover its booked windows, leaving the visits that have begun where they are.
3. No inspection is booked before installation ends or after the permit expires.
4. Every booked inspection is in its day's plan exactly once.
5. Nobody is sent out on their day off, or given two chains on one day.
6. Only the clerk books inspections and edits jobs, travel times and the list of technicians. A technician changes only their own days off, and reports only on their own visits.
7. Whenever a day's plan is revised, it covers as many visits as the available technicians can, leaving the visits that have begun where they are. After a booking, that's as many as rule 8 allows.
8. A booking is refused with `no_technician_free` exactly when the available technicians can't cover it together with every other visit that's covered, on its day and on any day that it moves from. Recommendations agree with that. It never costs another visit its cover, except where the day that it leaves then covers more.

## Other rules
- One server serves one installer, in one time zone.
- An inspection can't be on the day that installation ends. It may be on the day that the permit expires.
- A missing travel time is never guessed, not even within one area or by way of a third, so those two visits aren't linked. Canceling the middle of a chain can therefore split it.
- A day off is accepted even if it leaves a booked day with too few technicians, and the plan shows which visits nobody covers. The same goes for a longer drive, a cancellation and a technician's removal.
- Technicians get no notice. They make their own way to their first house, and may be given a visit until they'd have to leave for it, even after they were released. Nobody is notified, so they have to check their agendas.
- There are no shifts or breaks. A chain may span the whole day.
- A booking is refused if its window has opened.
- An offer needs extra staff if booking it would have its day, or the day that the job leaves, use more technicians than it does now. That counts whoever has the job's present booking, and anyone who has finished or gone home. Freeing someone on one day doesn't make up for needing someone on the other.
- While a job is booked or passed, its area is fixed, and its dates can't move so as to rule out that inspection.
- Two visits for one job need no drive between them, unless its area or address was changed after the first began. Any edit to the address counts, even of its spelling. A visit that's under way stays with its technician, who has to read the new address in their agenda.
- Areas are compared exactly as they're spelled.
- An inspection has to end by midnight. Times are by the wall clock, with no allowance for a clock change during a chain.
- A visit begins when its technician has to leave the house before, or for a first visit, when its window opens.
- A visit that's canceled or narrowed to a later start after it has begun stays in the plan, as `canceled` or `postponed`. Its technician still counts as used that day, and their next drive starts from there.
- A window only narrows. To widen it, the clerk books again. Offers stay until they're deleted.
- A result can be entered from when the window opens, however late. Until then the job stays booked.
- After a failure, the clerk can move `installation_ends` to allow for repairs.
- A technician can't take the day off or be removed while on a visit.
- A day that has passed can't be taken off, but one that was taken can still be withdrawn.
- An uncovered window that has opened gets no technician unless it's narrowed to a later start.
- A chain goes to whoever had its first visit, or else another of its visits, or else to the free technician who was added first.
- Among equally small plans, one that releases the technicians who have finished is preferred.
- Among plans that cover equally many visits, the one chosen keeps covered the most of those that were with a technician who is still available. They may pass to another technician. Any further tie is arbitrary, and takes no account of permit dates.
- The uncovered visits still to come are shown in as few chains as they can form among themselves.
