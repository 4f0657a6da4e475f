# Notes

## Open questions
- Does one server serve one installer? It does here, in one time zone.
- May an inspection be on the day that installation ends? Not here, since a date doesn't say when the crew is done. It may be on the day that the permit expires.
- What if nobody has entered a travel time? It's never guessed, not even within one area or by way of a third, so those two visits aren't linked.
- What if a day off leaves a booked day with too few technicians? It's accepted, and the plan shows which visits nobody covers.

## What must always hold
1. A technician is at each house when its window opens, even if every earlier inspector came at the last possible minute.
2. Each day's plan uses the fewest technicians that can cover its booked windows.
3. No inspection is booked before installation ends or after the permit expires.
4. Every booked inspection is in its day's plan exactly once.
5. Nobody is sent out on their day off, or given two chains on one day.
6. Only the clerk changes jobs, travel times and the list of technicians, and no technician changes another's days off.
