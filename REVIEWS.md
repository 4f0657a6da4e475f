# Reviews

The owner has answered all 13 questions below. 1, 2, 3, 5 and 10 were fixed, and 6 stays as built. So do the others, which README.md gives as limits.

## 2027-01-08, at 493d92c
**No bug found.** All of this was tried on the built server:
- About 2,000 random runs of bookings, lists, proposals, town moves, narrowing, results, days off and travel times, with windows tied to the minute. Restarting in another time zone moved the clock through the day. Plans, refusals, recommendations and proposals all agreed with a search of every plan, written for this review. These runs had no urgent jobs or address changes.
- 25 days of 190 bookings, with up to 200 areas and 110 technicians, fully staffed and then short. The slowest request was a proposal, at 1.3 s.
- Odd names and areas, dates from the year 0 to 9999, malformed bodies, and paging through jobs, plans and travel times.
- Strangers, a technician on another's data and on the clerk's, a removed technician's token, repeated requests, 600 racing moves and days off, and a restart after `kill -9`.

### For the owner to decide
README.md or NOTES.md allows or names each of these but the last, and each could hurt a user. The worst come first. Inspections take 30 minutes.

1. **Should a technician's first house be able to change at the last minute?** Acton is 60 minutes from Concord. ann has Ash (Acton, 13:48–17:47), and bo has Birch (Concord, 13:48–14:17) and then Cedar (Concord, 15:47–16:17). At 13:47, bo takes the day off. ann, who must be at Ash by now, is given Birch and Cedar, and Ash is uncovered. The plan calls Birch covered, though she'd reach it at 14:47, after its window has closed. Nobody tells her of the change.
2. **Should a proposal that isn't the best be able to drop an urgent job?** ann is alone, and houses are 20 minutes apart. On one Monday, 19 jobs that aren't urgent are each offered 08:00–10:00, 11:00–13:00 and 14:00–16:00. A 20th, whose permit expires on `through`, is offered 08:00–16:00. If it's listed last, it's left out with `no_room`, and three others are proposed. If it's listed first, it's proposed. Only `is_best: false` warns of this. With 30 random jobs of three offers each, an urgent job was needlessly left out in 0 of 20 tries over five days, 2 of 20 over two days, and 11 of 20 on one day.
3. **Should a later request overwrite a way back that was entered on purpose?** Enter A to B as 60 minutes, and then B to A as 40 in a second request. Both are now 40, without warning. ann is then booked for A 08:00–09:00 and B 10:10–11:00, where she could be 20 minutes late.
4. **Should a reply say when its change uncovered a visit?** In each of these, the clerk only finds out by reading the plans again:
   - ann has Ash (area B, 08:00–10:00) and Birch (A, 11:00–15:00). Cedar (A, 10:00–11:00) and Elm (A, 13:00–14:00) are uncovered, and drives take 10 minutes. Moving B gets 200. ann then has Cedar and Elm, and nobody has Birch.
   - ann is alone, with Ash (A), Birch (B) and Cedar (C), and there's no time from A to C. Canceling Birch gets 204, and nobody has Cedar.
   - ann is alone, and is at Ash when it's narrowed to a later start. Its area has no travel time to itself. Correcting "Stret" to "Street" gets 200, and nobody has the later window.
5. **Should rebooking one job be refused where moving its town is accepted?** This is the second open question in NOTES.md. ann has Ash (A, 08:00–09:00), Birch (B, 10:00–11:00) and Cedar (C, 13:00–14:00), and Elm (E, 10:00–11:00) is uncovered. B and E are each 20 minutes from A and C, and there are no other times. Rebooking Birch for Tuesday gets 409 `no_technician_free`. Moving B to Tuesday gets 200, and covers everything. Rules 8 and 14 use nearly the same words, so one of them or one of these answers should change.
6. **Should a move past a permit refuse the whole town?** This is the first open question in NOTES.md. It gets 409 `permit_expired` and names the job, which keeps the rule in SPEC.md.
7. **Should a wrong `passed` be correctable?** After one, a second result and a cancellation get `not_booked`, and a new booking gets `already_passed`. The clerk can only delete the job, with its offers and results, and enter it again.

Two limits that the owner has already settled behave as described. An uncovered window that has opened gets nobody when a technician comes back, and a chain across the skipped hour in spring is accepted.

## 2027-01-08, a second review, at 5965f9b
**No bug found.** This looked where the review above didn't, on the built server:
- About 170,000 random steps on 180 servers, on the real clock, with windows a few minutes long. One set ran through midnight. They had urgent jobs, corrected addresses and areas, deleted jobs, removed technicians, and reports by technicians. Plans, agendas, refusals, recommendations, proposals and who is released all agreed with a search of every plan, written for this review.
- Data saved by the first release (1167f54), with short days and begun visits. It read back the same, and could be booked, proposed for and moved.
- Data files cut short, missing, or reached through a link, and a second server on the same folder. The server either had every job or refused to start.
- Proposals at the edge of the promise on `is_best`, with room for just three more bookings, eight at once, and after a restart.
- 5,000 bookings, nearly all on days of their own. Recommendations for 100 offers on a nearly full, short day took up to 6 s, or 13 s with six at once.
- Changing a password, logging out, odd passwords, idempotency keys, odd `PATCH` bodies, and README.md's example.

### For the owner to decide
The seven questions above are still open. Each of these could hurt a user too, and the worst come first. Inspections take 30 minutes.

8. **Should a missed inspection be brought to the clerk's attention?** Ash is booked for Friday, and also offered Monday, when its permit expires. ann, who is alone, takes Friday off, and no result is entered. On Saturday, `GET /plans` and `GET /jobs` are both empty. A proposal through Monday leaves Ash out as `already_booked`, with `is_urgent: false`. The clerk has to look at Friday's plan or the list of booked jobs, or the permit will run out.
9. **Should a result be accepted for a visit that was moved after it opened?** Ash is booked for Friday 08:00–12:00, and passes early. At 09:27, before ann reports that, the clerk moves its town to Monday. The result now gets `window_not_open`, from her or the clerk. Moving back gets `window_has_opened`, and after a cancellation the result gets `not_booked`. So the pass can only be entered on Monday, under Monday's date, and until then a technician is held for it.
10. **Should there be a way to shut out a clerk who has left?** After a restart with `CLERK_NAME=sam`, the old clerk, pat, can still log in and add technicians. sam's `DELETE /technicians/:id` for pat gets 404. A restart with a new `CLERK_PASSWORD` for pat leaves the old one working. So that account can only be taken back by someone who knows its password.
11. **Should correcting a job's area also correct where its technician is?** Drives take 10 minutes within Acton, and 60 from Concord. Ash is in Concord, but was entered as Acton. At 09:27, while ann waits there, the clerk cancels it and corrects its area, leaving its address alone. Birch (Acton, 09:42–09:57) is then booked for ann with a drive of 10 minutes. She'd arrive at 10:27.
12. **Should booking the same offer again change the plan?** bo has Birch, and ann, who was added first, is free. Repeating Birch's `PUT /jobs/:id/booking` with no idempotency key gives it to ann, though NOTES.md says that a chain goes to whoever had its first visit. If its technician is already driving there, the repeat shows Birch twice in the plan, first as `canceled`.
13. **Should changes still work after the clock is set back?** README.md names this gap for autumn, but correcting a wrong `TIME_ZONE` does it too. ann has visits at 08:00, 09:00 and 10:00, 10 minutes apart, and the last gets a result at 10:48. The server restarts in a zone where it's 07:48. Raising that drive to 15 minutes, and ann's taking the day off, both get 500.
