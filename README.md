# Solar Inspection Standby

A solar installer must have someone waiting at each house when the town's inspector comes, which may be anytime that morning. This HTTP service covers those windows with as few technicians as possible.

The permitting clerk enters the jobs, the windows that the town offers and the travel times, and technicians enter their days off. The service links each day's inspections into **chains** that one person can cover, and recommends the windows that need no extra staff. It can also choose a week's dates together, and move a town's inspections to another day. It releases the technicians' time as windows narrow and results come in.

## Running it

Build the server, and start it:

    stet build
    TIME_ZONE=America/New_York CLERK_NAME=pat CLERK_PASSWORD='a long password' tmp/main

`TIME_ZONE` is required, and all dates and times are local to it. The clerk's account is made on the first start. `HOST` and `PORT` default to 127.0.0.1 and 8080, and `DATA` to the folder data/.

## Booking two inspections

Run this in a second terminal, once a new server has started as above. It books a morning at one house, asks about an afternoon at a second, and books that too.

```sh
api() { curl -s -w '\n' -X "$1" "127.0.0.1:8080$2" -H "Authorization: Bearer $token" --json "${3-}"; }
field() { grep -o "\"$1\":\"[^\"]*" | head -1 | cut -d'"' -f4; }
token=$(curl -s 127.0.0.1:8080/login --json '{"name":"pat","password":"a long password"}' | field token)

api POST /technicians '{"name":"ann","password":"another long password"}' | field name
api POST /travel-times '{"times":[{"from":"Acton","to":"Concord","minutes":20}]}'

dates='"installation_ends":"2030-06-03","permit_expires":"2030-08-30"'
ash=$(api POST /jobs '{"address":"1 Ash St","area":"Acton",'$dates'}' | field id)
morning=$(api POST /jobs/$ash/offers '{"date":"2030-06-04","earliest":"08:00","latest":"12:00"}' | field id)
api PUT /jobs/$ash/booking '{"offer":"'$morning'"}' | field status

birch=$(api POST /jobs '{"address":"2 Birch Rd","area":"Concord",'$dates'}' | field id)
afternoon=$(api POST /jobs/$birch/offers '{"date":"2030-06-04","earliest":"13:00","latest":"16:00"}' | field id)
api GET /jobs/$birch/recommendations
api PUT /jobs/$birch/booking '{"offer":"'$afternoon'"}' | field status
api GET /plans/2030-06-04
```

It prints six lines, in which each `…` is an id that differs from run to run:

```text
ann
{"short_days":[]}
booked
{"recommended":[{"id":"…","date":"2030-06-04","earliest":"13:00","latest":"16:00","inspection_minutes":30}],"needs_extra_staff":[],"refused":[]}
booked
{"date":"2030-06-04","technicians_used":1,"technicians_available":1,"uncovered_jobs":[],"chains":[{"technician":{"id":"…","name":"ann"},"stops":[{"job":"…","address":"1 Ash St","earliest":"08:00","latest":"12:00","free_at":"12:30"},{"job":"…","address":"2 Birch Rd","leave_by":"12:40","earliest":"13:00","latest":"16:00","free_at":"16:30"}]}],"missing_travel_times":[]}
```

The first three say that ann was added, that no day is short of technicians, and that Ash is booked. The fourth recommends Birch's afternoon, since it needs no extra staff, and the fifth says that it's booked. The last is the day's plan, in which ann covers both houses. She's free at Ash by 12:30, however late its inspector comes, and has to leave for Birch by 12:40.

## How a day is planned

One visit can follow another if **the latest arrival + the inspection + the drive** is no later than the next window opens.

On a day with too few technicians, the plan covers as many visits as they can, and shows the rest as uncovered. Such a day still takes any booking that can be covered without uncovering another visit.

A technician's first visit of the day is **held** once its window opens in 60 minutes or less. It stays theirs, and stays first, and plans, refusals, recommendations and proposals all work around it. But it hasn't begun until its window opens. Until then the hold ends, leaving no stop behind, if they take the day off or are removed, or if the visit is canceled, rebooked, moved, or narrowed to open over 60 minutes from now.

## Replacing the clerk

To replace the clerk, start the server with a new `CLERK_NAME` and its `CLERK_PASSWORD`. Every earlier clerk's password and tokens then get 401, and jobs, plans and technicians stay as they are. A start that adds no clerk shuts nobody out, as when the name is unset, is a technician's or was used before, or the password won't do. A new `CLERK_PASSWORD` alone changes nothing.

**Replacing the clerk leaves the technicians' passwords alone.** The old clerk still knows any that they chose, and could log in as that technician, so have each technician change theirs.

## The API

Bodies are JSON, and `?` marks an optional field. A reply leaves out a field that has no value. An error has an `error` code and a `message`, and src/refusal.stet lists the codes for 409. If a list's reply has `next`, pass that as `?from=` for the next page.

| For the clerk | Body | |
|-|-|-|
| `POST /technicians` | `name`, `password` | Adds an account. The clerk knows its password until the technician changes it. |
| `GET /technicians`, `DELETE /technicians/:id` | | Removing one replies with the `short_days` that have an uncovered visit. |
| `POST /travel-times`, `GET /travel-times` | `times`: a list of `from`, `to`, `minutes`, `return_minutes?` | Sets the longest drive between two areas, or within one. A time that's given for a direction always replaces the old one. If the list gives none for the way back, that gets `minutes` too, unless it already has a longer time. So to shorten both, send `return_minutes`. A list that gives one trip two times is refused. Replies with `short_days`. |
| `POST /jobs`; `GET`, `PATCH`, `DELETE /jobs/:id` | `address`, `area`, `installation_ends`, `permit_expires` | An area may be a town, a neighborhood or one house. |
| `GET /jobs?status=waiting` | | Or `booked` or `passed`. The permit that expires first comes first. |
| `POST /jobs/:id/offers`, `DELETE /jobs/:id/offers/:offer` | `date`, `earliest`, `latest`, `inspection_minutes?` (30) | A window in which the inspector would arrive. |
| `GET /jobs/:id/recommendations` | | Sorts the offers into `recommended`, `needs_extra_staff` and `refused`, soonest first. |
| `PUT`, `DELETE /jobs/:id/booking` | `offer` | Books, moves or cancels the inspection, which has to be after the day that installation ends, and no later than the day that the permit expires. A move is refused if the other covered visits on the day that it leaves couldn't all stay covered. To move it anyway, cancel it first. |
| `POST /proposals` | `jobs` (1 to 30 ids), `through` (a date) | Chooses the jobs' dates together, and changes nothing. See below. |
| `POST /bookings` | `bookings`: a list of `job`, `offer` | Books 1 to 30 waiting jobs, all or none. Replies with the `days` that gain a booking, each with its `date`, `technicians_before` and `technicians_after`. A 409 names the first `job` that's ruled out by its status, its dates or an opened window. Failing that, it's `too_many_bookings`, or else `no_technician_free`. |
| `GET /plans` | | Each day from today on, with its staff and its `uncovered_jobs`. |
| `GET /plans/:date` | | That day's `chains`, and the `missing_travel_times` that might link more visits. |
| `POST /plans/:date/move` | `areas` (a list), `to` (another date) | Moves that day's inspections in those areas, all or none. See below. |

| For the clerk, or the technician concerned | Body | |
|-|-|-|
| `PUT /jobs/:id/window` | `earliest`, `latest` | Narrows the booked window. |
| `POST /jobs/:id/results` | `verdict` (`passed` or `failed`), `note?` | Frees the technician. A job that failed is `waiting` again. |
| `GET /technicians/:id/agenda?from=DATE&days=7` | | Each day's stops, the free time between them, and `released_at`. It starts today by default. |
| `PUT`, `DELETE /technicians/:id/days-off/:date`; `GET /technicians/:id/days-off` | | Taking one replies with whether the day `is_short`. |

Everyone uses `POST /login` (`name`, `password`), which gives their `id` and `token`, `POST /password` (`password`, `new_password`) and `POST /logout`. `GET /healthz` needs no account.

The quotas are 200 bookings a day and 5,000 at once, 100 offers a job, 1,000 days off to come for each technician, and 64 KiB for a request's body.

## Proposals

A set of new bookings **fits** if each meets the rules on dates and opened windows, together they keep the quotas, and on each day the available technicians can cover them all along with every visit that's covered now. `POST /bookings` takes any set that fits, in any order.

`POST /proposals` chooses a set that fits, with at most one offer up to `through` for each waiting job. A waiting job is urgent if its permit expires by `through`. The best set books the most urgent jobs, then the most jobs, then leaves the least total of `technicians_used`, and then has the earliest dates by their sum. The reply has:
- `bookings`, in the order of `jobs`: `job`, `offer`, `address`, `date`, `earliest`, `latest`. To book them, send just each `job` and `offer` to `POST /bookings`.
- `left_out`, in that order too: `job`, `address`, `is_urgent`, and a `reason` of `already_booked`, `already_passed`, `no_usable_offer` or `no_room`.
- `days`, as `POST /bookings` would give them.
- `is_best`, which is true only if no set that fits is better.

`is_best` is always true for up to 12 jobs, if no day has more than 12 of their offers or 20 bookings already. Beyond that it may be false, and the set is improved a few jobs at a time. It's still no worse than following each job's recommendations in turn, and books at least as many urgent jobs as a proposal for just those, in the same order, would. Over 100 usable offers get 409 `too_many_choices`.

An ordinary week takes well under a second. With 100 offers on 25 days that are nearly full, a proposal can take about 10 seconds, or twice that if its urgent jobs need a search of their own.

## Moving a town

`POST /plans/:date/move` moves every inspection that's booked for that day in the `areas`, including any that's uncovered, or whose window has opened without a result. Each keeps its length and its window as narrowed, and its job gains that as an offer for the new date, unless it has the same one. Empty `areas`, or a `to` that's the same day, gets 400. The reply has two lists, which are empty if there's nothing to move:
- `moved`, with the window that opens first coming first: `job`, `address`, `earliest`, `latest`.
- `days`, for both days, soonest first: `date`, `technicians_before`, `technicians_after`.

A 409 changes nothing. It names the first `job` in that order that can't move, with the first of `window_has_opened`, `too_many_offers`, `installation_not_ended` and `permit_expired` that applies to it. Failing that, it's `too_many_bookings`, or else `no_technician_free` if the available technicians can't cover all that move, together with every other visit that's covered now on either day.

## Limits, and what the clerk can do

- **A technician with no held visit can be given a first house at short notice,** even a minute before its window opens. The service doesn't know where they start from, and notifies nobody. After a change to today, read the plan, and call anyone who has a new first house.
- **A reply doesn't always say that its change uncovered a visit.** A cancellation, a move or a corrected address can do that. Check `uncovered_jobs` in `GET /plans` afterward.
- **A missed inspection stays `booked`.** Once its day has passed, it's in neither `GET /plans` nor the waiting list, and a proposal doesn't call it urgent, so its permit can run out. Each morning, look in `GET /jobs?status=booked` for an `inspection_date` that has passed. Then enter its result, or cancel or rebook it.
- **A wrong `passed` can't be corrected.** Copy what you need of the job's offers and results, delete it, and enter it again.
- **A visit that's moved after it opened takes no result until its new window opens.** So ask for any results before you move a town. If a pass comes in afterward, rebook the job for a window that opens in a minute or two, which takes a free technician, and enter it then. Or wait for the new window, for which someone stays planned.
- **Correcting a job's area doesn't correct where its technician is.** If they had already left for it, their next drive still counts from the old area. Check that day's next drive by hand, and if it's too short, rebook that visit or give them the rest of the day off.
- **Booking the same offer again makes a new visit.** It ends any hold, may go to another technician, and leaves a `canceled` stop if the visit had begun. Send an `idempotency-key` header with any booking that you might retry, or read the job first.
- **After the clock is set back, some changes to that day get 500** and change nothing, until it catches up. Correcting `TIME_ZONE` can do that, so do it outside working hours, or else wait and send the change again.
- **There can be no inspections while the clocks change.** Times are by the wall clock, and the service doesn't refuse such a window, so don't book one. A chain that spans the skipped hour in spring could be an hour short of time, and autumn's repeated hour sets the clock back.

## What's proved, checked and tested

A rule that's **proved** holds for every input. One that's **checked** is tested by the running server, which refuses a change that would break it. One that's **only tested** has been tried on examples and on generated days. For the three rules in SPEC.md, the short answers are these:

1. **Do a technician's visits work if every inspector comes at the last possible minute?** Yes. That's proved of each plan when it's made, for the drives that are still to come, and it's checked again on every change. Getting to the first house isn't counted.
2. **Does each day's plan use the fewest technicians?** Yes. That's proved of each plan when it's made, if the day can be covered, leaving the visits that have begun or are held where they are. That no technician could be spared after a change is checked.
3. **Can an inspection be booked before installation ends, or after the permit expires?** No. That's proved of every job's inspection date. That its visit is planned for that date is checked on every change.

The rest of this section says just what each of these covers.

**Proved** of each day's plan, when it's made (`Plan.revised` in src/planning/revising.stet):
- A technician has time for each drive that they haven't yet started, however late in its window the inspector before comes. Getting to their first house isn't counted. Two visits for one job need no drive, unless its area or address changed between them.
- No available technician has two chains.
- If the available technicians could cover all the visits still to come, the plan covers them all, and with as few of them as possible.
- Otherwise it covers as many as they could. This isn't promised of a day that has just gained a booking, whether singly, in a list or by a town's move.

The last two leave each visit that has begun or is held where it is. So they say nothing of an uncovered visit whose window has opened, which gets nobody. It's proved that a visit only counts as held if it was the first of an available technician, and was to open within the hour. That it stays with them is checked, as below.

On a short day, they also rest on a choice of visits that's **checked each time it's made** (`best_chains` in src/planning/triage.stet). The check is proved to accept only a best choice that works. That it always passes is only tested. If it didn't, the request would fail and change nothing.

All four take the plan's visits as given, along with the time, the travel times and who is available. It isn't proved that those are right, or that the plan is right about which visits have begun, which holds have ended and which addresses have changed. Nor is it proved that a day is revised when it should be, or that replies show the plan as it is. Those are checked or tested, as below.

**Proved** of the search for a proposal (`choose` in src/planning/choosing.stet):
- The set that it picks has no job twice, keeps the quotas, and can be covered on each day.
- If it's called best, no other such set is better. If it isn't, it may leave out an urgent job that could have been booked.
- It's no worse than the set that it started from, if that one fits.

The search takes as given the usable offers, the urgent jobs, the room under the quotas, the set to start from, and a forecast of how many people each day would need. Working those out is only tested, and so is turning its answer into the reply. But it's **checked on every proposal** that the set could be booked, by the code that books a list, which also gives its `days`. If it couldn't, the request would fail.

It's also **proved** that a job's inspection date is always after its last day of installation, and no later than the day its permit expires (`Job` in src/job.stet). That its visit is planned for that date is checked, as below.

**Checked on every change,** which is refused if it would break one of these (src/state.stet):
- Each booking is in its day's plan exactly once, in its job's area. Its window is within the one that it had, or else is one of the job's offers for that day and hasn't opened.
- Each drive that's still to be made leaves enough time, by the travel times as they now are.
- A visit that has begun stays with its technician, and nobody is given one that they should already have left for.
- A held visit stays first with its technician, unless its hold ends. A change that could just be that visit's rebooking is let through.
- Nobody has two chains on one day, or work left on their day off.
- Where a day's plan, travel times or available technicians change, its covered visits couldn't be done by fewer people, and no uncovered visit that's still to come could be added to them, leaving those that have begun or are held where they are. This doesn't look for a swap that would cover more.
- A booking to a new day or a window outside its old one is covered, and uncovers no other visit on that day. On a day that it leaves, no visit loses its cover unless fewer are then uncovered.
- A technician narrows or ends only their own visits, and books nothing. They change nobody else's days off, and none of the jobs' details, offers, travel times or technicians.

**Only tested.** Generated days are played on the planner, and through the routes with bookings that move between days (src/office.tests). After each step, the plans are compared with a search of every plan. That covers:
- That each route revises the days that it should, so that a short day still covers the most, and keeps the most of those that were covered.
- That a booking is refused for lack of staff exactly when it can't be covered along with the covered visits of that day, and of any day that it leaves.
- That a hold lasts and ends just when it should, and that one that ends leaves no stop.
- That a job's visits aren't taken to be at one house once its address has changed.
- Which offers are recommended, need extra staff, or are refused for lack of it.
- That a list is booked exactly when it fits, and that a proposal is the best and uses the staff that it said.
- That a town's move takes just its areas' inspections, at the same times, and is refused for lack of staff exactly when either day couldn't be covered.

Other tests cover:
- That a day's forecast agrees with the planner and with a search of every plan.
- That `is_best` is true where it's promised, and that any proposal is no worse than following the recommendations, and books as many urgent jobs as one for just those.
- That a list is booked, and a town is moved, whole or not at all. Each is one change to the store.
- A move's other refusals, and their order.
- That travel times are saved as they were entered, and that one only gets shorter when its direction is given a shorter time.
- Agendas, who gets which chain, and local time.
- That every route keeps a technician from another's data and from the clerk's, and that a reply about something else doesn't give away another's day off or visit. A technician's own agenda, and the `is_short` in the reply to their day off, do depend on the others'.
- That after any series of starts, only the clerk who was added last can get in.
- Races, crashes and disk faults, in simulation.
- That the largest proposal is answered and booked, a full day can be moved, and every day can still be revised, at the quotas (slow/quotas.stet, which is run by hand).
