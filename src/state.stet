// The stored data, and the rules that every change to it has to pass.
part plan_rules, staffing_rules

import error
import time { Date }
import server/saved_state { Tx }
import server/store { Indexes, Place, SavedKey }
import ./access { clerk_role }
import ./calendar
import ./job { Job, Status }
import ./planning/plan { Plan }
import ./planning/visits { Minutes, Technician, Visit, hold_minutes }

pub data JobIndexes { urgency: store.Index<(Text, Date)> }

pub JobIndexes is store.Indexes<Text, Job> {
  fn add_keys(edit self, _id: Text, job: Job) {
    @urgency.add((job.status.name, job.details.permit_expires))
  }
}

pub data DayOff {}

pub type State {
  pub technicians: store.Table<Text, Text> = store.Table(),  // names, by account id
  pub days_off: store.Table<(Text, Date), DayOff> = store.Table(),
  pub jobs: store.Table<Text, Job, store.InMemory, JobIndexes> = store.Table(),
  pub travel: store.Table<(Text, Text), Minutes> = store.Table(),  // from one area to another
  pub plans: store.Table<Date, Plan> = store.Table(),
}

pub State is store.Tables

pub const database = saved_state.Database<State>.new()

pub fn State.job(self, id: Str) -> Job { error.found(@jobs.get(id)) }

pub fn State.count_jobs(self, status: Status) -> Int {
  @jobs.all_by(it => it.urgency).under(status.name).count()
}

pub fn State.plan(self, date: Date) -> Plan { @plans.get(date) else Plan {} }

// In the order that they were added.
pub fn State.roster(self) -> List<Technician> {
  @technicians.all().to_list().map(((id, name)) => Technician { id, name })
}

pub fn State.is_available(self, technician: Str, date: Date) -> Bool {
  @technicians.has(technician) and not @days_off.has((technician, date))
}

pub State is saved_state.Stored {
  keeps_members = true

  fn rules(before: State, after: State, edit tx: Tx) {
    // A new table won't compile until it's listed here.
    State { technicians: _, days_off: _, jobs: _, travel: _, plans: _ } = after

    staffing_dates = dates_for_staffing_rules(before, after, tx.now)
    plan_dates = dates_for_plan_rules(before, after, staffing_dates)
    if tx.role < clerk_role { guard_technicians_change(before, after, plan_dates, edit tx) }
    guard_bookings(before, after, plan_dates, edit tx)
    for date in plan_dates { guard_plan(before, after, date, edit tx) }
    for date in staffing_dates { guard_staffing(before, after, date, edit tx) }
  }
}

fn guard_technicians_change(before: State, after: State, dates: [Date], edit tx: Tx) {
  tx.guard_rule("only the clerk changes the clerk's data", keeps_clerks_data(before, after, dates))

  tx.guard_rule(
    "no technician changes another's days off",
    after.days_off.all_changes(before.days_off, ((id, _), _, _) => id == tx.user_id),
  )

  tx.guard_rule(
    "a technician reports only on their own visits",
    only_reports_on_own(before, after, dates, tx.user_id),
  )
}

fn guard_bookings(before: State, after: State, dates: [Date], edit tx: Tx) {
  tx.guard_rule(
    "each booking is in its day's plan once",
    bookings_match_plans(before, after, dates),
  )
  tx.guard_rule("a move costs the day that it leaves no cover", moves_cost_no_cover(before, after))
}

fn guard_plan(before: State, after: State, date: Date, edit tx: Tx) {
  now = calendar.minutes_into(date, tx.now)
  tx.guard_rule(
    "each visit is as it was booked, or narrower",
    is_planned_as_booked(before, after, date, now),
  )

  tx.guard_rule("each technician is in time", after.is_everyone_in_time(date, now))
  tx.guard_rule("each chain's technician is available", after.is_everyone_available(date, now))
  tx.guard_rule(
    "a booking is covered, and uncovers no other",
    bookings_cost_no_cover(before, after, date),
  )

  // Nor is anyone given a visit that they should already have left for.
  tx.guard_rule(
    "a visit that has begun stays with its technician",
    after.departures(date, now) == before.departures(date, now),
  )

  tx.guard_rule(
    "a held visit stays first with its technician",
    keeps_holds(before, after, date, now),
  )
}

fn guard_staffing(before: State, after: State, date: Date, edit tx: Tx) {
  now = calendar.minutes_into(date, tx.now)
  var staffing = Staffing(after, date, now, lasting_holds(before, after, date, now))
  tx.guard_rule("no technician could be spared", not staffing.can_spare_someone(after))
  tx.guard_rule("no uncovered visit could be added", not staffing.can_cover_another(after, date))
}
