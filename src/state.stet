// The stored data, and the rules that every change to it has to pass.
import error
import time { Date }
import server/saved_state { Tx }
import server/store
import ./access { clerk_role }
import ./job { Job, Status }
import ./planning/plan { Plan }
import ./planning/visits { Minutes, Technician }

pub data JobIndexes { urgency: store.Index<(Text, Date)> }

pub JobIndexes is store.Indexes<Text, Job> {
  fn add_keys(edit self, _id: Text, job: Job) {
    @urgency.add((job.status.name, job.details.permit_expires))
  }
}

pub data DayOff {}

pub type State {
  pub technicians: store.Table<Text, Text> = store.Table(),  // names, by account id
  pub days_off: store.Table<(Text, Date), DayOff> = store.Table(),
  pub jobs: store.Table<Text, Job, store.InMemory, JobIndexes> = store.Table(),
  pub travel: store.Table<(Text, Text), Minutes> = store.Table(),  // from one area to another
  pub plans: store.Table<Date, Plan> = store.Table(),
}

pub State is store.Tables

pub const database = saved_state.Database<State>.new()

pub fn State.job(self, id: Str) -> Job { error.found(@jobs.get(id)) }

pub fn State.count_jobs(self, status: Status) -> Int {
  @jobs.all_by(it => it.urgency).under(status.name).count()
}

pub fn State.plan(self, date: Date) -> Plan { @plans.get(date) else Plan {} }

// In the order that they were added.
pub fn State.roster(self) -> List<Technician> {
  @technicians.all().to_list().map(((id, name)) => Technician { id, name })
}

pub fn State.is_available(self, technician: Str, date: Date) -> Bool {
  @technicians.has(technician) and not @days_off.has((technician, date))
}

pub State is saved_state.Stored {
  keeps_members = true

  fn rules(before: State, after: State, edit tx: Tx) {
    // A new table won't compile until it's listed here.
    State { technicians, days_off, jobs, travel, plans: _ } = after

    leaves_clerks_data = technicians.all_changes(before.technicians, (_, _, _) => false)
      and travel.all_changes(before.travel, (_, _, _) => false)
      and jobs.all_changes(before.jobs, (_, was, is_now) => was?.details == is_now?.details)
    tx.guard_rule(
      "only the clerk changes the clerk's data",
      tx.role >= clerk_role or leaves_clerks_data,
    )

    only_own_days = days_off.all_changes(before.days_off, ((id, _), _, _) => id == tx.user_id)
    tx.guard_rule(
      "no technician changes another's days off",
      tx.role >= clerk_role or only_own_days,
    )
  }
}
