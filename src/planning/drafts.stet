// A chain while it's being revised, and what each change does to it.
part of plan

type Draft { technician: Technician?, begun: List<Stop>, ahead: List<Visit>, is_new: Bool = false }

// A visit begins when its technician has to leave for it. If it has none, that's when it opens.
fn Chain.split_at(self, now: Int) -> Draft {
  claim ends_with_begun(result.begun, result.technician, now)

  last_begun = @stops.find_last_where(stop => {
    begins = if @technician is none { stop.visit.window.earliest } else { stop.leave_by() }
    begins <= now or stop.visit.ending is not none  // The clock may have been set back.
  })

  count = if last_begun is some(at) { at + 1 } else { 0 }
  Draft {
    technician: @technician,
    begun: @stops[..count],
    ahead: @stops[count..].map(stop => stop.visit),
  }
}

// A visit that has begun is kept, since its technician's next drive starts from there.
fn Draft.end(edit self, job: Str, outcome: Outcome, now: Int) {
  proved require ends_with_begun(@begun, @technician, now)
  claim ends_with_begun(@begun, @technician, now)

  @ahead.retain(visit => not visit.is_booked_for(job))
  for edit stop in @begun {
    if not stop.visit.is_booked_for(job) { continue }

    // Someone who is still driving finishes the drive, and a late report doesn't make a visit
    // longer.
    at = now.clamp(stop.visit.window.earliest, stop.visit.window.worst_end())
    stop.visit.ending = Ending { outcome, at }
  }
}

fn Draft.narrow(edit self, job: Str, window: Window, now: Int) {
  proved require ends_with_begun(@begun, @technician, now)
  claim ends_with_begun(@begun, @technician, now)

  for edit visit in @ahead {
    if visit.is_booked_for(job) { visit.window = window }
  }

  at = @begun.find_where(stop => stop.visit.is_booked_for(job)) else return
  visit = @begun[at].visit
  if window.earliest <= max(now, visit.window.earliest) {
    @begun[at].visit.window = window
  } else {
    // There's no need to wait there now, and anyone may take the later window.
    @end(job, :postponed, now)
    @ahead.insert(0, Visit { ..visit, window, is_at_old_address: false })
  }
}

// Whoever has already left for this job may have gone to the wrong house.
fn Draft.mark_old_address(edit self, job: Str, now: Int) {
  proved require ends_with_begun(@begun, @technician, now)
  claim ends_with_begun(@begun, @technician, now)

  for edit stop in @begun {
    if stop.visit.job == job { stop.visit.is_at_old_address = true }
  }
}
