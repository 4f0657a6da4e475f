// A chain while it's being revised, and what each change does to it.
part of plan

// The `fixed` stops stay with the technician, and the visits `ahead` are linked again. Those stops
// have begun, unless the draft `is_held`, and then there's just the one that's held. If it
// `is_owed`, so are the tasks for its visits ahead.
type Draft {
  technician: Technician?,
  fixed: List<Stop>,
  ahead: List<Visit>,
  is_held: Bool = false,
  is_owed: Bool = false,
}

// Returns a draft of each chain as these changes leave it, and then one for each visit that's
// added.
fn Plan.drafts(self, changes: [Change], conditions: Conditions) -> List<Draft> {
  // Nothing else is excused from being planned again.
  claim every job in held_in(result) { @may_hold(job, conditions) }

  claim every draft in result { draft.is_sound(conditions) }
  claim changes.any(change => change is :add(_)) or every draft in result { not draft.is_owed }

  var drafts = @chains.map(chain => chain.draft(conditions))
  for change in changes {
    invariant every draft in drafts {
      if draft.held_job() is some(job) { @may_hold(job, conditions) }
    }

    match change {
      :add(visit) =>
        drafts.push(Draft { technician: none, fixed: [], ahead: [visit], is_owed: true })
      :narrow(job, window) => for edit draft in drafts { draft.narrow(job, window, conditions) }
      :end(job, outcome) => for edit draft in drafts { draft.end(job, outcome, conditions) }
      :new_address(job) => for edit draft in drafts { draft.mark_old_address(job, conditions) }
    }
  }

  drafts
}

// A visit begins when its technician has to leave for it. If it has none, that's when it opens.
// Their first is held in the last hour before it opens, since they may be on their way.
fn Chain.draft(self, conditions: Conditions) -> Draft {
  claim result.is_sound(conditions)

  now = conditions.now
  last_begun = @stops.find_last_where(stop => {
    begins = if @technician is none { stop.visit.window.earliest } else { stop.leave_by() }
    begins <= now or stop.visit.ending is not none  // The clock may have been set back.
  })

  is_held = last_begun is none
    and @stops[0].visit.window.opens_soon(now)
    and @technician is some(technician)
    and conditions.available.has(technician)
  count = if last_begun is some(at) { at + 1 } else if is_held { 1 } else { 0 }
  Draft {
    technician: @technician,
    fixed: @stops[..count],
    ahead: @stops[count..].map(stop => stop.visit),
    is_held,
  }
}

fn Draft.holds(self, job: Str) -> Bool {
  @is_held and @fixed.first() is some(stop) and stop.visit.job == job
}

// The visit hasn't begun, so it leaves no stop behind.
fn Draft.end_hold(edit self) {
  @ahead.insert(0, @fixed.remove(0).visit)
  @is_held = false
}

// A visit that has begun is kept, since its technician's next drive starts from there.
fn Draft.end(edit self, job: Str, outcome: Outcome, conditions: Conditions) {
  proved require @is_sound(conditions)
  claim @is_sound(conditions) and @gains_no_hold(old self)

  if @holds(job) { @end_hold() }
  @ahead.retain(visit => not visit.is_booked_for(job))
  for edit stop in @fixed {
    if not stop.visit.is_booked_for(job) { continue }

    // Someone who is still driving finishes the drive, and a late report doesn't make a visit
    // longer.
    at = conditions.now.clamp(stop.visit.window.earliest, stop.visit.window.worst_end())
    stop.visit.ending = Ending { outcome, at }
  }
}

fn Draft.narrow(edit self, job: Str, window: Window, conditions: Conditions) {
  proved require @is_sound(conditions)
  claim @is_sound(conditions) and @gains_no_hold(old self)

  if @holds(job) and not window.opens_soon(conditions.now) { @end_hold() }
  for edit visit in @ahead {
    if visit.is_booked_for(job) { visit.window = window }
  }

  at = @fixed.find_where(stop => stop.visit.is_booked_for(job)) else return
  visit = @fixed[at].visit
  if @is_held or window.earliest <= max(conditions.now, visit.window.earliest) {
    @fixed[at].visit.window = window
  } else {
    // There's no need to wait there now, and anyone may take the later window.
    @end(job, :postponed, conditions)
    @ahead.insert(0, Visit { ..visit, window, is_at_old_address: false })
  }
}

// Whoever has already left for this job may have gone to the wrong house.
fn Draft.mark_old_address(edit self, job: Str, conditions: Conditions) {
  proved require @is_sound(conditions)
  claim @is_sound(conditions) and @gains_no_hold(old self)

  if @is_held { return }
  for edit stop in @fixed {
    if stop.visit.job == job { stop.visit.is_at_old_address = true }
  }
}
