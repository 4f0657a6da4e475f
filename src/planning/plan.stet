// One day's plan as it's saved, and the questions that are asked of it. Its parts revise it.
part revising, drafts, layout, plan_claims, plan_proof

import ./duties { Duty, all_in, does_all, duties_at, duties_of, is_rival }
import ./linking { Task, covers, is_in_time, link, one_can_cover }
import ./packing { nodes_of }
import ./triage
import ./visits { Conditions, Ending, Minutes, Outcome, Technician, Visit, Window }

// `drive` is from the stop before. Technicians make their own way to a chain's first house.
pub data Stop { visit: Visit, drive: Minutes }

pub fn Stop.leave_by(self) -> Int { @visit.window.earliest - @drive }

// One person's day. It has no technician if too few are available.
pub data Chain { technician: Technician?, stops: List<Stop> }
  where stops.size > 0,
    every at in 1..stops.size { stops[at - 1].visit.free_at() <= stops[at].leave_by() }

pub data Plan { chains: List<Chain> = [] }

pub fn Plan.visits(self) -> List<Visit> {
  @chains.flat_map(chain => chain.stops.map(stop => stop.visit))
}

// The inspections that still await a result.
pub fn Chain.booked(self) -> List<Visit> {
  @stops.filter(stop => stop.visit.ending is none).map(stop => stop.visit)
}

pub fn Plan.booked(self) -> List<Visit> { @chains.flat_map(chain => chain.booked()) }

pub fn Plan.uncovered_jobs(self) -> List<Text> {
  @chains
    .filter(chain => chain.technician is none)
    .flat_map(chain => chain.booked())
    .map(visit => visit.job)
}

pub fn Plan.is_short(self) -> Bool { not @uncovered_jobs().is_empty() }

pub fn Plan.stops_of(self, technician: Str) -> List<Stop> {
  @chains.filter(chain => chain.technician?.id == technician).flat_map(chain => chain.stops)
}

pub fn Plan.technicians_used(self) -> Int { @chains.count(chain => chain.technician is not none) }
