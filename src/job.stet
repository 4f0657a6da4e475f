// An installation that has to pass an inspection.
import json { Json }
import time { Date }
import server/store
import ./planning/visits { Window }

pub type Address = Text
  where not it.is_blank() and it.char_count() <= 200, "must have 1 to 200 characters"

// What travel times are entered between: a town, a neighborhood or a single house.
pub type Area = Text
  where not it.is_blank() and it.char_count() <= 80, "must have 1 to 80 characters"

pub data Details is Json {
  address: Address,
  area: Area,
  installation_ends: Date,
  permit_expires: Date,
}

pub data Offer { id: Text, date: Date, window: Window }

pub type Status = waiting | booked | passed

pub type Job {
  pub readonly details: Details,
  pub readonly status: Status = :waiting,
  pub offers: List<Offer> = [],
}

pub Job is store.Row

pub fn Job.new(details: Details) -> Job { Job { details } }

pub fn Job.set_details(edit self, details: Details) { @details = details }
