// An installation that has to pass an inspection.
import json { Json }
import time { Date }
import server/store
import ./planning/visits { Window }
import ./refusal { Refusal }

pub type Address = Text
  where not it.is_blank() and it.char_count() <= 200, "must have 1 to 200 characters"

// What travel times are entered between: a town, a neighborhood or a single house.
pub type Area = Text
  where not it.is_blank() and it.char_count() <= 80, "must have 1 to 80 characters"

pub data Details is Json {
  address: Address,
  area: Area,
  installation_ends: Date,
  permit_expires: Date,
}

const max_offers = 100

pub data Offer { id: Text, date: Date, window: Window }

pub type Verdict = passed | failed
pub type Note = Text where it.char_count() <= 2_000, "must have at most 2,000 characters"
pub data InspectionResult { date: Date, verdict: Verdict, note: Note? }

pub type Status = waiting | booked | passed

pub type Job {
  pub readonly details: Details,
  pub readonly status: Status = :waiting,
  pub readonly inspection_date: Date? = none,  // of the one that's booked, or that passed
  pub readonly results: List<InspectionResult> = [],
  pub offers: List<Offer> = [],
}
  claim (@status is :waiting) == (@inspection_date is none)
  // No inspection is booked before installation ends or after the permit expires.
  claim if @inspection_date is some(date) {
    @details.installation_ends < date <= @details.permit_expires
  }

pub Job is store.Row

pub fn Job.new(details: Details) -> Job { Job { details } }

pub fn Job.booked_date(self) -> Date? {
  if @status is :booked { @inspection_date } else { none }
}

pub fn Job.has_room_for_offer(self) -> Bool { @offers.size < max_offers }

pub fn Job.has_offer(self, date: Date, window: Window) -> Bool {
  @offers.any(offer => offer.date == date and offer.window == window)
}

pub fn Job.set_details(edit self, details: Details) {
  // A day's plan has its own copy of the area.
  if @inspection_date is some(date)
      and (details.rules_out(date) is not none or details.area != @details.area) {
    fail Refusal.conflicts_with_inspection.error()
  }

  @details = details
}

fn Details.rules_out(self, date: Date) -> Refusal? {
  if date <= @installation_ends { return :installation_not_ended }
  if date > @permit_expires { return :permit_expired }
  none
}

pub fn Job.why_not_bookable(self, date: Date) -> Refusal? {
  if @status is :passed { :already_passed } else { @details.rules_out(date) }
}

pub fn Job.book(edit self, date: Date) {
  require @why_not_bookable(date) is none

  (@status, @inspection_date) = (:booked, date)
}

pub fn Job.unbook(edit self) { (@status, @inspection_date) = (:waiting, none) }

pub fn Job.record(edit self, verdict: Verdict, note: Note?) {
  date = @booked_date() else panic("only a booked job has a result")
  @results.push(InspectionResult { date, verdict, note })
  match verdict {
    :passed => @status = :passed
    :failed => @unbook()
  }
}
