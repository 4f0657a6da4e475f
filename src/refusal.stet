// The reasons for which a well-formed request is refused. A case's name is its error code.
import error

pub table Refusal           | message: Literal {
  installation_not_ended    | "An inspection has to be after the last day of installation."
  permit_expired            | "The permit expires before that day."
  already_booked            | "This job already has a booked inspection."
  already_passed            | "This job has passed its inspection."
  not_booked                | "This job has no booked inspection."
  window_has_opened         | "That window has already opened."
  window_not_open           | "There can't be a result before the window opens."
  window_has_passed         | "That inspection would be over by now. Enter its result instead."
  not_within_window         | "A narrowed window has to run forward, within the booked one."
  no_technician_free        | "Too few technicians are available to cover that window and the visits that are covered now."
  conflicts_with_inspection | "That doesn't fit the inspection that this job has booked or passed."
  visit_under_way           | "This technician is on a visit. It has to end, or be canceled or narrowed to a later start."
  day_has_passed            | "That day has passed."
  too_many_days_off         | "A technician can have at most 1,000 days off to come."
  too_many_bookings         | "At most 200 inspections can be booked for one day, and 5,000 in all."
  too_many_choices          | "A proposal chooses among at most 100 offers. Ask for fewer jobs, or an earlier date."
  too_many_offers           | "A job holds at most 100 offers. Remove an old one."
}

pub fn Refusal.error(self) -> error.Error { error.conflict("{@message}", code: "{self}") }
