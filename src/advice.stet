// Which of a job's offers to book.
import ./booking { Booking, DayChange }
import ./job { Offer }
import ./refusal { Refusal }
import ./state { State }

pub type Advice = recommended | needs_extra_staff | refused(Refusal)

// The soonest window comes first.
pub fn on_offers(state: State, id: Str, now: Moment) -> List<(Offer, Advice)> {
  job = state.job(id)

  // The day that a booked job would leave is the same for all of its offers, so it's planned once.
  day_left = if job.booked_date() is some(date) {
    booking.day_without(state, date, [id], now)
  } else {
    none
  }

  job.offers.sorted_by(offer => (offer.date, offer.window.earliest)).map(offer => {
    advice = {
      new = Booking(id, job, offer.date, offer.window, now)
      on_booking(state, new, day_left, now)
    } catch refused {
      Advice.refused(refused.reason)
    }

    (offer, advice)
  })
}

fn on_booking(state: State, new: Booking, day_left: DayChange?, now: Moment) -> Advice {
  var days = booking.days_with(state, [new], now)
  if new.date_left() is not none {
    days.push(day_left else return :refused(:no_technician_free))
  }

  if days.any(day => day.needs_extra_staff()) { :needs_extra_staff } else { :recommended }
}
