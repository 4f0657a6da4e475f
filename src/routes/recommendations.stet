// The route that says which of a job's offered windows to book.
import json { Json }
import server/http { Request }
import server/verbs { Verbs }
import /src/access { Clerk }
import /src/refusal { Refusal }
import /src/schedule
import /src/state { database }
import ./offers { OfferView }

pub fn add_routes(edit router: http.Router<Text>) {
  router.read("GET /jobs/:id/recommendations", recommend)
}

data RefusedOffer { offer: OfferView, reason: Refusal }

// Each list has the soonest window first.
data Advice is Json {
  recommended: List<OfferView> = [],
  needs_extra_staff: List<OfferView> = [],
  refused: List<RefusedOffer> = [],
}

fn recommend(_: Clerk, request: Request, id: Str) -> Advice {
  now = Clock.now()
  database.read(request, state => {
    job = state.job(id)
    old_day = schedule.old_day_of(state, id, job, now)
    var advice = Advice {}
    for offer in job.offers.sorted_by(offered => (offered.date, offered.window.earliest)) {
      plan = schedule.try_booking(state, id, job, old_day, offer, now) catch reason {
        advice.refused.push(RefusedOffer { offer: OfferView(offer), reason })
        continue
      }

      if plan.technicians_used() > state.plan(offer.date).technicians_used()
          or (old_day is some(left) and left.date != offer.date and left.needs_extra_staff) {
        advice.needs_extra_staff.push(OfferView(offer))
      } else {
        advice.recommended.push(OfferView(offer))
      }
    }

    advice
  })
}
