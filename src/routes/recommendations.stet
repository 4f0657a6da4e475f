// The route that says which of a job's offered windows to book.
import json { Json }
import server/http { Request }
import server/verbs { Verbs }
import /src/access { Clerk }
import /src/advice
import /src/refusal { Refusal }
import /src/state { database }
import ./offers { OfferView }

pub fn add_routes(edit router: http.Router<Text>) {
  router.read("GET /jobs/:id/recommendations", recommend)
}

data RefusedOffer { offer: OfferView, reason: Refusal }

// Each list has the soonest window first.
data Recommendations is Json {
  recommended: List<OfferView> = [],
  needs_extra_staff: List<OfferView> = [],
  refused: List<RefusedOffer> = [],
}

fn recommend(_: Clerk, request: Request, id: Str) -> Recommendations {
  now = Clock.now()
  database.read(request, state => {
    var sorted = Recommendations {}
    for (offer, verdict) in advice.on_offers(state, id, now) {
      view = OfferView(offer)
      match verdict {
        :recommended => sorted.recommended.push(view)
        :needs_extra_staff => sorted.needs_extra_staff.push(view)
        :refused(reason) => sorted.refused.push(RefusedOffer { offer: view, reason })
      }
    }

    sorted
  })
}
