// The route by which a driver asks for work.
import json { Json }
import server/http { Request }
import server/verbs { Verbs }
import /src/access { Driver }
import /src/holding
import /src/state { database }
import ./inputs { SentWish }
import ./views { OfferView }

pub fn add_routes(edit router: http.Router<Text>) { router.read("POST /offers", find) }

type OfferCount = Int where 1 <= it <= 50
data OfferQuery is http.Query { limit: OfferCount = 10 }
data OfferList is Json { offers: List<OfferView>, is_complete: Bool }

fn find(_: Driver, request: Request, query: OfferQuery, sent: SentWish) -> OfferList {
  claim before holding.find_offers(wish: asked) {
    last Clock.now returned now and sent.is_read_as(asked, now)
  }

  wish = sent.wish(Clock.now())
  database.read(request, state => {
    found = holding.find_offers(state, wish, query.limit)
    OfferList {
      offers: found.offers.map(offer => views.offer_view(offer)),
      is_complete: found.is_complete,
    }
  })
}
