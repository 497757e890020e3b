// The route by which a driver asks for work.
import json { Json }
import server/http { Request }
import server/verbs { Verbs }
import /src/access { Driver }
import /src/holding
import /src/state { State, database }
import ./inputs { SentWish }
import ./views { OfferView }

pub fn add_routes(edit router: http.Router<Text>) { router.read("POST /offers", find) }

pub type OfferCount = Int where 1 <= it <= 50
data OfferQuery is http.Query { limit: OfferCount = 10 }
pub data OfferList is Json { offers: List<OfferView>, is_complete: Bool }

fn find(_: Driver, request: Request, query: OfferQuery, sent: SentWish) -> OfferList {
  now = Clock.now()
  database.read(request, state => answer_search(state, sent, query.limit, now))
}

pub fn answer_search(state: State, sent: SentWish, limit: OfferCount, now: Moment) -> OfferList {
  claim before holding.find_offers(wish: asked) { sent.is_read_as(asked, now) }
  claim if succeeds {
    found = holding.find_offers(state, sent.wish(now), limit).offers
    result.offers.size == found.size and every i, view in result.offers { view.shows(found[i]) }
  }

  claim if succeeds {
    every view in result.offers { view.home_at.moment() <= sent.home_by.moment() }
  }

  found = holding.find_offers(state, sent.wish(now), limit)
  OfferList {
    offers: found.offers.map(offer => views.offer_view(offer)),
    is_complete: found.is_complete,
  }
}
