// Proves that a driver learns nothing of another's chain, or of who has a load. Each function sends
// one request to two states that differ only in those, and compares the answers, refusals included.
// Nothing calls this code. Add a function for each new route that a driver may use.
import error
import /src/state { State }
import ./chain_routes { Delay, Ending, NewChain, answer_claim, answer_delay, answer_ending }
import ./inputs { SentWish }
import ./load_routes
import ./offer_routes { OfferCount, answer_search }

// All that a driver may know is the same in both: the roads, the rest rules, their own chain, and
// each load's terms and whether it's open, held or picked up.
pub spec fn look_alike(a: State, b: State, driver: Str) -> Bool {
  identical(a.roads, b.roads)
    and a.rest_rules == b.rest_rules
    and a.chains.row(driver) == b.chains.row(driver)
    and every id: Text {
      a.loads.row(id)?.terms == b.loads.row(id)?.terms
        and a.loads.row(id)?.status.stage() == b.loads.row(id)?.status.stage()
    }
}

type Outcome<T> = replied(T) | refused(error.Error)

fn outcome<T>(answer: fn() -> T fails error.Error) -> Outcome<T> {
  :replied(answer() catch refusal { return :refused(refusal) })
}

pub fn own_chain_tells_nothing(a: State, b: State, driver: Str) -> ProofOnly<Bool> fails nothing {
  proved require look_alike(a, b, driver)
  claim result

  first = outcome(() => chain_routes.answer_show(a, driver))
  second = outcome(() => chain_routes.answer_show(b, driver))
  proof_only(identical(first, second))
}

pub fn load_tells_nothing(a: State, b: State, driver: Str, id: Str) -> ProofOnly<Bool>
    fails nothing {
  proved require look_alike(a, b, driver)
  claim result

  first = outcome(() => load_routes.answer_show(a, id, shows_driver: false))
  second = outcome(() => load_routes.answer_show(b, id, shows_driver: false))
  proof_only(identical(first, second))
}

pub fn search_tells_nothing(
  a: State,
  b: State,
  driver: Str,
  sent: SentWish,
  limit: OfferCount,
  now: Moment,
) -> ProofOnly<Bool> fails nothing {
  proved require look_alike(a, b, driver)
  claim result

  earliest = sent.wish(now).start.standing.time
  (open_in_a, open_in_b) = (a.open_loads(earliest), b.open_loads(earliest))
  proof same_members_sorted(open_in_a, open_in_b, (x, y) => x.comes_before(y))

  first = outcome(() => answer_search(a, sent, limit, now))
  second = outcome(() => answer_search(b, sent, limit, now))
  proof_only(identical(first, second))
}

// After each write the states still look alike, so no series of requests tells them apart either.
pub fn claim_tells_nothing(
  edit a: State,
  edit b: State,
  driver: Str,
  sent: NewChain,
  now: Moment,
) -> ProofOnly<Bool> fails nothing {
  proved require look_alike(a, b, driver)
  claim result

  prove every id in sent.loads { a.listing(id) == b.listing(id) }
  prove identical(sent.loads.map(id => a.listing(id)), sent.loads.map(id => b.listing(id)))
  first = outcome(() => answer_claim(edit a, driver, sent, now))
  second = outcome(() => answer_claim(edit b, driver, sent, now))
  prove (first is :replied(_)) == (second is :replied(_))
  prove identical(first, second)
  proof_only(identical(first, second) and look_alike(a, b, driver))
}

pub fn delay_tells_nothing(
  edit a: State,
  edit b: State,
  driver: Str,
  sent: Delay,
  now: Moment,
) -> ProofOnly<Bool> fails nothing {
  proved require look_alike(a, b, driver)
  claim result

  first = outcome(() => answer_delay(edit a, driver, sent, now))
  second = outcome(() => answer_delay(edit b, driver, sent, now))
  proof_only(identical(first, second) and look_alike(a, b, driver))
}

pub fn ending_tells_nothing(
  edit a: State,
  edit b: State,
  driver: Str,
  sent: Ending,
  now: Moment,
) -> ProofOnly<Bool> fails nothing {
  proved require look_alike(a, b, driver)
  claim result

  first = outcome(() => answer_ending(edit a, driver, sent, now))
  second = outcome(() => answer_ending(edit b, driver, sent, now))
  proof_only(identical(first, second) and look_alike(a, b, driver))
}
