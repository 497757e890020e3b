// The routes for posting loads, and for looking at the board.
import error
import json { Json }
import time
import server/http { Created, Reply, Request, Response }
import server/verbs { Verbs }
import /src/access { Dispatcher, Driver }
import /src/clock { Minute, SentTime }
import /src/loads { DockMinutes, Pay, Posting, Stage, Terms, Window }
import /src/roads { Place }
import /src/state { State, database }
import ./paging { PageSize }

pub fn add_routes(edit router: http.Router<Text>) {
  router.write("POST /loads", post)
  router.read("GET /loads", list)
  router.read("GET /loads/:id", show)
  router.write("DELETE /loads/:id", remove)
}

data NewLoad is Json {
  origin: Place,
  destination: Place,
  pickup_opens: SentTime,
  pickup_closes: SentTime,
  delivery_opens: SentTime?,
  delivery_closes: SentTime?,
  loading_minutes: DockMinutes = 0,
  unloading_minutes: DockMinutes = 0,
  pay_cents: Pay,
}

spec fn is_between(minute: Int, opens: SentTime, closes: SentTime) -> Bool {
  opens.moment().micros() <= minute * 60_000_000 <= closes.moment().micros()
}

spec fn has_no_minute(opens: SentTime, closes: SentTime) -> Bool {
  every minute: Int { not is_between(minute, opens, closes) }
}

// The terms are as they were posted, and each window has just the whole minutes of the posted one.
spec fn NewLoad.is_read_as(self, terms: Terms) -> Bool {
  terms.origin == @origin
    and terms.destination == @destination
    and terms.loading_minutes == @loading_minutes
    and terms.unloading_minutes == @unloading_minutes
    and terms.pay_cents == @pay_cents
    and every minute: Int {
      (terms.pickup_opens <= minute <= terms.pickup_closes)
        == is_between(minute, @pickup_opens, @pickup_closes)
    }
    and match (@delivery_opens, @delivery_closes, terms.delivery) {
      (none, none, none) => true
      (some(opens), some(closes), some(window)) => every minute: Int {
        (window.opens <= minute <= window.closes) == is_between(minute, opens, closes)
      }
      else => false
    }
}

fn NewLoad.terms(self) -> Terms {
  claim if succeeds { @is_read_as(result) }
  claim if fails {
    has_no_minute(@pickup_opens, @pickup_closes) or match (@delivery_opens, @delivery_closes) {
      (none, none) => false
      (some(opens), some(closes)) => has_no_minute(opens, closes)
      else => true
    }
  }

  pickup_opens = clock.round_up(@pickup_opens.moment())
  pickup_closes = clock.round_down(@pickup_closes.moment())
  error.check(pickup_opens <= pickup_closes, "the pickup window is empty", code: "empty_window")
  Terms {
    origin: @origin,
    destination: @destination,
    pickup_opens,
    pickup_closes,
    loading_minutes: @loading_minutes,
    unloading_minutes: @unloading_minutes,
    pay_cents: @pay_cents,
    delivery: @delivery_window(),
  }
}

fn NewLoad.delivery_window(self) -> Window? {
  if @delivery_opens is none and @delivery_closes is none { return none }
  first = error.check_field("delivery_opens", @delivery_opens, "is needed with delivery_closes")
  last = error.check_field("delivery_closes", @delivery_closes, "is needed with delivery_opens")
  (opens, closes) = (clock.round_up(first.moment()), clock.round_down(last.moment()))
  error.check(opens <= closes, "the delivery window is empty", code: "empty_window")
  Window { opens, closes }
}

pub data LoadView is Json {
  id: Text,
  status: Stage,
  driver: Text?,
  origin: Place,
  destination: Place,
  pickup_opens: time.Timestamp,
  pickup_closes: time.Timestamp,
  delivery_opens: time.Timestamp?,
  delivery_closes: time.Timestamp?,
  loading_minutes: Int,
  unloading_minutes: Int,
  pay_cents: Int,
}

fn view(id: Str, posting: Posting, shows_driver: Bool) -> LoadView {
  claim result.id == id and result.shows(posting, shows_driver)

  terms = posting.terms
  LoadView {
    id,
    status: posting.status.stage(),
    driver: if shows_driver { posting.status.driver() } else { none },
    origin: terms.origin,
    destination: terms.destination,
    pickup_opens: clock.timestamp(terms.pickup_opens),
    pickup_closes: clock.timestamp(terms.pickup_closes),
    delivery_opens: terms.delivery.map(window => clock.timestamp(window.opens)),
    delivery_closes: terms.delivery.map(window => clock.timestamp(window.closes)),
    loading_minutes: terms.loading_minutes,
    unloading_minutes: terms.unloading_minutes,
    pay_cents: terms.pay_cents,
  }
}

// A new field won't compile until this says what it shows.
pub spec fn LoadView.shows(self, posting: Posting, shows_driver: Bool) -> Bool {
  LoadView {
    id: _,
    status,
    driver,
    origin,
    destination,
    pickup_opens,
    pickup_closes,
    delivery_opens,
    delivery_closes,
    loading_minutes,
    unloading_minutes,
    pay_cents,
  } = self

  terms = posting.terms
  status == posting.status.stage()
    and (if shows_driver { driver == posting.status.driver() } else { driver is none })
    and origin == terms.origin
    and destination == terms.destination
    and clock.shows(pickup_opens, terms.pickup_opens)
    and clock.shows(pickup_closes, terms.pickup_closes)
    and shows_any(delivery_opens, terms.delivery?.opens)
    and shows_any(delivery_closes, terms.delivery?.closes)
    and loading_minutes == terms.loading_minutes
    and unloading_minutes == terms.unloading_minutes
    and pay_cents == terms.pay_cents
}

spec fn shows_any(stamp: time.Timestamp?, minute: Minute?) -> Bool {
  if minute is some(it) { stamp is some(shown) and clock.shows(shown, it) } else { stamp is none }
}

fn post(caller: Dispatcher, request: Request, new: NewLoad) -> Response {
  claim before add_load(terms: saved) { new.is_read_as(saved) }

  terms = new.terms()
  database.write(request, caller, (state, tx) => {
    id = tx.new_id()
    posting = add_load(edit state, id, terms, clock.round_up(tx.now))
    Created(view(id, posting, shows_driver: true)).respond()
  })
}

fn add_load(edit state: State, id: Str, terms: Terms, now: Minute) -> Posting {
  claim succeeds
    == (now <= terms.pickup_closes
      and (old state.roads).row((terms.origin, terms.destination)) is some(road)
      and if terms.delivery is some(window) {
        terms.pickup_opens + terms.loading_minutes + road.minutes <= window.closes
          and now <= window.closes
      })

  claim if succeeds {
    state.loads.row(id) == result and result == Posting { terms, status: :open }
  }

  if terms.pickup_closes < now {
    fail error.conflict("the pickup window has already closed", code: "window_closed")
  }

  road = state.roads.get((terms.origin, terms.destination)) else fail error.conflict(
    "no road is stated from the origin to the destination",
    code: "no_road",
  )

  if terms.minutes_late(terms.pickup_opens + terms.loading_minutes + road.minutes) > 0 {
    fail error.conflict("the delivery window closes too soon to be met", code: "cannot_deliver")
  }

  if terms.minutes_late(now) > 0 {
    fail error.conflict("the delivery window has already closed", code: "window_closed")
  }

  posting = Posting { terms, status: :open }
  state.loads.insert(id, posting)
  posting
}

data LoadQuery is http.Query { status: Stage = :open, from: Text = "", limit: PageSize = 50 }

data LoadPage { loads: List<LoadView>, next: Text? }
LoadPage is Json { writes_null = true }

fn list(driver: Driver, request: Request, query: LoadQuery) -> LoadPage {
  shows_driver = access.sees_who_has_loads(driver)
  database.read(request, state => answer_list(state, query, shows_driver))
}

fn answer_list(state: State, query: LoadQuery, shows_driver: Bool) -> LoadPage {
  claim every listed in result.loads {
    state.loads.row(listed.id) is some(posting) and listed.shows(posting, shows_driver)
  }

  rows = state.loads.all_by(it => it.stage).under(query.status.name)
  page = rows.page(query.from, query.limit, (id, posting) => (id, posting))
  views = page.items.map(((id, posting)) => view(id, posting, shows_driver))
  LoadPage { loads: views, next: page.next }
}

fn show(driver: Driver, id: Str) -> LoadView {
  answer_show(database.state(), id, access.sees_who_has_loads(driver))
}

pub fn answer_show(state: State, id: Str, shows_driver: Bool) -> LoadView {
  view(id, error.found(state.loads.get(id)), shows_driver)
}

fn remove(caller: Dispatcher, request: Request, id: Str) -> Response {
  database.write(request, caller, (state, _) => {
    if not state.may_remove(id, error.found(state.loads.get(id))) {
      fail error.conflict("a driver holds this load", code: "load_held")
    }

    state.loads.remove(id)
    http.empty(204)
  })
}
