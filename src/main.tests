// These tests run the real server on a simulated network, disk and clock.
import json
import tasks
import server/access_test { Customer }
import server/request_search
import server/scenarios { Reply, TestClient, anonymous, as_user, kill, power_loss, start, wait }
import server/two_worlds
import ./samples { us_rules }
import ./scenes/requests {
  due, ending, hire, hire_with_id, in_march, in_may, log_in, new_load, schedule, set_role, sign_up,
  state_road,
}

pub fn with_server(scene: fn()) {
  scenarios.run(main, settings: ["ADMIN_NAME=boss", "ADMIN_PASSWORD=boss password"], scene)
}

fn post_load(
  client: TestClient,
  origin: Str,
  destination: Str,
  opens: Str,
  closes: Str,
  pay_cents: Int,
) -> Reply {
  client.post("/loads", new_load(origin, destination, opens, closes, pay_cents).finish())
}

// Three loads that lead from Reno to Boise, on to Ogden, and back.
type Board { dee: TestClient, to_boise: Text, to_ogden: Text, to_reno: Text }

fn set_up_board(name: Str = "dee") -> Board {
  dee = hire(name, :dispatcher)
  expect dee.put("/rest-rules", json.encode(us_rules)).status() == 204
  for (a, b, miles, minutes) in [
    ("reno", "boise", 420, 400),
    ("boise", "ogden", 300, 280),
    ("ogden", "reno", 550, 500),
  ] {
    expect state_road(dee, a, b, miles, minutes).status() == 204
    expect state_road(dee, b, a, miles, minutes).status() == 204
  }

  Board {
    to_boise: post_load(dee, "reno", "boise", in_march("02T08:00"), in_march("02T10:00"), 100_000)
      .text_at("id"),
    to_ogden: post_load(dee, "boise", "ogden", in_march("02T16:00"), in_march("02T20:00"), 80_000)
      .text_at("id"),
    to_reno: post_load(dee, "ogden", "reno", in_march("03T08:00"), in_march("03T16:00"), 130_000)
      .text_at("id"),
    dee,
  }
}

fn used(driving: Int, shift: Int) -> json.Writer {
  json.object()
    .put("driving_since_break", 0)
    .put("driving_in_shift", driving)
    .put("shift", shift)
    .put("work_in_cycle", shift)
}

// A driver who lives in Reno, and is there.
fn wish(
  home_by: Str = in_march("05T00:00"),
  ready_at: Str = in_march("02T08:00"),
  shift: Int = 0,
) -> json.Writer {
  json.object()
    .put("place", "reno")
    .put("ready_at", ready_at)
    .object("used_minutes", used(0, shift))
    .put("home", "reno")
    .put("home_by", home_by)
}

fn offered(driver: TestClient, take sent: json.Writer) -> List<List<Text>> {
  reply = driver.post("/offers", sent.finish())
  List.filled_by(
    reply.int_at("offers.size"),
    i => json.decode<List<Text>>(reply.json_at("offers.{i}.loads")),
  )
}

fn Board.round_trip(self) -> List<Text> { [@to_boise, @to_ogden, @to_reno] }

fn Board.statuses(self) -> List<Text> {
  @round_trip().map(id => @dee.get("/loads/{id}").text_at("status"))
}

fn claim_loads(driver: TestClient, ids: [Text], home_by: Str = in_march("05T00:00")) -> Reply {
  driver.post("/chain", wish(home_by).put("loads", copy ids).finish())
}

fn report(
  driver: TestClient,
  last_picked_up: Text?,
  place: Str,
  ready_at: Str,
  driving: Int = 0,
) -> Reply {
  sent = json.object()
    .put("last_picked_up", last_picked_up)
    .put("place", place)
    .put("ready_at", ready_at)
  driver.post("/chain/delays", sent.object("used_minutes", used(driving, driving)).finish())
}

fn ready_in(place: Str, ready_at: Str, minutes: [Int; 4]) -> json.Writer {
  hours = json.object()
    .put("driving_since_break", minutes[0])
    .put("driving_in_shift", minutes[1])
    .put("shift", minutes[2])
    .put("work_in_cycle", minutes[3])
  json.object().put("place", place).put("ready_at", in_may(ready_at)).object("used_minutes", hours)
}

// Load P goes from a to b, and load Q from b to c. Their receivers keep hours, and Ann lives in a.
type Docks { dee: TestClient, ann: TestClient, p: Text, q: Text }

fn set_up_docks(p_closes: Str = "01T18:00", has_windows: Bool = true) -> Docks {
  dee = log_in("boss")
  expect dee.put("/rest-rules", json.encode(us_rules)).status() == 204
  for (a, b, minutes) in [("a", "b", 300), ("b", "c", 240), ("c", "a", 120)] {
    expect state_road(dee, a, b, minutes, minutes).status() == 204
    expect state_road(dee, b, a, minutes, minutes).status() == 204
  }

  var p = new_load("a", "b", "2020-01-01T00:00:00Z", in_may("01T12:00"), 90_000)
  var q = new_load("b", "c", "2020-01-01T00:00:00Z", in_may("02T12:00"), 90_000)
  if has_windows {
    (p, q) = (due(p, "01T16:00", p_closes), due(q, "02T07:00", "02T10:00"))
  }

  Docks {
    ann: hire("ann", :driver),
    p: dee.post("/loads", p.finish()).text_at("id"),
    q: dee.post("/loads", q.finish()).text_at("id"),
    dee,
  }
}

fn docks_wish(
  ready_at: Str = "01T06:00",
  worked: Int = 0,
  home_by: Str = "03T00:00",
) -> json.Writer {
  ready_in("a", ready_at, [worked; 4]).put("home", "a").put("home_by", in_may(home_by))
}

// Turns a list of ids into letters, as in "PQ".
fn Docks.named(self, ids: Str) -> Text {
  json.decode<List<Text>>(ids).map(id => if id == @p { "P" } else { "Q" }).join("")
}

// A line for each offer, with its loads, its time home and its pay per day.
fn Docks.ranking(self, take sent: json.Writer) -> List<Text> {
  reply = @ann.post("/offers", sent.finish())
  List.filled_by(reply.int_at("offers.size"), i => {
    (ids, home_at) = (reply.json_at("offers.{i}.loads"), reply.text_at("offers.{i}.home_at"))
    "{@named(ids)} {home_at[8..16]} {reply.int_at("offers.{i}.cents_per_day")}"
  })
}

fn Docks.claim_both(self) -> Reply {
  @ann.post("/chain", docks_wish().put("loads", [@p, @q]).finish())
}

fn Docks.report(
  self,
  last_picked_up: Text?,
  place: Str,
  ready_at: Str,
  still_loaded: Bool = true,
) -> Reply {
  sent = ready_in(place, ready_at, [300, 300, 480, 480]).put("last_picked_up", last_picked_up)
  @ann.post("/chain/delays", sent.put("still_loaded", still_loaded).finish())
}

// Follows the pages of a list of loads, one load at a time.
fn listed(client: TestClient, status: Str) -> List<Text> {
  var ids = List<Text>(), from = ""
  loop {
    page = client.get("/loads?status={status}&limit=1&from={from}")
    for i in 0..page.int_at("loads.size") { ids.push(page.text_at("loads.{i}.id")) }
    if page.json_at("next") == "null" { return ids }
    from = page.text_at("next")
  }
}

test "ending a chain hands back what wasn't picked up, and frees the driver" with scenarios {
  with_server(() => {
    (board, ann) = (set_up_board(), hire("ann", :driver))
    _ = claim_loads(ann, board.round_trip())
    wait(23h + 30m)
    expect ann.post("/chain/end", "\{}").status() == 400
    expect ann.post("/chain/end", ending(board.to_reno)).text_at("error") == "not_yet_open"
    expect ann.post("/chain/end", ending(board.to_boise)).json_at("released")
      == json.encode([board.to_ogden, board.to_reno])

    expect board.statuses() == ["picked_up", "open", "open"]
    expect ann.get("/chain").status() == 404
      and ann.post("/chain/end", ending(none)).status() == 404
    expect claim_loads(ann, [board.to_boise]).text_at("error") == "load_taken"
    expect claim_loads(ann, [board.to_reno]).status() == 201
  })
}

test "a report that races with the end of its chain strands no load, whatever fails"
    with scenarios {
  set_time_limit(2m)
  with_server(() => {
    board = set_up_board()
    (ann, ann_id) = hire_with_id("ann", :driver)
    _ = claim_loads(ann, board.round_trip())
    wait(24h)
    replies = simulate(() => tasks.map_index(2, i => {
      if i == 0 {
        report(ann, board.to_boise, "boise", in_march("02T20:01"), driving: 660)
      } else {
        board.dee.post("/chains/{ann_id}/end", ending(none))
      }
    }))

    // At most one can work, since the ending says that nothing was picked up.
    found = (board.statuses().join(" "), ann.get("/chain").status())
    expect found is ("held held held", 200) | ("picked_up open held", 200) | ("open open open", 404)
    if replies[0].end is :status(200) { expect found.0 == "picked_up open held" }
    if replies[1].end is :status(200) { expect found.0 == "open open open" }
  })
}

test "only a dispatcher sees every chain, and ends another driver's" with scenarios {
  with_server(() => {
    (board, bo) = (set_up_board(), hire("bo", :driver))
    (ann, ann_id) = hire_with_id("ann", :driver)
    chain = claim_loads(ann, board.round_trip())
    expect bo.get("/chains").status() == 403
    expect bo.post("/chains/{ann_id}/end", ending(none)).status() == 403
    expect board.dee.get("/chains").json_at("chains") == "[{chain.body}]"

    expect set_role(board.dee, ann_id, :applicant) == 204
    expect board.dee.post("/chains/{ann_id}/end", ending(none)).int_at("released.size") == 3
    expect board.statuses() == ["open", "open", "open"]
  })
}

fn cancel(client: TestClient, id: Str) -> Reply { client.post("/loads/{id}/cancel", "") }

// The loads that a reply releases and keeps, and its chain's pay, miles and time home.
fn Docks.outcome(self, reply: Reply) -> Text {
  expect reply.status() == 200
  (released, kept) = (@named(reply.json_at("released")), @named(reply.json_at("chain.loads")))
  miles = ["loaded", "empty", "total"].map(kind => reply.json_at("chain.miles.{kind}")).join("/")
  (pay, home_at) = (reply.int_at("chain.pay_cents"), reply.text_at("chain.home_at"))
  "released [{released}], kept [{kept}], pay {pay}, miles {miles}, home {home_at[8..16]}"
}

test "a cancelled load is gone for good, and its driver keeps the other" with scenarios {
  with_server(() => {
    (board, bo) = (set_up_docks(), hire("bo", :driver))
    claimed = board.claim_both()
    reply = cancel(board.dee, board.q)
    expect board.outcome(reply)
      == "released [], kept [P], pay 90000, miles 300/300/600, home 02T08:00"
    for field in ["driver", "home", "home_by"] {
      expect reply.json_at("chain.{field}") == claimed.json_at(field)
    }

    if each(false, true) {
      kill()
      start([])
    }

    expect board.ann.get("/chain").body == reply.json_at("chain")
    expect board.dee.get("/loads/{board.q}").status() == 404
    expect cancel(board.dee, board.q).status() == 404
    expect bo.post("/chain", docks_wish().put("loads", [board.q]).finish()).text_at("error")
      == "load_missing"
    expect board.report(board.q, "c", "02T07:00").text_at("error") == "not_last_load"
    expect board.named(board.ann.post("/chain/end", ending(none)).json_at("released")) == "P"
    expect board.ranking(docks_wish()) == ["P 02T08:00 83076"]
  })
}

test "a driver whose first load is cancelled drives empty to the next" with scenarios {
  with_server(() => {
    board = set_up_docks()
    _ = board.claim_both()
    expect board.outcome(cancel(board.dee, board.p))
      == "released [], kept [Q], pay 90000, miles 240/420/660, home 02T10:00"
  })
}

test "a chain whose loads are all cancelled stays until it's ended" with scenarios {
  with_server(() => {
    board = set_up_docks()
    _ = board.claim_both()
    _ = cancel(board.dee, board.q)
    reply = cancel(board.dee, board.p)
    expect board.outcome(reply) == "released [], kept [], pay 0, miles 0/0/0, home 01T06:00"
    expect reply.json_at("chain.legs") == "[]"
    expect board.ann.get("/chain").body == reply.json_at("chain")
    expect board.ann.post("/chain/end", ending(none)).json_at("released") == "[]"
  })
}

test "a cancellation starts from the time and the hours of the last report" with scenarios {
  with_server(() => {
    board = set_up_docks()
    _ = board.claim_both()
    nothing: Text? = none
    sent = ready_in("a", "01T12:00", [180; 4]).put("last_picked_up", nothing)
    expect board.ann.post("/chain/delays", sent.finish()).status() == 200

    reply = cancel(board.dee, board.q)
    expect board.outcome(reply)
      == "released [], kept [P], pay 90000, miles 300/300/600, home 02T10:00"
    expect schedule(reply.json_at("chain.legs"))[0]
      == "a>b 300, loading 01T13:00, driving 01T18:00, unloading 01T19:00"
  })
}

test "a load that's been picked up can't be cancelled, and stays in the chain" with scenarios {
  with_server(() => {
    board = set_up_docks()
    _ = board.claim_both()
    sent = ready_in("b", "01T17:00", [0, 300, 660, 420]).put("last_picked_up", board.p)
    reported = board.ann.post("/chain/delays", sent.finish())

    refusal = cancel(board.dee, board.p)
    expect refusal.status() == 409 and refusal.text_at("error") == "not_held"
    expect board.ann.get("/chain").body == reported.json_at("chain")

    reply = cancel(board.dee, board.q)
    expect board.outcome(reply)
      == "released [], kept [], pay 90000, miles 300/300/600, home 02T08:00"
    expect board.named(reply.json_at("chain.picked_up")) == "P"
    expect board.dee.get("/loads/{board.p}").text_at("status") == "picked_up"
  })
}

test "a cancellation that's refused changes nothing" with scenarios {
  with_server(() => {
    board = set_up_docks()
    chain = board.claim_both()
    third = post_load(board.dee, "c", "a", in_may("01T00:00"), in_may("02T00:00"), 900)
    held = board.dee.get("/loads?status=held")

    expect cancel(board.ann, board.q).status() == 403
    expect cancel(board.dee, "unknown").status() == 404
    refusal = cancel(board.dee, third.text_at("id"))
    expect refusal.status() == 409 and refusal.text_at("error") == "not_held"
    expect board.dee.delete("/loads/{board.q}").text_at("error") == "load_held"

    expect board.ann.get("/chain").body == chain.body
    expect board.dee.get("/loads?status=held").body == held.body
    expect board.dee.get("/loads").json_at("loads") == "[{third.body}]"
  })
}

test "a load that's still on the truck is delivered, and as late, after another is cancelled"
    with scenarios {
  (arrival, steps, minutes_late, home_at) = each(
    ("01T14:00", "waiting 01T16:00, unloading 01T17:00", 0, "02T08:00"),
    ("01T17:45", "unloading 01T18:45", 45, "02T09:45"),
  )

  with_server(() => {
    board = set_up_docks(p_closes: "01T17:00")
    _ = board.claim_both()
    _ = board.report(board.p, "b", arrival)
    reply = cancel(board.dee, board.q)
    expect board.outcome(reply)
      == "released [], kept [], pay 90000, miles 300/300/600, home {home_at}"
    expect schedule(reply.json_at("chain.legs"))[0] == "a>b 300, {steps}"
    expect reply.text_at("chain.legs.0.steps.0.starts") == in_may(arrival)
    expect reply.int_at("chain.delivery_minutes_late") == minutes_late
  })
}

test "a cancellation uses today's roads, and releases a load that they put out of reach"
    with scenarios {
  with_server(() => {
    board = set_up_docks()
    _ = board.claim_both()
    _ = state_road(board.dee, "b", "c", 240, 2_000)
    expect board.outcome(cancel(board.dee, board.p))
      == "released [Q], kept [], pay 0, miles 0/0/0, home 01T06:00"
    expect listed(board.dee, "open") == [board.q] and listed(board.dee, "held") == []
  })
}

test "a cancellation uses today's rest rules, and takes no load for being late home"
    with scenarios {
  with_server(() => {
    board = set_up_docks()
    _ = board.claim_both()
    _ = board.dee.put("/rest-rules", json.encode(us_rules).replace(":600", ":2000"))
    reply = cancel(board.dee, board.q)
    expect board.outcome(reply)
      == "released [], kept [P], pay 90000, miles 300/300/600, home 03T07:20"
    expect reply.int_at("chain.minutes_late") == 440
  })
}

test "a cancellation starts from a time that has passed, until the next report" with scenarios {
  with_server(() => {
    (board, ann) = (set_up_board(), hire("ann", :driver))
    _ = claim_loads(ann, board.round_trip())
    wait(48h)
    reply = cancel(board.dee, board.to_ogden)
    expect reply.json_at("chain.loads") == json.encode([board.to_boise, board.to_reno])
    expect reply.text_at("chain.legs.0.steps.0.starts") == in_march("02T08:00")

    corrected = report(ann, board.to_boise, "boise", in_march("03T10:00"))
    expect corrected.json_at("chain.loads") == json.encode([board.to_reno])
    expect corrected.text_at("chain.legs.1.steps.0.starts") == in_march("03T10:00")
    expect corrected.int_at("chain.pay_cents") == 230_000
  })
}

test "a cancellation that races with a pickup is whole or nothing, whatever fails" with scenarios {
  set_time_limit(2m)
  with_server(() => {
    (board, ann, bo) = (set_up_board(), hire("ann", :driver), hire("bo", :driver))
    _ = claim_loads(ann, [board.to_boise, board.to_ogden])
    bystander = claim_loads(bo, [board.to_reno])
    wait(24h)
    replies = simulate(() => tasks.map_index(2, i => {
      if i == 0 {
        cancel(board.dee, board.to_boise)
      } else {
        report(ann, board.to_boise, "boise", in_march("02T17:00"))
      }
    }))

    (load, chain) = (board.dee.get("/loads/{board.to_boise}"), ann.get("/chain"))
    status = if load.status() == 404 { "gone" } else { load.text_at("status") }
    found = (status, chain.int_at("loads.size"), chain.int_at("pay_cents"))
    expect found is ("held", 2, 180_000) | ("picked_up", 1, 180_000) | ("gone", 1, 80_000)
    if replies[0].end is :status(200) { expect status == "gone" }
    if replies[1].end is :status(200) { expect status == "picked_up" }
    expect bystander.status() == 201 and bo.get("/chain").body == bystander.body
  })
}

test "cancellations that race in one chain don't bring back each other's load" with scenarios {
  with_server(() => {
    board = set_up_docks()
    _ = board.claim_both()
    ids = [board.p, board.q]
    replies = simulate(only: [], () => tasks.map_index(2, i => cancel(board.dee, ids[i])))
    expect replies.all(reply => reply.status() == 200)
    expect board.ann.get("/chain").int_at("pay_cents") == 0
    expect listed(board.dee, "open") == [] and listed(board.dee, "held") == []
  })
}

// Three places, two hours apart, with loads that are named by letters. P, Q and R lead from a round
// to a and have tight windows. So do W, X and Y, whose pickups have long been open.
type Circuit { dee: TestClient, ann: TestClient, ids: Map<Text, Text> }

fn set_up_circuit() -> Circuit {
  dee = log_in("boss")
  expect dee.put("/rest-rules", json.encode(us_rules)).status() == 204
  for (a, b) in [("a", "b"), ("b", "c"), ("c", "a")] {
    expect state_road(dee, a, b, 120, 120).status() == 204
    expect state_road(dee, b, a, 120, 120).status() == 204
  }

  q = new_load("b", "c", in_may("01T06:00"), in_may("01T18:00"), 90_000)
  r = new_load("c", "a", in_may("01T20:00"), in_may("01T22:00"), 90_000)
  (opens, closes) = ("2021-01-01T00:00:00Z", in_may("04T00:00"))
  var ids = Map<Text, Text>()
  for (letter, load) in [
    ("P", new_load("a", "b", in_may("01T12:00"), in_may("01T14:00"), 90_000).finish()),
    ("Q", due(q, "01T19:00", "01T20:00").finish()),
    ("R", due(r, "01T23:00", "02T01:00").finish()),
    ("W", new_load("a", "b", opens, closes, 90_000).finish()),
    ("X", new_load("b", "c", opens, closes, 90_000).finish()),
    ("Y", new_load("c", "a", opens, closes, 90_000).finish()),
  ] {
    ids[letter] = dee.post("/loads", load).text_at("id")
  }

  Circuit { dee, ann: hire("ann", :driver), ids }
}

fn Circuit.hold(self, letters: [Str], ready_at: Str = "01T06:00", home_by: Str = "03T00:00") {
  sent = docks_wish(ready_at, home_by: home_by).put("loads", letters.map(letter => @ids[letter]))
  expect @ann.post("/chain", sent.finish()).status() == 201
}

fn Circuit.cancel(self, letter: Str) -> Reply { cancel(@dee, @ids[letter]) }

fn Circuit.report(
  self,
  last_picked_up: Str?,
  place: Str,
  ready_at: Str,
  minutes: [Int; 4] = [0; 4],
) -> Reply {
  id: Text? = last_picked_up.map(letter => @ids[letter])
  @ann.post("/chain/delays", ready_in(place, ready_at, minutes).put("last_picked_up", id).finish())
}

// The loads that a reply releases and keeps, and its chain's miles and time home.
fn Circuit.outcome(self, reply: Reply) -> Text {
  expect reply.status() == 200
  (released, kept) = (@named(reply.json_at("released")), @named(reply.json_at("chain.loads")))
  miles = ["loaded", "empty", "total"].map(kind => reply.json_at("chain.miles.{kind}")).join("/")
  home_at = reply.text_at("chain.home_at")
  "released [{released}], kept [{kept}], miles {miles}, home {home_at[8..16]}"
}

fn Circuit.named(self, ids: Str) -> Text {
  letters = Map<Text, Text>.of_pairs(@ids.map((letter, id) => (id, letter)))
  json.decode<List<Text>>(ids).map(id => letters[id]).join("")
}

test "a cancellation takes no load that the chain's loading times still haul" with scenarios {
  with_server(() => {
    board = set_up_circuit()
    board.hold(["P", "Q", "R"])
    for reply in [board.cancel("P"), board.report(none, "a", "01T06:00")] {
      expect board.outcome(reply) == "released [], kept [QR], miles 240/120/360, home 02T00:00"
      expect reply.int_at("chain.pay_cents") == 180_000
    }
  })
}

test "nor does it get the driver home later than those times do" with scenarios {
  with_server(() => {
    board = set_up_circuit()
    board.hold(["P", "Q"], home_by: "01T23:00")
    reply = board.cancel("P")
    expect board.outcome(reply) == "released [], kept [Q], miles 120/240/360, home 01T22:00"
    expect reply.int_at("chain.minutes_late") == 0
  })
}

// Cy holds nothing at first, so that her claims get as far as the loads.
fn probe(cy: TestClient, board: Board, rival_id: Str) {
  expect offered(cy, wish()) == [[board.to_reno]]
  expect claim_loads(cy, [board.to_boise]).text_at("error") == "load_taken"
  expect claim_loads(cy, [board.to_ogden, board.to_reno]).text_at("error") == "load_taken"
  expect claim_loads(cy, [board.to_reno]).status() == 201
  expect report(cy, board.to_boise, "boise", in_march("02T17:00")).text_at("error")
    == "not_last_load"
  expect cy.post("/chain/end", ending(board.to_ogden)).text_at("error") == "not_last_load"
  expect cy.post("/chains/{rival_id}/end", ending(none)).status() == 403
}

test "a driver can't tell who holds a load, or which loads are in one chain" with scenarios {
  set_time_limit(5m)
  two_worlds.run(with_server, worlds => {
    (board, bo, cy) = (set_up_board(), hire("bo", :driver), hire("cy", :driver))
    (ann, ann_id) = hire_with_id("ann", :driver)
    _ = worlds.secretly_either(
      owner: board.dee,
      outsiders: [cy, anonymous()],
      () => claim_loads(ann, [board.to_boise, board.to_ogden]),
      () => {
        _ = claim_loads(bo, [board.to_boise])
        claim_loads(ann, [board.to_ogden], home_by: in_march("09T00:00"))
      },
    )

    probe(cy, board, ann_id)
    worlds.also_get(["/loads?status=held", "/loads?status=held&limit=1"])
  })
}

test "a driver can't tell who picked a load up, or how late they are" with scenarios {
  set_time_limit(5m)
  two_worlds.run(with_server, worlds => {
    (board, bo, cy) = (set_up_board(), hire("bo", :driver), hire("cy", :driver))
    (ann, ann_id) = hire_with_id("ann", :driver)
    wait(23h + 30m)
    _ = worlds.secretly_either(
      owner: board.dee,
      outsiders: [cy, anonymous()],
      () => {
        _ = claim_loads(ann, [board.to_boise, board.to_ogden])
        report(ann, board.to_boise, "boise", in_march("02T17:00"))
      },
      () => {
        _ = claim_loads(bo, [board.to_boise, board.to_ogden])
        report(bo, board.to_boise, "boise", in_march("02T20:00"), driving: 660)
      },
    )

    probe(cy, board, ann_id)
    worlds.also_get(["/loads?status=picked_up", "/loads?status=held&limit=1"])
  })
}

// One driver with a chain, and a dispatcher. The next two tests find each route by themselves. If
// one of them can't make a request work, send that route one here.
fn set_up_customer(name: Str) -> Customer {
  (board, driver) = (set_up_board("{name}-dispatcher"), hire(name, :driver))
  timed = new_load("reno", "boise", in_march("01T08:00"), in_march("02T10:00"), 900)
    .put("delivery_opens", in_march("02T18:00"))
    .put("delivery_closes", in_march("03T12:00"))
  expect board.dee.post("/loads", timed.finish()).status() == 201

  _ = driver.post("/offers", wish().finish())
  _ = claim_loads(driver, board.round_trip())
  nothing: Text? = none
  delay =
    json.object().put("last_picked_up", nothing).put("still_loaded", false).put("place", "reno")
  _ = driver.post(
    "/chain/delays",
    delay.put("ready_at", in_march("02T10:01")).object("used_minutes", used(0, 0)).finish(),
  )
  _ = driver.post("/chain/end", ending(none))
  unwanted = post_load(board.dee, "ogden", "reno", in_march("03T08:00"), in_march("03T16:00"), 900)
    .text_at("id")
  _ = claim_loads(driver, [board.to_boise, board.to_ogden, unwanted])
  expect cancel(board.dee, unwanted).status() == 200

  _ = state_road(board.dee, name, "reno", 10, 10)
  _ = board.dee.delete("/roads/{name}/reno")
  _ = state_road(board.dee, name, "reno", 10, 10)

  (spare, logged_out) = (log_in(name), log_in(name))
  expect logged_out.post("/logout", "").status() == 204
  Customer {
    people: [driver],
    leavers: [(spare, spare.new_request("POST", "/logout", ""))],
    refused: [
      (logged_out, "/* except /join /login /healthz"),
      (sign_up("{name}-applicant"), "/* except /join /login /logout /healthz"),
    ],
    staff: [board.dee],
    staff_only: [
      "/chains/*", "/members/*", "POST /loads", "DELETE /loads/*", "POST /roads", "DELETE /roads/*",
      "PUT /rest-rules", "POST /loads/*",
    ],
  }
}

test "each route keeps drivers apart" with scenarios {
  set_time_limit(5m)

  // Every driver sees the one board, and may claim any open load on it.
  access_test.run(with_server, set_up_customer, [
    :shared("GET /loads/*"),
    :shared("GET /roads"),
    :shared("GET /rest-rules"),
    :shared_reply("POST /offers"),
    :shared("POST /chain"),
    :shared_table("loads"),
  ])
}

// This sends thousands of generated requests, and fails if one breaks a rule in state.stet, causes
// a panic or gets a 500.
test "no sequence of requests breaks a rule" (seed: request_search.Seed) with scenarios {
  set_time_limit(2m)
  request_search.run(with_server, seed, set_up_customer)
}
