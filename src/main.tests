// These tests run the real server on a simulated network, disk and clock.
import json
import tasks
import server/access_test { Customer }
import server/request_search
import server/scenarios { Reply, TestClient, anonymous, as_user, kill, power_loss, start, wait }
import server/two_worlds
import ./samples { us_rules }
import ./scenes/requests {
  due, ending, hire, hire_with_id, in_march, in_may, log_in, new_load, schedule, set_role, sign_up,
  state_road,
}

pub fn with_server(scene: fn()) {
  scenarios.run(main, settings: ["ADMIN_NAME=boss", "ADMIN_PASSWORD=boss password"], scene)
}

fn post_load(
  client: TestClient,
  origin: Str,
  destination: Str,
  opens: Str,
  closes: Str,
  pay_cents: Int,
) -> Reply {
  client.post("/loads", new_load(origin, destination, opens, closes, pay_cents).finish())
}

// Three loads that lead from Reno to Boise, on to Ogden, and back.
type Board { dee: TestClient, to_boise: Text, to_ogden: Text, to_reno: Text }

fn set_up_board(name: Str = "dee") -> Board {
  dee = hire(name, :dispatcher)
  expect dee.put("/rest-rules", json.encode(us_rules)).status() == 204
  for (a, b, miles, minutes) in [
    ("reno", "boise", 420, 400),
    ("boise", "ogden", 300, 280),
    ("ogden", "reno", 550, 500),
  ] {
    expect state_road(dee, a, b, miles, minutes).status() == 204
    expect state_road(dee, b, a, miles, minutes).status() == 204
  }

  Board {
    to_boise: post_load(dee, "reno", "boise", in_march("02T08:00"), in_march("02T10:00"), 100_000)
      .text_at("id"),
    to_ogden: post_load(dee, "boise", "ogden", in_march("02T16:00"), in_march("02T20:00"), 80_000)
      .text_at("id"),
    to_reno: post_load(dee, "ogden", "reno", in_march("03T08:00"), in_march("03T16:00"), 130_000)
      .text_at("id"),
    dee,
  }
}

fn used(driving: Int, shift: Int) -> json.Writer {
  json.object()
    .put("driving_since_break", 0)
    .put("driving_in_shift", driving)
    .put("shift", shift)
    .put("work_in_cycle", shift)
}

// A driver who lives in Reno, and is there.
fn wish(
  home_by: Str = in_march("05T00:00"),
  ready_at: Str = in_march("02T08:00"),
  shift: Int = 0,
) -> json.Writer {
  json.object()
    .put("place", "reno")
    .put("ready_at", ready_at)
    .object("used_minutes", used(0, shift))
    .put("home", "reno")
    .put("home_by", home_by)
}

fn offered(driver: TestClient, take sent: json.Writer) -> List<List<Text>> {
  reply = driver.post("/offers", sent.finish())
  List.filled_by(
    reply.int_at("offers.size"),
    i => json.decode<List<Text>>(reply.json_at("offers.{i}.loads")),
  )
}

fn Board.round_trip(self) -> List<Text> { [@to_boise, @to_ogden, @to_reno] }

fn claim_loads(driver: TestClient, ids: [Text], home_by: Str = in_march("05T00:00")) -> Reply {
  driver.post("/chain", wish(home_by).put("loads", copy ids).finish())
}

fn report(
  driver: TestClient,
  last_picked_up: Text?,
  place: Str,
  ready_at: Str,
  driving: Int = 0,
) -> Reply {
  sent = json.object()
    .put("last_picked_up", last_picked_up)
    .put("place", place)
    .put("ready_at", ready_at)
  driver.post("/chain/delays", sent.object("used_minutes", used(driving, driving)).finish())
}

fn cancel(client: TestClient, id: Str) -> Reply { client.post("/loads/{id}/cancel", "") }

// Cy holds nothing at first, so that her claims get as far as the loads.
fn probe(cy: TestClient, board: Board, rival_id: Str) {
  expect offered(cy, wish()) == [[board.to_reno]]
  expect claim_loads(cy, [board.to_boise]).text_at("error") == "load_taken"
  expect claim_loads(cy, [board.to_ogden, board.to_reno]).text_at("error") == "load_taken"
  expect claim_loads(cy, [board.to_reno]).status() == 201
  expect report(cy, board.to_boise, "boise", in_march("02T17:00")).text_at("error")
    == "not_last_load"
  expect cy.post("/chain/end", ending(board.to_ogden)).text_at("error") == "not_last_load"
  expect cy.post("/chains/{rival_id}/end", ending(none)).status() == 403
}

test "a driver can't tell who holds a load, or which loads are in one chain" with scenarios {
  set_time_limit(5m)
  two_worlds.run(with_server, worlds => {
    (board, bo, cy) = (set_up_board(), hire("bo", :driver), hire("cy", :driver))
    (ann, ann_id) = hire_with_id("ann", :driver)
    _ = worlds.secretly_either(
      owner: board.dee,
      outsiders: [cy, anonymous()],
      () => claim_loads(ann, [board.to_boise, board.to_ogden]),
      () => {
        _ = claim_loads(bo, [board.to_boise])
        claim_loads(ann, [board.to_ogden], home_by: in_march("09T00:00"))
      },
    )

    probe(cy, board, ann_id)
    worlds.also_get(["/loads?status=held", "/loads?status=held&limit=1"])
  })
}

test "a driver can't tell who picked a load up, or how late they are" with scenarios {
  set_time_limit(5m)
  two_worlds.run(with_server, worlds => {
    (board, bo, cy) = (set_up_board(), hire("bo", :driver), hire("cy", :driver))
    (ann, ann_id) = hire_with_id("ann", :driver)
    wait(23h + 30m)
    _ = worlds.secretly_either(
      owner: board.dee,
      outsiders: [cy, anonymous()],
      () => {
        _ = claim_loads(ann, [board.to_boise, board.to_ogden])
        report(ann, board.to_boise, "boise", in_march("02T17:00"))
      },
      () => {
        _ = claim_loads(bo, [board.to_boise, board.to_ogden])
        report(bo, board.to_boise, "boise", in_march("02T20:00"), driving: 660)
      },
    )

    probe(cy, board, ann_id)
    worlds.also_get(["/loads?status=picked_up", "/loads?status=held&limit=1"])
  })
}

// One driver with a chain, and a dispatcher. The next two tests find each route by themselves. If
// one of them can't make a request work, send that route one here.
fn set_up_customer(name: Str) -> Customer {
  (board, driver) = (set_up_board("{name}-dispatcher"), hire(name, :driver))
  timed = new_load("reno", "boise", in_march("01T08:00"), in_march("02T10:00"), 900)
    .put("delivery_opens", in_march("02T18:00"))
    .put("delivery_closes", in_march("03T12:00"))
  expect board.dee.post("/loads", timed.finish()).status() == 201

  _ = driver.post("/offers", wish().finish())
  _ = claim_loads(driver, board.round_trip())
  nothing: Text? = none
  delay =
    json.object().put("last_picked_up", nothing).put("still_loaded", false).put("place", "reno")
  _ = driver.post(
    "/chain/delays",
    delay.put("ready_at", in_march("02T10:01")).object("used_minutes", used(0, 0)).finish(),
  )
  _ = driver.post("/chain/end", ending(none))
  unwanted = post_load(board.dee, "ogden", "reno", in_march("03T08:00"), in_march("03T16:00"), 900)
    .text_at("id")
  _ = claim_loads(driver, [board.to_boise, board.to_ogden, unwanted])
  expect cancel(board.dee, unwanted).status() == 200

  _ = state_road(board.dee, name, "reno", 10, 10)
  _ = board.dee.delete("/roads/{name}/reno")
  _ = state_road(board.dee, name, "reno", 10, 10)

  (spare, logged_out) = (log_in(name), log_in(name))
  expect logged_out.post("/logout", "").status() == 204
  Customer {
    people: [driver],
    leavers: [(spare, spare.new_request("POST", "/logout", ""))],
    refused: [
      (logged_out, "/* except /join /login /healthz"),
      (sign_up("{name}-applicant"), "/* except /join /login /logout /healthz"),
    ],
    staff: [board.dee],
    staff_only: [
      "/chains/*", "/members/*", "POST /loads", "DELETE /loads/*", "POST /roads", "DELETE /roads/*",
      "PUT /rest-rules", "POST /loads/*",
    ],
  }
}

test "each route keeps drivers apart" with scenarios {
  set_time_limit(5m)

  // Every driver sees the one board, and may claim any open load on it.
  access_test.run(with_server, set_up_customer, [
    :shared("GET /loads/*"),
    :shared("GET /roads"),
    :shared("GET /rest-rules"),
    :shared_reply("POST /offers"),
    :shared("POST /chain"),
    :shared_table("loads"),
  ])
}

// This sends thousands of generated requests, and fails if one breaks a rule in state.stet, causes
// a panic or gets a 500.
test "no sequence of requests breaks a rule" (seed: request_search.Seed) with scenarios {
  set_time_limit(2m)
  request_search.run(with_server, seed, set_up_customer)
}
