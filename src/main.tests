// A scene runs the real server on a simulated network, disk and clock. The two here try every
// route, and src/scenes/ has a file of them for each topic.
import server/access_test { Customer }
import server/request_search
import server/scenarios
import ./scenes/boards { set_up_round_trip }
import ./scenes/requests { in_march, log_in, new_load, sign_up, state_road }

pub fn with_server(scene: fn()) {
  scenarios.run(main, settings: ["ADMIN_NAME=boss", "ADMIN_PASSWORD=boss password"], scene)
}

// One driver with a chain, and a dispatcher. The next two tests find each route by themselves. If
// one of them can't make a request work, send that route one here.
fn set_up_customer(name: Str) -> Customer {
  var board = set_up_round_trip(driver: name)
  timed = new_load("reno", "boise", in_march("01T08:00"), in_march("02T10:00"), 900)
    .put("delivery_opens", in_march("02T18:00"))
    .put("delivery_closes", in_march("03T12:00"))
  board.add_load("T", timed)

  _ = board.search()
  _ = board.claim_loads("PQR")
  _ = board.report(none, "reno", in_march("02T10:01"), still_loaded: false)
  _ = board.end(none)
  board.add_load("U", new_load("ogden", "reno", in_march("03T08:00"), in_march("03T16:00"), 900))
  _ = board.claim_loads("PQU")
  expect board.cancel("U").status() == 200

  _ = state_road(board.dee, name, "reno", 10, 10)
  _ = board.dee.delete("/roads/{name}/reno")
  _ = state_road(board.dee, name, "reno", 10, 10)

  (spare, logged_out) = (log_in(name), log_in(name))
  expect logged_out.post("/logout", "").status() == 204
  Customer {
    people: [board.ann],
    leavers: [(spare, spare.new_request("POST", "/logout", ""))],
    refused: [
      (logged_out, "/* except /join /login /healthz"),
      (sign_up("{name}-applicant"), "/* except /join /login /logout /healthz"),
    ],
    staff: [board.dee],
    staff_only: [
      "/chains/*", "/members/*", "POST /loads", "DELETE /loads/*", "POST /roads", "DELETE /roads/*",
      "PUT /rest-rules", "POST /loads/*",
    ],
  }
}

test "each route keeps drivers apart" with scenarios {
  set_time_limit(5m)

  // Every driver sees the one board, and may claim any open load on it.
  access_test.run(with_server, set_up_customer, [
    :shared("GET /loads/*"),
    :shared("GET /roads"),
    :shared("GET /rest-rules"),
    :shared_reply("POST /offers"),
    :shared("POST /chain"),
    :shared_table("loads"),
  ])
}

// This sends thousands of generated requests, and fails if one breaks a rule in state.stet, causes
// a panic or gets a 500.
test "no sequence of requests breaks a rule" (seed: request_search.Seed) with scenarios {
  set_time_limit(2m)
  request_search.run(with_server, seed, set_up_customer)
}
