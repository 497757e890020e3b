// Delay reports from a truck that still has its load on.
import server/scenarios { kill, start, wait }
import /src/main { with_server }
import ./boards { Board, set_up_docks, set_up_round_trip }
import ./requests { Used, in_march, in_may, new_load, schedule }

with scenarios

const at_dock: Used = [300, 300, 480, 480]

test "a report with the load still on schedules its wait and its unloading" {
  with_server(() => {
    board = set_up_docks()
    expect not board.claim_loads("PQ").contains("delivery_minutes_late")
    reply = board.report("P", "b", in_may("01T14:00"), at_dock, still_loaded: true)
    expect schedule(reply.json_at("chain.legs"))[0]
      == "a>b 300, waiting 01T16:00, unloading 01T17:00"
    expect reply.text_at("chain.legs.0.steps.0.starts") == in_may("01T14:00")
    expect reply.text_at("chain.legs.0.load") == board.id("P")
    expect board.statuses("PQ") == "picked_up held"
    expect reply.int_at("chain.delivery_minutes_late") == 0
    expect board.outcome(reply)
      == "released [], kept [Q], pay 180000, miles 540/120/660, home 02T11:00"
  })
}

test "a truck that's late is unloaded on arrival, and its chain says how late" {
  with_server(() => {
    board = set_up_docks()
    _ = board.claim_loads("PQ")
    _ = board.report("P", "b", in_may("01T14:00"), at_dock, still_loaded: true)
    reply = board.report("P", "b", in_may("01T18:45"), at_dock, still_loaded: true)
    expect schedule(reply.json_at("chain.legs"))[0] == "a>b 300, unloading 01T19:45"
    expect reply.text_at("chain.legs.0.steps.0.starts") == in_may("01T18:45")
    expect reply.int_at("chain.delivery_minutes_late") == 45
    expect board.outcome(reply)
      == "released [Q], kept [], pay 90000, miles 300/300/600, home 02T10:45"
    expect board.statuses("PQ") == "picked_up open"

    expect board.dee.get("/chains").json_at("chains.0") == reply.json_at("chain")
    kill()
    start([])
    expect board.dee.get("/chains").json_at("chains.0") == reply.json_at("chain")
  })
}

test "a truck that gets there in the window's last minute isn't late" {
  with_server(() => {
    board = set_up_docks()
    _ = board.claim_loads("PQ")
    _ = board.report("P", "b", in_may("01T14:00"), at_dock, still_loaded: true)
    reply = board.report("P", "b", in_may("01T18:00"), at_dock, still_loaded: true)
    expect reply.int_at("chain.delivery_minutes_late") == 0 and reply.json_at("released") == "[]"
    expect reply.text_at("chain.home_at") == in_may("02T13:00")
  })
}

test "a past arrival with the load still on means now, and may show as late" {
  with_server(() => {
    var board = set_up_round_trip()
    timed = new_load("reno", "boise", in_march("02T08:00"), in_march("02T10:00"), 900)
      .put("delivery_opens", in_march("02T15:00"))
      .put("delivery_closes", in_march("02T16:00"))
    board.add_load("T", timed)
    expect board.claim_loads("T").status() == 201

    wait(31h + 59m)  // It's now almost 17:00.
    reply = board.report("T", "boise", in_march("02T15:40"), [0, 400, 460, 460], still_loaded: true)
    expect reply.int_at("chain.delivery_minutes_late") == 60
  })
}

test "each report replaces the last, whether or not the load has a window" {
  has_windows = each(true, false)
  with_server(() => {
    (board, time) = (set_up_docks(has_windows: has_windows), in_may("01T17:00"))
    _ = board.claim_loads("PQ")
    empty = board.report("P", "b", time, at_dock, still_loaded: false)
    expect schedule(empty.json_at("chain.legs"))[0] == "a>b 300"
    expect not empty.contains("delivery_minutes_late")

    loaded = board.report("P", "b", time, at_dock, still_loaded: true)
    expect schedule(loaded.json_at("chain.legs"))[0] == "a>b 300, unloading 01T18:00"
    expect loaded.int_at("chain.delivery_minutes_late") == 0
    expect board.report("P", "b", time, at_dock, still_loaded: false).body == empty.body
  })
}

fn expect_not_at_delivery(board: Board, last_picked_up: Str?, place: Str) {
  before = (board.ann.get("/chain").body, board.statuses("PQ"))
  refusal = board.report(last_picked_up, place, in_may("01T14:00"), at_dock, still_loaded: true)
  expect refusal.status() == 409 and refusal.text_at("error") == "not_at_delivery"
  expect (board.ann.get("/chain").body, board.statuses("PQ")) == before
}

test "a load can only be reported as still on at its own dock, until a report goes on" {
  with_server(() => {
    board = set_up_docks()
    _ = board.claim_loads("PQ")
    for place in ["a", "b"] { expect_not_at_delivery(board, none, place) }
    for place in ["a", "c", "nowhere"] { expect_not_at_delivery(board, "P", place) }
    unknown = board.report("?", "b", in_may("01T14:00"), at_dock, still_loaded: true)
    expect unknown.text_at("error") == "not_last_load"

    expect board.report("Q", "c", in_may("02T07:00"), at_dock, still_loaded: true).status() == 200
    expect_not_at_delivery(board, none, "c")
    for place in ["b", "c"] { expect_not_at_delivery(board, "P", place) }
    expect_not_at_delivery(board, "Q", "a")

    expect board.report("Q", "a", in_may("02T11:00"), at_dock, still_loaded: false).status() == 200
    for place in ["c", "a"] { expect_not_at_delivery(board, "Q", place) }
  })
}
