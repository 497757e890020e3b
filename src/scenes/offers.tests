// Which chains are offered, on what schedule and in what order.
import server/scenarios
import /src/main { with_server }
import ./boards { Board, set_up_circuit, set_up_docks, set_up_round_trip }
import ./requests { Wish, hire, in_march, in_may, new_load, schedule }

with scenarios

test "the best offer is the round trip, with its rests" {
  with_server(() => {
    board = set_up_round_trip()
    reply = board.search(limit: 1)
    expect board.ranking(reply) == ["PQR 03T20:40 202909"]
      and reply.json_at("is_complete") == "true"
    expect schedule(reply.json_at("offers.0.legs")) == [
      "reno>boise 420, loading 02T09:00, driving 02T15:40, unloading 02T16:40",
      "boise>ogden 300, loading 02T17:40, driving 02T19:00, short_break 02T19:30, driving 02T22:00, rest 03T08:00, driving 03T08:50, unloading 03T09:50",
      "ogden>reno 550, loading 03T10:50, driving 03T18:00, short_break 03T18:30, driving 03T19:40, unloading 03T20:40",
    ]

    expect reply.json_at("offers.0.miles") == `{"loaded":1270,"empty":0,"total":1270}`
    expect reply.int_at("offers.0.pay_cents") == 310_000
  })
}

fn chains_home_by(board: Board, home_by: Str) -> List<Text> {
  board.offered(board.search(Wish { ..board.wish, home_by }))
}

test "only chains that keep the promise are offered" {
  with_server(() => {
    board = set_up_round_trip()
    expect chains_home_by(board, "2027-03-03T12:40:00-08:00").has("PQR")
    expect not chains_home_by(board, "2027-03-03T12:39:59-08:00").has("PQR")
    expect chains_home_by(board, in_march("03T10:00")) == ["P"]
    expect chains_home_by(board, in_march("01T00:00")) == []
  })
}

test "offers wait for delivery windows, and count the waits in the time home" {
  with_server(() => {
    board = set_up_docks()
    reply = board.search()
    expect board.ranking(reply) == ["PQ 02T11:00 148965", "P 02T08:00 83076", "Q 02T10:00 77142"]
    expect schedule(reply.json_at("offers.0.legs"))[0]
      == "a>b 300, loading 01T07:00, driving 01T12:00, waiting 01T16:00, unloading 01T17:00"
    expect board.ranking(board.search(Wish { ..board.wish, home_by: in_may("02T09:59") }))
      == ["P 02T08:00 83076"]
  })
}

test "a load without a delivery window shows none, and is unloaded on arrival" {
  with_server(() => {
    board = set_up_docks(has_windows: false)
    expect not board.ann.get("/loads").contains("delivery")
    expect board.ranking(board.search())
      == ["P 01T18:30 172800", "PQ 02T07:00 172800", "Q 01T19:30 160000"]
  })
}

test "of two offers that tie, the one whose pickup closes first comes first" {
  with_server(() => {
    var board = set_up_circuit("W")
    board.add_load("V", new_load("a", "b", "2021-01-01T00:00:00Z", in_may("03T00:00"), 90_000))
    expect board.ranking(board.search(Wish { ..board.wish, home_by: in_may("01T12:00") }))
      == ["V 01T12:00 360000", "W 01T12:00 360000"]
  })
}

test "a search may ask for 1 to 50 offers" {
  with_server(() => {
    board = set_up_circuit("W")
    expect [0, 1, 50, 51].map(limit => board.search(limit: limit).status()) == [400, 200, 200, 400]
  })
}

test "a search needs rest rules, and the driver's hours" {
  with_server(() => {
    ann = hire("ann", :driver)
    wish = Wish { place: "a", ready_at: in_may("01T06:00"), home: "a", home_by: in_may("03T00:00") }
    sent = wish.json().finish()
    expect ann.post("/offers", sent).text_at("error") == "no_rest_rules"
    expect ann.post("/offers", sent.replace(`"shift":0,`, "")).status() == 400
    expect ann.post("/offers", Wish { ..wish, used: [0, 1, 0, 0] }.json().finish()).status() == 400
  })
}
