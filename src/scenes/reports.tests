// Delay reports from a truck that's empty: which loads they release, and where they may come from.
import tasks
import server/scenarios { kill, start, wait }
import /src/main { with_server }
import ./boards { set_up_circuit, set_up_docks, set_up_round_trip }
import ./requests { Wish, hire, in_march, in_may, position, schedule, state_road }

with scenarios

test "a delay releases the load that's out of reach, and another driver takes it" {
  with_server(() => {
    (board, bo) = (set_up_round_trip(), hire("bo", :driver))
    _ = board.claim_loads("PQR")
    wait(24h)

    // The second report is the first sent again.
    for released in ["Q", ""] {
      reply = board.report("P", "boise", in_march("02T20:01"), [0, 660, 660, 660])
      expect board.named(reply, "released") == released
      expect board.statuses("PQR") == "picked_up open held"
    }

    kill()
    start([])
    chain = board.ann.get("/chain")
    expect board.named(chain, "picked_up") == "P" and board.named(chain, "loads") == "R"
    expect chain.json_at("miles") == `{"loaded":970,"empty":300,"total":1270}`
    expect chain.int_at("pay_cents") == 230_000 and chain.int_at("minutes_late") == 0
    expect schedule(chain.json_at("legs"))[..2]
      == ["reno>boise 420", "boise>ogden 300, rest 03T06:01, driving 03T10:41"]

    expect board.claim_loads("Q", by: bo).status() == 201
  })
}

test "a report releases a load that could be picked up, but not delivered" {
  (worked, released, kept, home_at) = each((181, "P", "Q", "02T11:00"), (180, "", "PQ", "02T13:00"))
  with_server(() => {
    board = set_up_docks()
    expect board.claim_loads("PQ").status() == 201
    reply = board.report(none, "a", in_may("01T12:00"), [worked; 4])
    expect board.named(reply, "released") == released and board.named(reply, "chain.loads") == kept
    expect reply.text_at("chain.home_at") == in_may(home_at)
  })
}

test "a driver who will be late home is told so, and keeps what they can reach" {
  with_server(() => {
    board = set_up_round_trip()
    _ = board.claim_loads("PQR", Wish { ..board.wish, home_by: in_march("03T20:40") })
    reply = board.report(none, "reno", in_march("02T08:45"))
    expect reply.json_at("released") == "[]" and reply.int_at("chain.minutes_late") == 45
  })
}

test "being ready sooner costs no load, though being too late does" {
  with_server(() => {
    board = set_up_circuit()
    at_noon = Wish { ..board.wish, ready_at: in_may("01T12:00") }
    expect board.claim_loads("QR", at_noon).status() == 201
    expect board.outcome(board.report(none, "a", in_may("01T08:00")))
      == "released [], kept [QR], pay 180000, miles 240/120/360, home 02T00:00"
    expect board.outcome(board.report(none, "a", in_may("01T15:01")))
      == "released [Q], kept [R], pay 90000, miles 120/120/240, home 02T00:00"
  })
}

test "a report that's refused changes nothing" {
  with_server(() => {
    (board, late) = (set_up_round_trip(), in_march("09T00:00"))
    expect board.report(none, "reno", late).status() == 404

    chain = board.claim_loads("PQR")
    expect board.report("P", "boise", late).text_at("error") == "not_yet_open"
    expect board.report("?", "boise", late).text_at("error") == "not_last_load"
    expect board.report(none, "ogden", late).text_at("error") == "not_next_stop"
    silent = position("reno", ready_at: none, used: [0; 4])
    expect board.ann.post("/chain/delays", silent.finish()).text_at("field") == "last_picked_up"
    expect board.ann.get("/chain").body == chain.body and board.statuses("PQR") == "held held held"
  })
}

test "a load that's released while another driver claims it ends in at most one chain" {
  with_server(() => {
    (board, bo) = (set_up_round_trip(), hire("bo", :driver))
    _ = board.claim_loads("P")
    replies = simulate(only: [], () => tasks.map_index(2, i => {
      if i == 0 {
        board.report(none, "reno", in_march("02T10:01"))
      } else {
        board.claim_loads("P", by: bo)
      }
    }))

    expect replies[0].json_at("chain.loads") == "[]"
    expect board.statuses("P") == if replies[1].status() == 201 { "held" } else { "open" }
    expect (bo.get("/chain").status() == 200) == (replies[1].status() == 201)
  })
}

// Reports from a place that the chain doesn't show

test "a driver who is turned away at a dock reports from it, and the drive counts once" {
  with_server(() => {
    board = set_up_circuit()
    expect board.claim_loads("XY").status() == 201
    _ = board.cancel("X")
    kill()
    start([])
    for _ in 0..2 {
      expect board.outcome(board.report(none, "b", in_may("01T08:00"), [120; 4]))
        == "released [], kept [Y], pay 90000, miles 120/240/360, home 01T14:00"
    }
  })
}

test "a driver whose only load is cancelled reports from its pickup, but not from just anywhere" {
  with_server(() => {
    board = set_up_circuit()
    expect board.claim_loads("X").status() == 201
    _ = board.cancel("X")
    expect board.report(none, "c", in_may("01T08:00"), [120; 4]).text_at("error") == "not_next_stop"
    expect board.outcome(board.report(none, "b", in_may("01T08:00"), [120; 4]))
      == "released [], kept [], pay 0, miles 0/240/240, home 01T10:00"
  })
}

test "a report from one cancelled load's pickup rules out the other's" {
  with_server(() => {
    board = set_up_circuit("XY")
    expect board.claim_loads("XY").status() == 201
    expect board.cancel("X").status() == 200 and board.cancel("Y").status() == 200
    expect board.outcome(board.report(none, "c", in_may("01T08:00"), [120; 4]))
      == "released [], kept [], pay 0, miles 0/240/240, home 01T10:00"
    expect board.report(none, "b", in_may("01T10:00"), [240; 4]).text_at("error") == "not_next_stop"
  })
}

test "a report from a cancelled load's pickup needs a road there, and counts today's miles" {
  with_server(() => {
    board = set_up_circuit("XY")
    expect board.claim_loads("XY").status() == 201 and board.cancel("X").status() == 200
    expect board.dee.delete("/roads/a/b").status() == 204
    expect board.report(none, "b", in_may("01T08:00"), [120; 4]).text_at("error") == "not_next_stop"

    expect state_road(board.dee, "a", "b", 150, 120).status() == 204
    expect board.outcome(board.report(none, "b", in_may("01T08:00"), [120; 4]))
      == "released [], kept [Y], pay 90000, miles 120/270/390, home 01T14:00"
  })
}

test "a report from a dock that races with its load's cancellation counts the drive once" {
  with_server(() => {
    board = set_up_circuit("XY")
    expect board.claim_loads("XY").status() == 201
    replies = simulate(only: [], () => tasks.map_index(2, i => {
      if i == 0 { board.report(none, "b", in_may("01T08:00"), [120; 4]) } else { board.cancel("X") }
    }))

    expect replies.all(reply => reply.status() == 200)
    expect board.ann.get("/chain").json_at("miles") == `{"loaded":120,"empty":240,"total":360}`
  })
}

test "a driver with no road home reports from home once one is stated" {
  with_server(() => {
    board = set_up_circuit()
    for road in ["b/a", "c/b", "a/c"] { expect board.dee.delete("/roads/{road}").status() == 204 }
    expect board.claim_loads("WX").status() == 201
    expect not board.cancel("X").contains("home_at")

    (noon, used) = (in_may("01T12:00"), [240, 240, 360, 360])
    expect board.report("W", "a", noon, used).text_at("error") == "not_next_stop"
    _ = state_road(board.dee, "b", "a", 120, 120)
    reply = board.report("W", "a", noon, used)
    expect board.outcome(reply)
      == "released [], kept [], pay 90000, miles 120/120/240, home 01T12:00"
    expect board.named(reply, "chain.picked_up") == "W"
  })
}
