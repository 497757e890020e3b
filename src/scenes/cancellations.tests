// Cancelling a held load. reports.tests has the reports from such a load's pickup.
import json
import tasks
import server/scenarios { kill, send_sigterm, start, wait }
import /src/main { with_server }
import /src/samples { us_rules }
import ./boards { set_up_circuit, set_up_docks, set_up_round_trip }
import ./requests { Wish, hire, in_march, in_may, new_load, schedule, state_road }

with scenarios

test "a cancelled load is gone for good, and its driver keeps the other" {
  with_server(() => {
    (board, bo) = (set_up_docks(), hire("bo", :driver))
    claimed = board.claim_loads("PQ")
    reply = board.cancel("Q")
    expect board.outcome(reply)
      == "released [], kept [P], pay 90000, miles 300/300/600, home 02T08:00"
    for field in ["driver", "home", "home_by"] {
      expect reply.json_at("chain.{field}") == claimed.json_at(field)
    }

    if each(false, true) {
      kill()
      start([])
    }

    expect board.ann.get("/chain").body == reply.json_at("chain")
    expect board.dee.get(board.path("Q")).status() == 404
    expect board.cancel("Q").status() == 404
    expect board.claim_loads("Q", by: bo).text_at("error") == "load_missing"
    refusal = board.report("Q", "c", in_may("02T07:00"), [300, 300, 480, 480], still_loaded: true)
    expect refusal.text_at("error") == "not_last_load"
    expect board.named(board.end(none), "released") == "P"
    expect board.ranking(board.search()) == ["P 02T08:00 83076"]
  })
}

test "a driver whose first load is cancelled drives empty to the next" {
  with_server(() => {
    board = set_up_docks()
    _ = board.claim_loads("PQ")
    expect board.outcome(board.cancel("P"))
      == "released [], kept [Q], pay 90000, miles 240/420/660, home 02T10:00"
  })
}

test "a chain whose loads are all cancelled stays until it's ended" {
  with_server(() => {
    board = set_up_docks()
    _ = board.claim_loads("PQ")
    _ = board.cancel("Q")
    reply = board.cancel("P")
    expect board.outcome(reply) == "released [], kept [], pay 0, miles 0/0/0, home 01T06:00"
    expect reply.json_at("chain.legs") == "[]"
    expect board.ann.get("/chain").body == reply.json_at("chain")
    expect board.end(none).json_at("released") == "[]"
  })
}

test "a load that's been picked up can't be cancelled, and stays in the chain" {
  with_server(() => {
    board = set_up_docks()
    _ = board.claim_loads("PQ")
    reported = board.report("P", "b", in_may("01T17:00"), [0, 300, 660, 420])

    refusal = board.cancel("P")
    expect refusal.status() == 409 and refusal.text_at("error") == "not_held"
    expect board.ann.get("/chain").body == reported.json_at("chain")

    reply = board.cancel("Q")
    expect board.outcome(reply)
      == "released [], kept [], pay 90000, miles 300/300/600, home 02T08:00"
    expect board.named(reply, "chain.picked_up") == "P" and board.statuses("P") == "picked_up"
  })
}

test "a cancellation that's refused changes nothing" {
  with_server(() => {
    var board = set_up_docks()
    chain = board.claim_loads("PQ")
    board.add_load("R", new_load("c", "a", in_may("01T00:00"), in_may("02T00:00"), 900))
    (open, held) = (board.dee.get(board.path("R")), board.dee.get("/loads?status=held"))

    expect board.cancel("Q", by: board.ann).status() == 403
    expect board.cancel("?").status() == 404
    refusal = board.cancel("R")
    expect refusal.status() == 409 and refusal.text_at("error") == "not_held"
    expect board.dee.delete(board.path("Q")).text_at("error") == "load_held"

    expect board.ann.get("/chain").body == chain.body
    expect board.dee.get("/loads?status=held").body == held.body
    expect board.dee.get("/loads").json_at("loads") == "[{open.body}]"
  })
}

test "a claim and a cancellation that repeat their keys get their first replies, after a restart" {
  with_server(() => {
    board = set_up_circuit("XY")
    ann = board.ann.with_header("idempotency-key", "the-claim")
    dee = board.dee.with_header("idempotency-key", "the-cancellation")
    first = [board.claim_loads("XY", by: ann), board.cancel("X", by: dee)]

    send_sigterm()
    start([])
    again = [board.claim_loads("XY", by: ann), board.cancel("X", by: dee)]
    for i, status in [201, 200] {
      expect first[i].status() == status and again[i].status() == status
      expect again[i].body == first[i].body
    }

    expect board.claim_loads("XY").text_at("error") == "has_chain"
    expect board.cancel("X").status() == 404
    chain = board.ann.get("/chain")
    expect board.named(chain, "loads") == "Y" and chain.text_at("home_at") == in_may("01T12:00")
  })
}

// How the rest of the chain is rescheduled

test "a cancellation starts from the time and the hours of the last report" {
  with_server(() => {
    board = set_up_docks()
    _ = board.claim_loads("PQ")
    expect board.report(none, "a", in_may("01T12:00"), [180; 4]).status() == 200

    reply = board.cancel("Q")
    expect board.outcome(reply)
      == "released [], kept [P], pay 90000, miles 300/300/600, home 02T10:00"
    expect schedule(reply.json_at("chain.legs"))[0]
      == "a>b 300, loading 01T13:00, driving 01T18:00, unloading 01T19:00"
  })
}

test "a cancellation starts from a time that has passed, until the next report" {
  with_server(() => {
    board = set_up_round_trip()
    _ = board.claim_loads("PQR")
    wait(48h)
    reply = board.cancel("Q")
    expect board.named(reply, "chain.loads") == "PR"
    expect reply.text_at("chain.legs.0.steps.0.starts") == in_march("02T08:00")

    corrected = board.report("P", "boise", in_march("03T10:00"))
    expect board.named(corrected, "chain.loads") == "R"
    expect corrected.text_at("chain.legs.1.steps.0.starts") == in_march("03T10:00")
    expect corrected.int_at("chain.pay_cents") == 230_000
  })
}

test "a load that's still on the truck is delivered, and as late, after another is cancelled" {
  (arrival, steps, minutes_late, home_at) = each(
    ("01T14:00", "waiting 01T16:00, unloading 01T17:00", 0, "02T08:00"),
    ("01T17:45", "unloading 01T18:45", 45, "02T09:45"),
  )

  with_server(() => {
    board = set_up_docks(p_closes: "01T17:00")
    _ = board.claim_loads("PQ")
    _ = board.report("P", "b", in_may(arrival), [300, 300, 480, 480], still_loaded: true)
    reply = board.cancel("Q")
    expect board.outcome(reply)
      == "released [], kept [], pay 90000, miles 300/300/600, home {home_at}"
    expect schedule(reply.json_at("chain.legs"))[0] == "a>b 300, {steps}"
    expect reply.text_at("chain.legs.0.steps.0.starts") == in_may(arrival)
    expect reply.int_at("chain.delivery_minutes_late") == minutes_late
  })
}

test "a cancellation uses today's roads, and releases a load that they put out of reach" {
  with_server(() => {
    board = set_up_docks()
    _ = board.claim_loads("PQ")
    _ = state_road(board.dee, "b", "c", 240, 2_000)
    expect board.outcome(board.cancel("P"))
      == "released [Q], kept [], pay 0, miles 0/0/0, home 01T06:00"
    expect board.listed("open") == "Q" and board.listed("held") == ""
  })
}

test "a cancellation uses today's rest rules, and takes no load for being late home" {
  with_server(() => {
    board = set_up_docks()
    _ = board.claim_loads("PQ")
    _ = board.dee.put("/rest-rules", json.encode(us_rules).replace(":600", ":2000"))
    reply = board.cancel("Q")
    expect board.outcome(reply)
      == "released [], kept [P], pay 90000, miles 300/300/600, home 03T07:20"
    expect reply.int_at("chain.minutes_late") == 440
  })
}

test "a cancellation takes no load that the chain's loading times still haul" {
  with_server(() => {
    board = set_up_circuit()
    expect board.claim_loads("PQR").status() == 201
    for reply in [board.cancel("P"), board.report(none, "a", in_may("01T06:00"))] {
      expect board.outcome(reply)
        == "released [], kept [QR], pay 180000, miles 240/120/360, home 02T00:00"
    }
  })
}

test "a cancellation gets the driver home no later than the chain's loading times do" {
  with_server(() => {
    board = set_up_circuit()
    tonight = Wish { ..board.wish, home_by: in_may("01T23:00") }
    expect board.claim_loads("PQ", tonight).status() == 201
    reply = board.cancel("P")
    expect board.outcome(reply)
      == "released [], kept [Q], pay 90000, miles 120/240/360, home 01T22:00"
    expect reply.int_at("chain.minutes_late") == 0
  })
}

// Races

test "a cancellation that races with a pickup is whole or nothing, whatever fails" {
  set_time_limit(2m)
  with_server(() => {
    (board, bo) = (set_up_round_trip(), hire("bo", :driver))
    _ = board.claim_loads("PQ")
    bystander = board.claim_loads("R", by: bo)
    wait(24h)
    replies = simulate(() => tasks.map_index(2, i => {
      if i == 0 { board.cancel("P") } else { board.report("P", "boise", in_march("02T17:00")) }
    }))

    (load, chain) = (board.dee.get(board.path("P")), board.ann.get("/chain"))
    status = if load.status() == 404 { "gone" } else { load.text_at("status") }
    found = (status, chain.int_at("loads.size"), chain.int_at("pay_cents"))
    expect found is ("held", 2, 180_000) | ("picked_up", 1, 180_000) | ("gone", 1, 80_000)
    if replies[0].end is :status(200) { expect status == "gone" }
    if replies[1].end is :status(200) { expect status == "picked_up" }
    expect bystander.status() == 201 and bo.get("/chain").body == bystander.body
  })
}

test "cancellations that race in one chain don't bring back each other's load" {
  with_server(() => {
    board = set_up_docks()
    _ = board.claim_loads("PQ")
    replies = simulate(only: [], () => tasks.map_index(2, i => board.cancel(["P", "Q"][i])))
    expect replies.all(reply => reply.status() == 200)
    expect board.ann.get("/chain").int_at("pay_cents") == 0
    expect board.listed("open") == "" and board.listed("held") == ""
  })
}
