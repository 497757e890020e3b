// How a driver's hours are counted, and how their time off is chosen.
import server/scenarios { Reply, wait }
import /src/main { with_server }
import ./boards { Board, set_up_docks, set_up_round_trip, set_up_triangle }
import ./requests { Wish, in_march, in_may, schedule }

with scenarios

test "a trip starts no earlier than now, and a shift runs on meanwhile" {
  with_server(() => {
    board = set_up_round_trip()
    wait(23h + 59m)  // It's now almost 09:00, an hour after `ready_at`.
    wish = Wish {
      ..board.wish,
      used: [0, 0, 600, 600],
      home: "boise",
      home_by: in_march("03T04:00"),
    }

    expect schedule(board.search(wish).json_at("offers.0.legs"))[0]
      == "reno>boise 420, loading 02T10:00, driving 02T12:00, rest 02T22:00, driving 03T02:40, unloading 03T03:40"

    wait(61m)
    expect board.offered(board.search()).all(chain => not chain.contains("P"))
  })
}

test "the seconds before a trip's first minute count toward the shift" {
  with_server(() => {
    board = set_up_round_trip()

    // This shift ends at 09:10:01.
    wish = Wish { ..board.wish, ready_at: "2027-03-02T08:00:01Z", used: [0, 0, 770, 770] }
    expect schedule(board.claim_loads("P", wish).json_at("legs"))[0]
      .starts_with("reno>boise 420, loading 02T09:01, driving 02T09:10, rest")
  })
}

test "each of the hours that are sent counts, in a search, a claim and a report" {
  // Each driver has ten minutes of driving left once the truck is loaded.
  (used, stop) = each(
    ([470, 470, 470, 470], "rest 02T19:10"),
    ([0, 650, 650, 650], "rest 02T19:10"),
    ([0, 0, 770, 0], "rest 02T19:10"),
    ([0, 0, 0, 4_130], "restart 03T19:10"),
  )

  with_server(() => {
    board = set_up_round_trip()
    for letter in ["Q", "R"] { _ = board.dee.delete(board.path(letter)) }
    wish = Wish { ..board.wish, used, home: "boise", home_by: in_march("04T03:00") }
    for legs in [
      board.search(wish).json_at("offers.0.legs"),
      board.claim_loads("P", wish).json_at("legs"),
      board.report(none, "reno", wish.ready_at, used).json_at("chain.legs"),
    ] {
      expect schedule(legs)[0]
        .starts_with("reno>boise 420, loading 02T09:00, driving 02T09:10, {stop},")
    }
  })
}

test "each chain is offered and ranked with the time off that's home soonest" {
  with_server(() => {
    board = set_up_triangle()
    expect board.ranking(board.search(Wish { ..board.wish, used: [0, 600, 840, 4_140] }))
      == ["PQ 03T11:00 73220", "QP 03T22:00 61714", "Q 02T22:30 46451", "P 02T23:30 45473"]
  })
}

test "a chain can be claimed just if some time off keeps the promise" {
  with_server(() => {
    board = set_up_triangle()
    tired = Wish { ..board.wish, used: [0, 600, 840, 4_140] }
    refusal = board.claim_loads("PQ", Wish { ..tired, home_by: in_may("03T10:59") })
    expect refusal.text_at("error") == "home_too_late" and board.statuses("PQ") == "open open"

    chain = board.claim_loads("PQ", Wish { ..tired, home_by: in_may("03T11:00") })
    expect chain.status() == 201 and chain.text_at("home_at") == in_may("03T11:00")
  })
}

test "a rest replaces a break that would only do for the first road" {
  with_server(() => {
    board = set_up_triangle()
    reply = board.search(Wish { ..board.wish, used: [480, 600, 700, 700] })
    rank = board.offered(reply).find("P") else panic("P isn't offered alone")
    expect reply.text_at("offers.{rank}.legs.0.steps.0.activity") == "rest"
    expect board.ranking(reply)[rank] == "P 01T23:30 91914"
  })
}

test "a wait at a delivery becomes a rest if the window is still open after it" {
  (p_closes, offer, stop) = each(
    ("01T22:00", "P 02T04:00 98181", "rest 01T22:00, unloading 01T23:00"),
    ("01T21:59", "P 02T08:00 83076", "waiting 01T16:00, unloading 01T17:00"),
  )

  with_server(() => {
    board = set_up_docks(p_closes)
    expect board.ranking(board.search()).has(offer)
    expect schedule(board.claim_loads("P").json_at("legs"))[0]
      == "a>b 300, loading 01T07:00, driving 01T12:00, {stop}"
  })
}

// Ann claims both loads while she's fresh, and then reports that her shift is over.
fn claim_and_tire(triangle: Board, work_in_cycle: Int) -> Reply {
  expect triangle.claim_loads("PQ").status() == 201
  triangle.report(none, "a", in_may("01T00:00"), [0, 600, 840, work_in_cycle])
}

test "a report keeps a load that restarting at once reaches" {
  work_in_cycle = each(4_140, 4_141)
  with_server(() => {
    reply = claim_and_tire(set_up_triangle(), work_in_cycle)
    expect reply.json_at("released") == "[]"
    expect reply.text_at("chain.legs.0.steps.0.activity") == "restart"
    expect reply.text_at("chain.home_at") == in_may("03T11:00")
  })
}

test "a report keeps an earlier load, even if its time off costs a later one" {
  (p_closes, released, time_off, home_at) =
    each(("01T11:00", "Q", "rest", "03T09:30"), ("01T10:59", "P", "restart", "02T22:30"))
  with_server(() => {
    board = set_up_triangle(p_closes)
    reply = claim_and_tire(board, 4_140)
    expect board.named(reply, "released") == released
    expect reply.text_at("chain.legs.0.steps.0.activity") == time_off
    expect reply.text_at("chain.home_at") == in_may(home_at)
  })
}
