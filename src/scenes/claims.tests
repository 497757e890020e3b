// Claiming a chain, whole or not at all.
import tasks
import server/scenarios
import /src/main { with_server }
import ./boards { set_up_circuit, set_up_docks, set_up_round_trip }
import ./requests { Wish, hire, in_march, in_may, schedule, state_road }

with scenarios

test "a claimed chain is the one that was offered, and its loads leave the board" {
  with_server(() => {
    (board, bo) = (set_up_round_trip(), hire("bo", :driver))
    offer = board.search()
    claimed = board.claim_loads("PQR")
    expect claimed.status() == 201
    for field in ["loads", "legs", "miles", "pay_cents", "home_at"] {
      expect claimed.json_at(field) == offer.json_at("offers.0.{field}")
    }

    expect board.ann.get("/chain").body == claimed.body and bo.get("/chain").status() == 404
    expect board.statuses("PQR") == "held held held" and board.offered(board.search(by: bo)) == []
    expect board.dee.get(board.path("R")).text_at("driver") == board.ann_id
    expect not bo.get(board.path("R")).contains(board.ann_id)
    expect not bo.get("/loads?status=held").contains(board.ann_id)
    expect board.dee.delete(board.path("R")).text_at("error") == "load_held"
  })
}

test "a claim that's refused holds nothing" {
  with_server(() => {
    (board, bo) = (set_up_round_trip(), hire("bo", :driver))
    expect board.claim_loads("").status() == 400
    expect board.claim_loads("PQR?").status() == 400
    expect board.claim_loads("PP").text_at("error") == "load_repeated"
    expect board.claim_loads("P?").text_at("error") == "load_missing"
    expect board.claim_loads("QP").text_at("error") == "out_of_reach"
    too_soon = Wish { ..board.wish, home_by: in_march("03T20:39") }
    expect board.claim_loads("PQR", too_soon).text_at("error") == "home_too_late"
    expect board.statuses("PQR") == "open open open"

    expect board.claim_loads("R", by: bo).status() == 201
    expect board.claim_loads("P", by: bo).text_at("error") == "has_chain"
    expect board.claim_loads("PQR").text_at("error") == "load_taken"
    expect board.statuses("PQR") == "open open held" and board.ann.get("/chain").status() == 404
  })
}

test "a claim is checked against the roads as they are now" {
  with_server(() => {
    board = set_up_round_trip()
    expect board.offered(board.search()).has("PQR")
    _ = state_road(board.dee, "reno", "boise", 420, 700)
    expect board.claim_loads("PQR").text_at("error") == "out_of_reach"
    _ = board.dee.delete("/roads/boise/reno")
    expect board.claim_loads("P").text_at("error") == "no_road_home"
  })
}

test "a claim that would miss a delivery by a minute is refused" {
  with_server(() => {
    board = set_up_docks()
    wish = Wish { ..board.wish, ready_at: in_may("01T12:00"), used: [180; 4] }
    expect board.claim_loads("P", Wish { ..wish, used: [181; 4] }).text_at("error")
      == "out_of_reach"
    expect board.statuses("PQ") == "open open"

    chain = board.claim_loads("P", wish)
    expect chain.status() == 201 and chain.text_at("home_at") == in_may("02T10:00")
    expect schedule(chain.json_at("legs"))[0].ends_with("driving 01T18:00, unloading 01T19:00")
  })
}

test "a claim doesn't leave later just to shorten a wait at a delivery" {
  with_server(() => {
    expect set_up_circuit().claim_loads("QR").text_at("error") == "out_of_reach"
  })
}

// `simulate` runs this in many orders, with a crash, a power loss or a disk fault at each write.
test "of drivers who race for a load one gets a whole chain, whatever fails" {
  set_time_limit(2m)
  with_server(() => {
    board = set_up_round_trip()
    (drivers, wanted) = ([board.ann, hire("bo", :driver)], ["PQ", "QR"])
    replies = simulate(() => tasks.map_index(2, i => board.claim_loads(wanted[i], by: drivers[i])))

    // A driver who got no reply tries again. That changes nothing for one who was answered.
    _ = tasks.map_index(2, i => board.claim_loads(wanted[i], by: drivers[i]))
    winner = if drivers[0].get("/chain").status() == 200 { 0 } else { 1 }
    expect board.named(drivers[winner].get("/chain"), "loads") == wanted[winner]
    expect drivers[1 - winner].get("/chain").status() == 404
    expect replies[1 - winner].end is not :status(201)
    expect board.statuses("PQR") == ["held held open", "open held held"][winner]
  })
}
