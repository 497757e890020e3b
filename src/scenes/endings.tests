// Ending a chain.
import tasks
import server/scenarios { wait }
import /src/main { with_server }
import ./boards { set_up_circuit, set_up_round_trip }
import ./requests { hire, in_march, set_role }

with scenarios

test "ending a chain hands back what wasn't picked up, and frees the driver" {
  with_server(() => {
    board = set_up_round_trip()
    _ = board.claim_loads("PQR")
    wait(23h + 30m)
    expect board.ann.post("/chain/end", "\{}").status() == 400
    expect board.end("R").text_at("error") == "not_yet_open"
    expect board.named(board.end("P"), "released") == "QR"

    expect board.statuses("PQR") == "picked_up open open"
    expect board.ann.get("/chain").status() == 404 and board.end(none).status() == 404
    expect board.claim_loads("P").text_at("error") == "load_taken"
    expect board.claim_loads("R").status() == 201
  })
}

test "only a dispatcher sees every chain, and ends another driver's" {
  with_server(() => {
    (board, bo) = (set_up_round_trip(), hire("bo", :driver))
    chain = board.claim_loads("PQR")
    expect bo.get("/chains").status() == 403
    expect board.end_for_ann(none, by: bo).status() == 403
    expect board.dee.get("/chains").json_at("chains") == "[{chain.body}]"

    expect set_role(board.dee, board.ann_id, :applicant) == 204
    expect board.end_for_ann(none).int_at("released.size") == 3
    expect board.statuses("PQR") == "open open open"
  })
}

test "a dispatcher's ending marks what was picked up, and each load can then be removed" {
  with_server(() => {
    board = set_up_circuit("WX")
    expect board.claim_loads("WX").status() == 201
    expect board.named(board.end_for_ann("W"), "released") == "X"
    expect board.statuses("WX") == "picked_up open"
    for letter in ["W", "X"] { expect board.dee.delete(board.path(letter)).status() == 204 }
  })
}

test "a report that races with the end of its chain strands no load, whatever fails" {
  set_time_limit(2m)
  with_server(() => {
    board = set_up_round_trip()
    _ = board.claim_loads("PQR")
    wait(24h)
    replies = simulate(() => tasks.map_index(2, i => {
      if i == 0 {
        board.report("P", "boise", in_march("02T20:01"), [0, 660, 660, 660])
      } else {
        board.end_for_ann(none)
      }
    }))

    // At most one can work, since the ending says that nothing was picked up.
    found = (board.statuses("PQR"), board.ann.get("/chain").status())
    expect found is ("held held held", 200) | ("picked_up open held", 200) | ("open open open", 404)
    if replies[0].end is :status(200) { expect found.0 == "picked_up open held" }
    if replies[1].end is :status(200) { expect found.0 == "open open open" }
  })
}
