// Each scene is played in two worlds that differ in a secret. Cy has to be sent the same in both.
import server/scenarios { TestClient, anonymous, wait }
import server/two_worlds
import /src/main { with_server }
import ./boards { Board, set_up_round_trip }
import ./requests { Wish, hire, in_march }

with scenarios

// Cy holds nothing at first, so that her claims get as far as the loads.
fn probe(board: Board, cy: TestClient) {
  expect board.offered(board.search(by: cy)) == ["R"]
  expect board.claim_loads("P", by: cy).text_at("error") == "load_taken"
  expect board.claim_loads("QR", by: cy).text_at("error") == "load_taken"
  expect board.claim_loads("R", by: cy).status() == 201
  expect board.report("P", "boise", in_march("02T17:00"), by: cy).text_at("error")
    == "not_last_load"
  expect board.end("Q", by: cy).text_at("error") == "not_last_load"
  expect board.end_for_ann(none, by: cy).status() == 403
}

test "a driver can't tell who holds a load, or which loads are in one chain" {
  set_time_limit(5m)
  two_worlds.run(with_server, worlds => {
    (board, bo, cy) = (set_up_round_trip(), hire("bo", :driver), hire("cy", :driver))
    _ = worlds.secretly_either(
      owner: board.dee,
      outsiders: [cy, anonymous()],
      () => board.claim_loads("PQ"),
      () => {
        _ = board.claim_loads("P", by: bo)
        board.claim_loads("Q", Wish { ..board.wish, home_by: in_march("09T00:00") })
      },
    )

    probe(board, cy)
    worlds.also_get(["/loads?status=held", "/loads?status=held&limit=1"])
  })
}

test "a driver can't tell who picked a load up, or how late they are" {
  set_time_limit(5m)
  two_worlds.run(with_server, worlds => {
    (board, bo, cy) = (set_up_round_trip(), hire("bo", :driver), hire("cy", :driver))
    wait(23h + 30m)
    _ = worlds.secretly_either(
      owner: board.dee,
      outsiders: [cy, anonymous()],
      () => {
        _ = board.claim_loads("PQ")
        board.report("P", "boise", in_march("02T17:00"))
      },
      () => {
        _ = board.claim_loads("PQ", by: bo)
        board.report("P", "boise", in_march("02T20:00"), [0, 660, 660, 660], by: bo)
      },
    )

    probe(board, cy)
    worlds.also_get(["/loads?status=picked_up", "/loads?status=held&limit=1"])
  })
}
