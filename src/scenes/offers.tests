// Which chains are offered, on what schedule and in what order.
import server/scenarios
import /src/main { with_server }
import ./boards { set_up_circuit }
import ./requests { Wish, in_may, new_load }

with scenarios

test "of two offers that tie, the one whose pickup closes first comes first" {
  with_server(() => {
    var board = set_up_circuit("W")
    board.add_load("V", new_load("a", "b", "2021-01-01T00:00:00Z", in_may("03T00:00"), 90_000))
    expect board.ranking(board.search(Wish { ..board.wish, home_by: in_may("01T12:00") }))
      == ["V 01T12:00 360000", "W 01T12:00 360000"]
  })
}

test "a search may ask for 1 to 50 offers" {
  with_server(() => {
    board = set_up_circuit("W")
    expect [0, 1, 50, 51].map(limit => board.search(limit: limit).status()) == [400, 200, 200, 400]
  })
}
