// Ending a chain.
import server/scenarios
import /src/main { with_server }
import ./boards { set_up_circuit }

with scenarios

test "a dispatcher's ending marks what was picked up, and each load can then be removed" {
  with_server(() => {
    board = set_up_circuit("WX")
    expect board.claim_loads("WX").status() == 201
    expect board.named(board.end_for_ann("W"), "released") == "X"
    expect board.statuses("WX") == "picked_up open"
    for letter in ["W", "X"] { expect board.dee.delete(board.path(letter)).status() == 204 }
  })
}
