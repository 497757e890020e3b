// Delay reports from a truck that's empty.
import server/scenarios
import /src/main { with_server }
import ./boards { set_up_circuit }
import ./requests { in_may, state_road }

with scenarios

test "a report from one cancelled load's pickup rules out the other's" {
  with_server(() => {
    board = set_up_circuit("XY")
    expect board.claim_loads("XY").status() == 201
    expect board.cancel("X").status() == 200 and board.cancel("Y").status() == 200
    expect board.outcome(board.report(none, "c", in_may("01T08:00"), [120; 4]))
      == "released [], kept [], pay 0, miles 0/240/240, home 01T10:00"
    expect board.report(none, "b", in_may("01T10:00"), [240; 4]).text_at("error") == "not_next_stop"
  })
}

test "a report from a cancelled load's pickup needs a road there, and counts today's miles" {
  with_server(() => {
    board = set_up_circuit("XY")
    expect board.claim_loads("XY").status() == 201 and board.cancel("X").status() == 200
    expect board.dee.delete("/roads/a/b").status() == 204
    expect board.report(none, "b", in_may("01T08:00"), [120; 4]).text_at("error") == "not_next_stop"

    expect state_road(board.dee, "a", "b", 150, 120).status() == 204
    expect board.outcome(board.report(none, "b", in_may("01T08:00"), [120; 4]))
      == "released [], kept [Y], pay 90000, miles 120/270/390, home 01T14:00"
  })
}
