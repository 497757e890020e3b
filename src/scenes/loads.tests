// Posting, listing and removing loads.
import json
import server/scenarios
import /src/main { with_server }
import ./boards { set_up_circuit }
import ./requests { in_may, schedule }

with scenarios

test "a load that's posted without its minutes at the docks takes none" {
  with_server(() => {
    var board = set_up_circuit("")
    load = json.object()
      .put("origin", "a")
      .put("destination", "b")
      .put("pickup_opens", "2021-01-01T00:00:00Z")
      .put("pickup_closes", in_may("04T00:00"))
      .put("pay_cents", 90_000)
    board.add_load("W", load)
    shown = board.ann.get(board.path("W"))
    expect shown.int_at("loading_minutes") == 0 and shown.int_at("unloading_minutes") == 0

    chain = board.claim_loads("W")
    expect schedule(chain.json_at("legs"))
      == ["a>b 120, driving 01T08:00", "b>a 120, driving 01T10:00"]
    expect chain.text_at("home_at") == in_may("01T10:00")
  })
}
