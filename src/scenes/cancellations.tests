// Cancelling a held load.
import server/scenarios { send_sigterm, start }
import /src/main { with_server }
import ./boards { set_up_circuit }
import ./requests { in_may }

with scenarios

test "a claim and a cancellation that repeat their keys get their first replies, after a restart" {
  with_server(() => {
    board = set_up_circuit("XY")
    ann = board.ann.with_header("idempotency-key", "the-claim")
    dee = board.dee.with_header("idempotency-key", "the-cancellation")
    first = [board.claim_loads("XY", by: ann), board.cancel("X", by: dee)]

    send_sigterm()
    start([])
    again = [board.claim_loads("XY", by: ann), board.cancel("X", by: dee)]
    for i, status in [201, 200] {
      expect first[i].status() == status and again[i].status() == status
      expect again[i].body == first[i].body
    }

    expect board.claim_loads("XY").text_at("error") == "has_chain"
    expect board.cancel("X").status() == 404
    chain = board.ann.get("/chain")
    expect board.named(chain, "loads") == "Y" and chain.text_at("home_at") == in_may("01T12:00")
  })
}
