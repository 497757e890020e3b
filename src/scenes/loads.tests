// Posting, listing and removing loads.
import json
import tasks
import server/scenarios { wait }
import /src/main { with_server }
import ./boards { set_up_circuit, set_up_docks, set_up_round_trip }
import ./requests { due, hire, in_march, in_may, new_load, schedule, state_road }

with scenarios

test "a load is posted, listed and removed" {
  with_server(() => {
    (dee, ann) = (hire("dee", :dispatcher), hire("ann", :driver))
    _ = state_road(dee, "reno", "boise", 420, 400)
    load = new_load("reno", "boise", "2027-03-02T08:00:01-08:00", "2027-03-02T18:00:59Z", 900)
    posted = dee.post("/loads", load.finish())
    expect posted.status() == 201
    expect posted.text_at("pickup_opens") == in_march("02T16:01")
    expect posted.text_at("pickup_closes") == in_march("02T18:00")

    path = "/loads/{posted.text_at("id")}"
    expect ann.get(path).body == posted.body
    expect ann.get("/loads").json_at("loads") == "[{posted.body}]"
    expect ann.get("/loads?status=held").int_at("loads.size") == 0

    expect ann.delete(path).status() == 403
    expect dee.delete(path).status() == 204
    expect ann.get(path).status() == 404 and dee.delete(path).status() == 404
  })
}

test "a load that's posted without its minutes at the docks takes none" {
  with_server(() => {
    var board = set_up_circuit("")
    load = json.object()
      .put("origin", "a")
      .put("destination", "b")
      .put("pickup_opens", "2021-01-01T00:00:00Z")
      .put("pickup_closes", in_may("04T00:00"))
      .put("pay_cents", 90_000)
    board.add_load("W", load)
    shown = board.ann.get(board.path("W"))
    expect shown.int_at("loading_minutes") == 0 and shown.int_at("unloading_minutes") == 0

    chain = board.claim_loads("W")
    expect schedule(chain.json_at("legs"))
      == ["a>b 120, driving 01T08:00", "b>a 120, driving 01T10:00"]
    expect chain.text_at("home_at") == in_may("01T10:00")
  })
}

test "a load that nobody could haul is refused" {
  with_server(() => {
    dee = hire("dee", :dispatcher)
    _ = state_road(dee, "reno", "boise", 420, 400)
    (early, late) = (in_march("02T08:00"), in_march("02T10:00"))
    for (load, code) in [
      (new_load("boise", "reno", early, late, 900), "no_road"),
      (new_load("reno", "boise", late, early, 900), "empty_window"),
      (new_load("reno", "boise", in_march("01T07:00"), in_march("01T08:00"), 900), "window_closed"),
    ] {
      expect dee.post("/loads", load.finish()).text_at("error") == code
    }

    for load in [
      new_load("reno", "boise", early, late, 0),
      new_load("reno", "boise", early, "9999-12-31T23:59:59-23:00", 900),
      new_load("reno", "boise", "0000-01-01T00:00:00+23:00", late, 900),
    ] {
      expect dee.post("/loads", load.finish()).status() == 400
    }

    expect dee.get("/loads").int_at("loads.size") == 0
  })
}

test "a delivery window has both ends, isn't empty, and can be met" {
  with_server(() => {
    dee = set_up_docks().dee
    load = new_load("a", "b", in_may("01T00:00"), in_may("01T12:00"), 90_000)
    posted = dee.post("/loads", due(load, "01T05:00", "01T06:00").finish())
    expect posted.status() == 201 and dee.get("/loads/{posted.text_at("id")}").body == posted.body
    expect posted.text_at("delivery_opens") == in_may("01T05:00")
    expect posted.text_at("delivery_closes") == in_may("01T06:00")

    for (opens, closes, status, code) in [
      ("01T05:00", "01T05:59", 409, "cannot_deliver"),
      ("01T07:00", "01T06:30", 400, "empty_window"),
    ] {
      refusal = dee.post("/loads", due(load, opens, closes).finish())
      expect refusal.status() == status and refusal.text_at("error") == code
    }

    for field in ["delivery_opens", "delivery_closes"] {
      expect dee.post("/loads", load.put(field, in_may("01T07:00")).finish()).status() == 400
    }

    expect dee.get("/loads").int_at("loads.size") == 3
  })
}

test "a load whose delivery window has closed is refused, after the other checks" {
  with_server(() => {
    dee = set_up_docks().dee
    for (destination, closes, answer) in [
      ("b", "2020-01-02T17:00:00Z", "409 window_closed"),
      ("b", "2027-03-01T09:00:00Z", "409 window_closed"),
      ("b", "2027-03-01T09:01:00Z", "201 open"),
      ("b", "2040-05-01T18:00:00Z", "201 open"),
      ("nowhere", "2020-01-02T17:00:00Z", "409 no_road"),
    ] {
      load = new_load("a", destination, "2020-01-01T00:00:00Z", in_may("01T12:00"), 90_000)
        .put("delivery_opens", "2020-01-02T07:00:00Z")
        .put("delivery_closes", closes)
      reply = dee.post("/loads", load.finish())
      field = if reply.status() == 201 { "status" } else { "error" }
      expect "{reply.status()} {reply.text_at(field)}" == answer
    }

    hopeless = new_load("a", "b", "2020-01-02T12:00:00Z", in_may("01T12:00"), 90_000)
      .put("delivery_opens", "2020-01-02T07:00:00Z")
      .put("delivery_closes", "2020-01-02T17:00:00Z")
    expect dee.post("/loads", hopeless.finish()).text_at("error") == "cannot_deliver"
    expect dee.get("/loads").int_at("loads.size") == 4
  })
}

test "a delivery window is rounded inward to whole minutes" {
  with_server(() => {
    dee = set_up_docks().dee
    load = new_load("a", "b", in_may("01T00:00"), in_may("01T12:00"), 90_000)
      .put("delivery_opens", "2040-05-01T08:00:01-08:00")
    posted = dee.post("/loads", load.put("delivery_closes", "2040-05-01T16:01:59Z").finish())
    expect posted.text_at("delivery_opens") == in_may("01T16:01")
    expect posted.text_at("delivery_closes") == in_may("01T16:01")

    refusal = dee.post("/loads", load.put("delivery_closes", "2040-05-01T16:00:59Z").finish())
    expect refusal.text_at("error") == "empty_window"
  })
}

test "each load is listed under just its status, in the order that windows close" {
  with_server(() => {
    var board = set_up_round_trip()
    board.add_load("U", new_load("reno", "boise", in_march("02T06:00"), in_march("02T07:00"), 900))
    expect board.listed("open") == "UPQR"

    _ = board.claim_loads("PQR")
    expect board.listed("open") == "U" and board.listed("held") == "PQR"

    wait(24h)
    _ = board.report("P", "boise", in_march("02T20:01"), [0, 660, 660, 660])
    expect board.listed("open") == "UQ"
    expect board.listed("held") == "R" and board.listed("picked_up") == "P"
  })
}

test "a load that's been picked up can't be removed until its chain has ended" {
  still_loaded = each(true, false)
  with_server(() => {
    board = set_up_circuit()
    expect board.claim_loads("WX").status() == 201
    reported = board.report("W", "b", in_may("01T09:00"), [120, 120, 180, 180], still_loaded)
    expect reported.status() == 200

    refusal = board.dee.delete(board.path("W"))
    expect refusal.status() == 409 and refusal.text_at("error") == "load_held"
    expect board.ann.get(board.path("W")).text_at("status") == "picked_up"

    // The driver's next chain has no say.
    expect board.end("W").status() == 200
    if each(false, true) { expect board.claim_loads("Y").status() == 201 }
    expect board.dee.delete(board.path("W")).status() == 204
  })
}

test "a removal that races with a load's pickup never takes it from the chain" {
  with_server(() => {
    board = set_up_circuit("WX")
    expect board.claim_loads("WX").status() == 201
    path = board.path("W")
    replies = simulate(only: [], () => tasks.map_index(2, i => {
      if i == 0 { board.report("W", "b", in_may("01T10:00")) } else { board.dee.delete(path) }
    }))

    expect replies[0].status() == 200 and replies[1].text_at("error") == "load_held"
    expect board.ann.get(path).text_at("status") == "picked_up"
  })
}
