// Joining, logging in and out, and roles.
import json
import server/scenarios { anonymous, power_loss, start }
import /src/main { with_server }
import /src/samples { us_rules }
import ./boards { set_up_circuit, set_up_round_trip }
import ./requests { hire_with_id, in_may, log_in, new_load, set_role, sign_up, state_road }

with scenarios

test "a dispatcher lets drivers in and shuts them out" {
  with_server(() => {
    (dee, dee_id) = hire_with_id("dee", :dispatcher)
    (ann, ann_id) = hire_with_id("ann", :applicant)
    expect ann.get("/roads").status() == 403

    expect set_role(dee, ann_id, :driver) == 204
    expect ann.get("/roads").status() == 200
    expect state_road(ann, "reno", "boise", 420, 1).status() == 403
    expect set_role(ann, ann_id, :dispatcher) == 403
    expect set_role(dee, ann_id, :admin) == 403 and set_role(dee, dee_id, :admin) == 403
    expect set_role(dee, "nobody", :driver) == 404

    expect set_role(dee, ann_id, :applicant) == 204
    expect ann.get("/roads").status() == 403
  })
}

test "nobody changes the role of an equal or a superior" {
  with_server(() => {
    (dee, dee_id) = hire_with_id("dee", :dispatcher)
    (_, eve_id) = hire_with_id("eve", :dispatcher)
    (al, al_id) = hire_with_id("al", :admin)
    expect set_role(dee, eve_id, :driver) == 403 and set_role(dee, al_id, :driver) == 403
    expect set_role(log_in("boss"), al_id, :driver) == 403

    expect set_role(al, dee_id, :driver) == 204
    expect state_road(dee, "reno", "boise", 420, 400).status() == 403
  })
}

test "an admin may do a dispatcher's work" {
  with_server(() => {
    (board, boss) = (set_up_circuit("WX"), log_in("boss"))
    expect boss.put("/rest-rules", json.encode(us_rules)).status() == 204
    load = new_load("a", "b", in_may("01T00:00"), in_may("02T00:00"), 900)
    expect boss.post("/loads", load.finish()).status() == 201
    expect boss.delete(board.path("W")).status() == 204

    chain = board.claim_loads("X")
    expect boss.get("/chains").json_at("chains") == "[{chain.body}]"
    expect board.cancel("X", by: boss).status() == 200
  })
}

test "a dispatcher pages through the members" {
  with_server(() => {
    (ann, ann_id) = hire_with_id("ann", :driver)
    boss = log_in("boss")
    first = boss.get("/members?limit=1")
    second = boss.get("/members?limit=1&from={first.text_at("next")}")
    expect first.text_at("members.0.role") == "admin"
    expect second.json_at("members")
      == "[\{\"id\":\"{ann_id}\",\"name\":\"ann\",\"role\":\"driver\"}]"
    expect ann.get("/members").status() == 403
  })
}

test "logging out ends just that session, for good, and the chain stays held" {
  with_server(() => {
    board = set_up_round_trip()
    (phone, tablet) = (board.ann, log_in("ann"))
    chain = board.claim_loads("PQR", by: phone)
    expect anonymous().post("/logout", "").status() == 401
    expect phone.post("/logout", "").status() == 204

    if each(false, true) {
      power_loss()
      start([])
    }

    expect phone.get("/chain").status() == 401
    expect board.end(none, by: phone).status() == 401
    expect phone.post("/logout", "").status() == 401
    expect tablet.get("/chain").body == chain.body
      and log_in("ann").get("/chain").body == chain.body
    expect board.statuses("PQR") == "held held held"
  })
}

test "an applicant can log out too" {
  with_server(() => {
    ann = sign_up("ann")
    expect ann.get("/roads").status() == 403
    expect ann.post("/logout", "").status() == 204
    expect ann.get("/roads").status() == 401
  })
}
