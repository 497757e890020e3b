// These tests run the real server on a simulated network, disk and clock.
import json
import server/scenarios { Reply, TestClient, anonymous, as_user, kill, start }

fn with_server(scene: fn()) {
  scenarios.run(main, settings: ["ADMIN_NAME=boss", "ADMIN_PASSWORD=boss password"], scene)
}

fn sign_up(name: Str) -> TestClient {
  as_user(name).with_login(anonymous().post("/join", "name={name}&password={name}+password", :form))
}

fn log_in(name: Str) -> TestClient {
  as_user(name)
    .with_login(anonymous().post("/login", "name={name}&password={name}+password", :form))
}

fn state_road(client: TestClient, from: Str, to: Str, miles: Int, minutes: Int) -> Reply {
  road = json.object().put("from", from).put("to", to).put("miles", miles).put("minutes", minutes)
  client.post("/roads", "\{\"roads\":[{road.finish()}]}")
}

test "only a dispatcher states a road, and it has to make sense" with scenarios {
  with_server(() => {
    boss = log_in("boss")
    expect state_road(boss, "reno", "boise", 420, 400).status() == 204
    expect state_road(sign_up("ann"), "reno", "boise", 420, 1).status() == 403
    expect state_road(anonymous(), "reno", "boise", 420, 1).status() == 401

    expect state_road(boss, "Reno", "boise", 420, 400).status() == 400
    expect state_road(boss, "reno", "reno", 420, 400).status() == 400
    expect state_road(boss, "reno", "boise", 420, 0).status() == 400
    expect state_road(boss, "reno", "boise", -1, 400).status() == 400
  })
}
