// What any scene may need to make members, write requests and read replies.
import json
import server/scenarios { Reply, TestClient, anonymous, as_user }
import /src/access { Role }

pub fn sign_up(name: Str) -> TestClient {
  as_user(name).with_login(anonymous().post("/join", "name={name}&password={name}+password", :form))
}

pub fn log_in(name: Str) -> TestClient {
  as_user(name)
    .with_login(anonymous().post("/login", "name={name}&password={name}+password", :form))
}

// Returns a new member whom the admin has given this role, and their id.
pub fn hire_with_id(name: Str, role: Role) -> (TestClient, Text) {
  joined = anonymous().post("/join", "name={name}&password={name}+password", :form)
  expect set_role(log_in("boss"), joined.text_at("id"), role) == 204
  (as_user(name).with_login(joined), joined.text_at("id"))
}

pub fn hire(name: Str, role: Role) -> TestClient { hire_with_id(name, role).0 }

pub fn set_role(client: TestClient, id: Str, role: Role) -> Int {
  client.put("/members/{id}/role", json.object().put("role", role.name).finish()).status()
}

// Scenes begin just after 09:00 on 1 March 2027, so `in_march("02T08:00")` is the next morning.
pub fn in_march(day_and_time: Str) -> Text { "2027-03-{day_and_time}:00Z" }

// No scene's clock gets as far as May 2040, so `in_may("02T08:00")` is always still to come.
pub fn in_may(day_and_time: Str) -> Text { "2040-05-{day_and_time}:00Z" }

pub fn state_road(client: TestClient, from: Str, to: Str, miles: Int, minutes: Int) -> Reply {
  road = json.object().put("from", from).put("to", to).put("miles", miles).put("minutes", minutes)
  client.post("/roads", "\{\"roads\":[{road.finish()}]}")
}

pub fn new_load(
  origin: Str,
  destination: Str,
  opens: Str,
  closes: Str,
  pay_cents: Int,
) -> json.Writer {
  json.object()
    .put("origin", origin)
    .put("destination", destination)
    .put("pickup_opens", opens)
    .put("pickup_closes", closes)
    .put("pay_cents", pay_cents)
    .put("loading_minutes", 60)
    .put("unloading_minutes", 60)
}

pub fn due(take load: json.Writer, opens: Str, closes: Str) -> json.Writer {
  load.put("delivery_opens", in_may(opens)).put("delivery_closes", in_may(closes))
}

// The minutes of driving since a break, of driving in the shift, of the shift, and of work.
pub type Used = [Int; 4]

pub fn position(place: Str, ready_at: Str?, used: Used) -> json.Writer {
  hours = json.object()
    .put("driving_since_break", used[0])
    .put("driving_in_shift", used[1])
    .put("shift", used[2])
    .put("work_in_cycle", used[3])
  sent = json.object().put("place", place).object("used_minutes", hours)
  if ready_at is some(time) { sent.put("ready_at", time) } else { sent }
}

// What a driver sends in a search or a claim.
pub data Wish { place: Text, ready_at: Text, used: Used = [0; 4], home: Text, home_by: Text }

pub fn Wish.json(self) -> json.Writer {
  position(@place, @ready_at, @used).put("home", @home).put("home_by", @home_by)
}

// A line for each leg, with the day and time at which each step ends.
pub fn schedule(legs: Str) -> List<Text> {
  var lines = List<Text>()
  document = json.parse(legs)
  for leg in document.root().items() {
    var line = "{leg.at("from").text()}>{leg.at("to").text()} {leg.at("miles").int()}"
    for step in leg.at("steps").items() {
      line.add(", {step.at("activity").text()} {step.at("ends").text()[8..16]}")
    }

    lines.push(line)
  }

  lines
}
