// The boards that scenes are played on, and the one way to search, claim, report and cancel.
import json
import server/scenarios { Reply, TestClient }
import /src/samples { us_rules }
import ./requests {
  Used, Wish, due, hire, hire_with_id, in_march, in_may, new_load, position, state_road,
}

// Dee is the dispatcher and Ann is the driver. They send each request, unless it's `by` someone
// else. Loads are named by letters, so "PQ" is two of them, and "?" is one that was never posted.
pub data Board {
  dee: TestClient,
  ann: TestClient,
  ann_id: Text,
  wish: Wish,  // A search or a claim sends this, unless it's given another.
  ids_by_letter: Map<Text, Text>,
}

// Sets README.md's rest rules, and states each road both ways, with its miles and its minutes.
fn Board.new(roads: [(Str, Str, Int, Int)], take wish: Wish, driver: Str = "ann") -> Board {
  dee = hire("{driver}-dispatcher", :dispatcher)
  expect dee.put("/rest-rules", json.encode(us_rules)).status() == 204
  for (a, b, miles, minutes) in roads {
    expect state_road(dee, a, b, miles, minutes).status() == 204
    expect state_road(dee, b, a, miles, minutes).status() == 204
  }

  (ann, ann_id) = hire_with_id(driver, :driver)
  Board { dee, ann, ann_id, wish, ids_by_letter: Map.of_pairs([("?", "unknown")]) }
}

// Loads P, Q and R lead from Ann's home in Reno to Boise, on to Ogden, and back. The first opens on
// the scene's second day, so use this board where time has to pass. The others are set in May 2040.
pub fn set_up_round_trip(driver: Str = "ann") -> Board {
  (ready_at, home_by) = (in_march("02T08:00"), in_march("05T00:00"))
  var board = Board(
    [("reno", "boise", 420, 400), ("boise", "ogden", 300, 280), ("ogden", "reno", 550, 500)],
    Wish { place: "reno", ready_at, home: "reno", home_by },
    driver,
  )

  for (letter, from, to, opens, closes, pay_cents) in [
    ("P", "reno", "boise", "02T08:00", "02T10:00", 100_000),
    ("Q", "boise", "ogden", "02T16:00", "02T20:00", 80_000),
    ("R", "ogden", "reno", "03T08:00", "03T16:00", 130_000),
  ] {
    board.add_load(letter, new_load(from, to, in_march(opens), in_march(closes), pay_cents))
  }

  board
}

fn at_home_in_a(ready_at: Str, home_by: Str) -> Wish {
  Wish { place: "a", ready_at: in_may(ready_at), home: "a", home_by: in_may(home_by) }
}

// Load P goes from b to c, and load Q from c to a. Ann is an hour from b, so the time off that she
// takes in that hour decides which loads she reaches.
pub fn set_up_triangle(p_closes: Str = "03T02:00") -> Board {
  var board = Board(
    [("a", "b", 60, 60), ("b", "c", 300, 300), ("c", "a", 300, 300)],
    at_home_in_a("01T00:00", home_by: "04T00:00"),
  )

  board.add_load("P", new_load("b", "c", in_may("01T00:00"), in_may(p_closes), 90_000))
  board.add_load("Q", new_load("c", "a", in_may("01T00:00"), in_may("02T21:00"), 90_000))
  board
}

// Load P goes from a to b, and load Q from b to c. Their receivers keep hours.
pub fn set_up_docks(p_closes: Str = "01T18:00", has_windows: Bool = true) -> Board {
  var board = Board(
    [("a", "b", 300, 300), ("b", "c", 240, 240), ("c", "a", 120, 120)],
    at_home_in_a("01T06:00", home_by: "03T00:00"),
  )

  p = new_load("a", "b", "2020-01-01T00:00:00Z", in_may("01T12:00"), 90_000)
  q = new_load("b", "c", "2020-01-01T00:00:00Z", in_may("02T12:00"), 90_000)
  board.add_load("P", if has_windows { due(p, "01T16:00", p_closes) } else { p })
  board.add_load("Q", if has_windows { due(q, "02T07:00", "02T10:00") } else { q })
  board
}

// Three places, two hours apart, with just the loads that are `posted`. P, Q and R lead from a
// round to a, and have tight windows. W, X and Y go the same way, and their pickups have long been
// open.
pub fn set_up_circuit(posted: Str = "PQRWXY") -> Board {
  var board = Board(
    [("a", "b", 120, 120), ("b", "c", 120, 120), ("c", "a", 120, 120)],
    at_home_in_a("01T06:00", home_by: "03T00:00"),
  )

  q = new_load("b", "c", in_may("01T06:00"), in_may("01T18:00"), 90_000)
  r = new_load("c", "a", in_may("01T20:00"), in_may("01T22:00"), 90_000)
  (opens, closes) = ("2021-01-01T00:00:00Z", in_may("04T00:00"))
  for (letter, load) in [
    ("P", new_load("a", "b", in_may("01T12:00"), in_may("01T14:00"), 90_000)),
    ("Q", due(q, "01T19:00", "01T20:00")),
    ("R", due(r, "01T23:00", "02T01:00")),
    ("W", new_load("a", "b", opens, closes, 90_000)),
    ("X", new_load("b", "c", opens, closes, 90_000)),
    ("Y", new_load("c", "a", opens, closes, 90_000)),
  ] {
    if posted.contains(letter) { board.add_load(letter, load) }
  }

  board
}

pub fn Board.add_load(edit self, letter: Str, take load: json.Writer) {
  reply = @dee.post("/loads", load.finish())
  expect reply.status() == 201
  @ids_by_letter[letter] = reply.text_at("id")
}

pub fn Board.id(self, letter: Str) -> Text { @ids_by_letter[letter] }

pub fn Board.path(self, letter: Str) -> Text { "/loads/{@id(letter)}" }

// Requests

pub fn Board.search(self, wish: Wish? = none, limit: Int? = none, by: TestClient? = none) -> Reply {
  query = if limit is some(count) { "?limit={count}" } else { "" }
  (by else @ann).post("/offers{query}", (wish else @wish).json().finish())
}

pub fn Board.claim_loads(self, letters: Str, wish: Wish? = none, by: TestClient? = none) -> Reply {
  ids = letters.char_list().map(letter => @id("{letter}"))
  (by else @ann).post("/chain", (wish else @wish).json().put("loads", ids).finish())
}

pub fn Board.report(
  self,
  last_picked_up: Str?,
  place: Str,
  ready_at: Str,
  used: Used = [0; 4],
  still_loaded: Bool? = none,
  by: TestClient? = none,
) -> Reply {
  id = last_picked_up.map(letter => @id(letter))
  var sent = position(place, ready_at, used).put("last_picked_up", id)
  if still_loaded is some(is_loaded) { sent = sent.put("still_loaded", is_loaded) }
  (by else @ann).post("/chain/delays", sent.finish())
}

pub fn Board.cancel(self, letter: Str, by: TestClient? = none) -> Reply {
  (by else @dee).post("{@path(letter)}/cancel", "")
}

// Ends the sender's own chain.
pub fn Board.end(self, last_picked_up: Str?, by: TestClient? = none) -> Reply {
  (by else @ann).post("/chain/end", @ending(last_picked_up))
}

pub fn Board.end_for_ann(self, last_picked_up: Str?, by: TestClient? = none) -> Reply {
  (by else @dee).post("/chains/{@ann_id}/end", @ending(last_picked_up))
}

fn Board.ending(self, last_picked_up: Str?) -> Text {
  json.object().put("last_picked_up", last_picked_up.map(letter => @id(letter))).finish()
}

// Replies

// Turns a reply's list of ids into letters.
pub fn Board.named(self, reply: Reply, path: Str) -> Text {
  json.decode<List<Text>>(reply.json_at(path)).map(id => @letter(id)).join("")
}

fn Board.letter(self, id: Str) -> Text {
  @ids_by_letter.keys().first_where(letter => @id(letter) == id) else panic("it has no letter")
}

pub fn Board.statuses(self, letters: Str) -> Text {
  letters.char_list().map(letter => @dee.get(@path("{letter}")).text_at("status")).join(" ")
}

// The loads that Ann finds with this status, by following pages of one load each.
pub fn Board.listed(self, status: Str) -> Text {
  var letters = "", from = ""
  loop {
    page = @ann.get("/loads?status={status}&limit=1&from={from}")
    for i in 0..page.int_at("loads.size") { letters.add(@letter(page.text_at("loads.{i}.id"))) }
    if page.json_at("next") == "null" { return letters }
    from = page.text_at("next")
  }
}

// The loads of each of a search's offers.
pub fn Board.offered(self, reply: Reply) -> List<Text> {
  List.filled_by(reply.int_at("offers.size"), i => @named(reply, "offers.{i}.loads"))
}

// A line for each of a search's offers, with its loads, its time home and its pay per day.
pub fn Board.ranking(self, reply: Reply) -> List<Text> {
  chains = @offered(reply)
  List.filled_by(chains.size, i => {
    home_at = @day_and_time(reply.text_at("offers.{i}.home_at"))
    "{chains[i]} {home_at} {reply.int_at("offers.{i}.cents_per_day")}"
  })
}

// The loads that a report or a cancellation releases and keeps, and the chain's pay, miles and time
// home.
pub fn Board.outcome(self, reply: Reply) -> Text {
  expect reply.status() == 200
  (released, kept) = (@named(reply, "released"), @named(reply, "chain.loads"))
  miles = ["loaded", "empty", "total"].map(kind => reply.json_at("chain.miles.{kind}")).join("/")
  (pay, home_at) = (reply.int_at("chain.pay_cents"), @day_and_time(reply.text_at("chain.home_at")))
  "released [{released}], kept [{kept}], pay {pay}, miles {miles}, home {home_at}"
}

// Shortens a time that's in the month of the board's wish, as to "02T08:00".
fn Board.day_and_time(self, stamp: Str) -> Text {
  stamp.trim_prefix(@wish.ready_at[..8]).trim_suffix(":00Z")
}
