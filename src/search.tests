import ./hours { fresh }
import ./loads { Terms }
import ./logbook { Standing }
import ./roads { Roads }
import ./samples { roads_of, terms, us_rules }
import ./trips { Position }

// Names each chain that a fresh driver in a is offered by the positions of its loads.
fn chains(roads: Roads, home_by: Minute, all_terms: [Terms]) -> List<Text> {
  start = Position { place: "a", standing: Standing { time: 0, hours: fresh } }
  loads = List.filled_by(all_terms.size, i => Load { id: "{i}", terms: all_terms[i] })
  best_offers(Planner { roads, rules: us_rules }, Wish { start, home: "a", home_by }, loads, 10)
    .map(offer => offer.trip.loads().map(load => load.id).join(""))
}

fn there_and_back() -> Roads { roads_of([("a", "b", 100), ("b", "a", 100)]) }

test "an empty board, or a promise that has passed, gives no offers" {
  expect chains(there_and_back(), 9_000, []) == []
  expect chains(there_and_back(), -1, [terms("a", "b", 0, 60)]) == []
}

test "chains are ranked by pay per day, and not by pay" {
  board = [
    terms("a", "b", 0, 0, 100),
    terms("b", "a", 0, 100, 50),
    terms("a", "b", 5_000, 5_000, 900),
  ]
  expect chains(there_and_back(), 9_000, board) == ["01", "0", "1", "012", "02", "12", "2"]
  expect chains(there_and_back(), 200, board) == ["01", "0", "1"]
}

test "a load with no road home is offered only with another that leads there" {
  roads = roads_of([("a", "b", 60), ("b", "c", 60), ("c", "a", 60)])
  expect chains(roads, 9_000, [terms("a", "b", 0, 0), terms("b", "c", 0, 60)]) == ["01", "1"]
}

test "a chain has at most three loads, and none twice" {
  board = List.filled_by(4, i => terms("a", "b", 0, 9_000, 100 + i))
  for chain in chains(roads_of([("a", "b", 10), ("b", "a", 1)]), 9_000, board) {
    expect chain.size <= 3 and Set.of(chain.bytes).size == chain.size
  }
}
