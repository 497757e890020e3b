import ./hours { Hours, fresh }
import ./loads { Terms, Window }
import ./roads { Roads }
import ./sample_boards { Sample, either_sample, inspect, office_hours, sample, sample_with_windows }
import ./samples { position, roads_of, terms, us_rules }

// Names each chain that a fresh driver in a is offered by the positions of its loads.
fn chains(roads: Roads, home_by: Minute, all_terms: [Terms]) -> List<Text> {
  start = position("a", 0)
  loads = List.filled_by(all_terms.size, i => Load { id: "{i}", terms: all_terms[i] })
  best_offers(
    Planner { roads, rules: us_rules },
    Wish { start, home: "a", home_by },
    loads,
    10,
  ).offers.map(offer => offer.trip.loads().map(load => load.id).join(""))
}

fn there_and_back() -> Roads { roads_of([("a", "b", 100), ("b", "a", 100)]) }

test "an empty board, or a promise that has passed, gives no offers" {
  expect chains(there_and_back(), 9_000, []) == []
  expect chains(there_and_back(), -1, [terms("a", "b", 0, 60)]) == []
}

test "chains are ranked by pay per day, and not by pay" {
  board = [
    terms("a", "b", 0, 0, 100),
    terms("b", "a", 0, 100, 50),
    terms("a", "b", 5_000, 5_000, 900),
  ]
  expect chains(there_and_back(), 9_000, board) == ["01", "0", "1", "012", "02", "12", "2"]
  expect chains(there_and_back(), 200, board) == ["01", "0", "1"]
}

test "a load with no road home is offered only with another that leads there" {
  roads = roads_of([("a", "b", 60), ("b", "c", 60), ("c", "a", 60)])
  expect chains(roads, 9_000, [terms("a", "b", 0, 0), terms("b", "c", 0, 60)]) == ["01", "1"]
}

test "a chain has at most three loads, and none twice" {
  board = List.filled_by(4, i => terms("a", "b", 0, 9_000, 100 + i))
  for chain in chains(roads_of([("a", "b", 10), ("b", "a", 1)]), 9_000, board) {
    expect chain.size <= 3 and Set.of(chain.bytes).size == chain.size
  }
}

test "a chain whose last unloading passes the cycle's limit is offered with no restart" {
  hours = Hours { ..fresh, work_in_cycle: 4_100 }
  start = position("a", 0, hours)
  load = Load { id: "ab", terms: Terms { ..terms("a", "b", 0, 0), unloading_minutes: 60 } }
  planner = Planner { roads: there_and_back(), rules: us_rules }
  found = best_offers(planner, Wish { start, home: "b", home_by: 160 }, [load], 1)
  expect found.offers.map(offer => offer.home_at()) == [160]
}

test "a restart that's due may be taken in the wait for a delivery" {
  roads = roads_of([("a", "b", 60), ("b", "a", 60)])
  hours = Hours { ..fresh, work_in_cycle: 4_140 }
  start = position("a", 0, hours)
  due = Terms { ..terms("a", "b", 0, 0), delivery: Window { opens: 2_100, closes: 2_100 } }
  wish = Wish { start, home: "a", home_by: 2_160 }
  found = best_offers(Planner { roads, rules: us_rules }, wish, [Load { id: "ab", terms: due }], 1)
  expect found.offers.map(offer => offer.home_at()) == [2_160]
}

// Plans every list of one, two or three different loads, and sorts them.
fn plain_search(planner: Planner, wish: Wish, loads: [Load]) -> List<Offer> {
  var orders = List<List<Load>>(), found = List<Offer>()
  for a in loads {
    orders.push([a])
    for b in loads {
      if b == a { continue }
      orders.push([a, b])
      for c in loads {
        if c != a and c != b { orders.push([a, b, c]) }
      }
    }
  }

  for order in orders {
    found.push(offers.plan(planner, wish, order) catch offers.Refusal(_) { continue })
  }

  found.sorted_by(offer => (-offer.cents_per_day(), offer.home_at()))
}

fn expect_as_plain_search(board: Sample) {
  every_offer = plain_search(board.planner(), board.wish, board.loads)
  for count in [1, 3, 50] {
    expect best_offers(board.planner(), board.wish, board.loads, count)
      == Found { offers: every_offer.first_items(count), is_complete: true }
  }
}

test "the search finds just what trying every chain does" (seed: u32) {
  expect_as_plain_search(either_sample(seed))
}

test "for a tired driver with long waits, the search finds what trying every chain does" (
  seed: u32,
) {
  var board = office_hours(seed, towns: 3, load_count: 14)
  board.wish.start.standing.hours.work_in_cycle = 4_200 - Int(seed) % 1_500
  expect_as_plain_search(board)
}

test "an inspector finds no fault in any offer" (seed: u32) {
  board = either_sample(seed)
  planner = board.planner()
  for offer in best_offers(planner, board.wish, board.loads, 10).offers { inspect(board, offer) }
}

test "the samples often have chains of three to compare" {
  has_windows = each(false, true)
  boards = List.filled_by(100, seed => {
    if has_windows { sample_with_windows(u32(seed)) } else { sample(u32(seed)) }
  })

  with_three = boards.count(board => {
    planner = board.planner()
    plain_search(planner, board.wish, board.loads).any(offer => offer.trip.hauls.size == 3)
  })

  expect with_three >= 15
}

test "a search that runs out of budget says so, and offers what it has found" (
  seed: u32,
  budget: u16,
) {
  board = either_sample(seed)
  planner = board.planner()
  every_offer = plain_search(planner, board.wish, board.loads)
  found = best_offers(planner, board.wish, board.loads, 3, budget)
  expect found.offers.all(offer => every_offer.has(offer))
  if found.is_complete { expect found.offers == every_offer.first_items(3) }
}
