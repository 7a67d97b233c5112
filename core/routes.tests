test "a chain of cheap conversions beats a dear direct one" {
  routes = Routes.new([[none, 2, 9], [none, none, 3], [1, none, none]])
  expect routes.cost(0, 2) == 5
  expect routes.chain(0, 2) == [Link { from: 0, to: 1, cost: 2 }, Link { from: 1, to: 2, cost: 3 }]
  expect routes.chain(2, 0) == [Link { from: 2, to: 0, cost: 1 }]
}

test "staying is free, even if a mode has a price for converting to itself" {
  routes = Routes.new([[7]])
  expect routes.cost(0, 0) == 0 and routes.chain(0, 0).is_empty()
}

test "free conversions don't send a chain round in a circle" {
  routes = Routes.new([[0, 0, 5], [0, 0, 5], [0, 0, 0]])
  expect routes.chain(each(0, 1), 2).size == 1
}

test "a chain may cost more than an Int holds" {
  most = Int.max_value()
  routes = Routes.new([[none, most, none], [none, none, most], [most, none, none]])
  expect routes.cost(0, 2) == 2 * i128(most)
}

expect Routes.new([[none, 1], [none, none]]) fails NoRoute { from: 1, to: 0 }

type Small = Int where 0 <= it <= 6

// Tries every chain of at most `limit` conversions.
fn cheapest_by_search(direct: [List<Cost?>], from: Int, to: Int, limit: Int) -> Int? {
  if from == to { return 0 }
  if limit <= 0 { return none }
  var totals = List<Int>()
  for next, price in direct[from] {
    if price is some(first) and cheapest_by_search(direct, next, to, limit - 1) is some(rest) {
      totals.push(first + rest)
    }
  }

  totals.min()
}

test "each chain is the cheapest that a full search finds" (prices: [[Small?; 5]; 5]) {
  direct = prices.map(row => row.map(price => price.map(cost => Cost(cost))))
  routes = Routes.new(direct) catch missing {
    expect cheapest_by_search(direct, missing.from, missing.to, 4) is none
    return
  }

  for from in 0..5 {
    for to in 0..5 {
      chain = routes.chain(from, to)
      expect cheapest_by_search(direct, from, to, 4) == chain.sum(link => link.cost)
      expect routes.cost(from, to) == chain.sum(link => link.cost)

      var mode = from
      for link in chain {
        expect link.from == mode and direct[mode][link.to] == link.cost
        mode = link.to
      }

      expect mode == to
    }
  }
}
