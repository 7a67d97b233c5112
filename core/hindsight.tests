test "the planner pays for leaving the start, and may end anywhere" {
  var hindsight = Hindsight.new(Routes.new([[none, 10], [3, none]]), 0)
  expect hindsight.best() == 0
  hindsight.record([6, 0])
  expect hindsight.best() == 6
  hindsight.record([6, 0])
  expect hindsight.best() == 10
}

test "a history can end in a mode that couldn't serve the last round" {
  var hindsight = Hindsight.new(Routes.new([[none, 10], [3, none]]), 0)
  hindsight.record([none, 1])
  expect hindsight.ending_in == [14, 11]
}

test "totals stay exact beyond the range of an Int" {
  var hindsight = Hindsight.new(Routes.new([[none]]), 0)
  for _ in 0..3 { hindsight.record([Int.max_value()]) }
  expect hindsight.best() == 3 * i128(Int.max_value())
}

type Small = Int where 0 <= it <= 12

// Tries every choice of mode for every round.
fn best_by_search(routes: Routes, from: Size, rounds: [List<Cost?>]) -> Total {
  round = rounds.first() else return 0
  var totals = List<Total>()
  for mode, cost in round {
    work = cost else continue
    totals.push(routes.cost(from, mode) + work + best_by_search(routes, mode, rounds[1..]))
  }

  totals.min() else panic("some mode can serve the round")
}

test "the hindsight figure is the least of all plans" (
  prices: [[Small; 3]; 3],
  drawn: [[Small?; 3]; 6],
) {
  routes = Routes.new(prices.map(row => row.map(price => some(Cost(price)))))
  var hindsight = Hindsight.new(routes, 1), rounds = List<List<Cost?>>()
  for costs in drawn.filter(costs => costs.any(cost => cost is not none)) {
    round = costs.map(cost => cost.map(work => Cost(work)))
    hindsight.record(round)
    rounds.push(round)
    expect hindsight.best() == best_by_search(routes, 1, rounds)
  }
}
