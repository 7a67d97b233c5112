// The cheapest chain of conversions between every two modes, which are numbered from 0.
//
// The graph library isn't used, since its costs have only 32 bits: four seconds, in nanoseconds.

import ./costs { Cost, Total }

// The cheapest way from one mode to a destination. It starts by converting to `next`, and takes
// `length` conversions in all.
data Route { cost: Total, next: Size, length: Size }

pub type Routes {
  // direct[from][to] is the cost of a single conversion, if there is one.
  pub readonly direct: List<List<Cost?>>,
  // toward[to][from], so that a round reads all the ways into one mode in order.
  toward: List<List<Route>>,
}

// One conversion of a chain.
pub data Link { from: Size, to: Size, cost: Cost }

pub data NoRoute { from: Size, to: Size }

// Fails unless every mode can be reached from every other.
pub fn Routes.new(take direct: List<List<Cost?>>) -> Routes fails NoRoute {
  require every row in direct { row.size == direct.size }

  var toward = List<List<Route>>()
  for to in 0..direct.size {
    var routes = List<Route>()
    for from, route in routes_to(direct, to) { routes.push(route else fail NoRoute { from, to }) }
    toward.push(routes)
  }

  Routes { direct, toward }
}

pub fn Routes.mode_count(self) -> Size { @direct.size }

// The cost of the cheapest chain.
pub fn Routes.cost(self, from: Size, to: Size) -> Total { @toward[to][from].cost }

// The cheapest chain, in the order in which to run it. It's empty if the two modes are the same.
pub fn Routes.chain(self, from: Size, to: Size) -> List<Link> {
  var links = List<Link>(), mode = from
  while mode != to {
    next = @toward[to][mode].next
    cost = @direct[mode][next] else panic("a route starts with a direct conversion")
    links.push(Link { from: mode, to: next, cost })
    mode = next
  }

  links
}

// Each mode's cheapest route to the destination, if it has one, by Dijkstra's algorithm.
fn routes_to(direct: [List<Cost?>], destination: Size) -> List<Route?> {
  var routes = List<Route?>.filled(direct.size, none)
  var is_settled = List.filled(direct.size, false)
  routes[destination] = Route { cost: 0, next: destination, length: 0 }
  while nearest_unsettled(routes, is_settled) is some((next, onward)) {
    is_settled[next] = true
    offer_routes_through(edit routes, direct, next, onward)
  }

  routes
}

fn nearest_unsettled(routes: [Route?], is_settled: [Bool]) -> (Size, Route)? {
  var nearest: (Size, Route)? = none
  for mode in 0..routes.size {
    if is_settled[mode] { continue }
    route = routes[mode] else continue
    if nearest is some((_, best)) and best.cost <= route.cost { continue }
    nearest = (mode, route)
  }

  nearest
}

// Reroutes each mode for which it's cheaper to convert to `next`, and follow `onward` from there.
fn offer_routes_through(edit routes: [Route?], direct: [List<Cost?>], next: Size, onward: Route) {
  for from in 0..routes.size {
    first_cost = direct[from][next] else continue
    cost = onward.cost + first_cost

    // A tie keeps the known route, or free conversions could lead a chain round in a circle.
    if routes[from] is some(known) and known.cost <= cost { continue }
    routes[from] = Route { cost, next, length: onward.length + 1 }
  }
}
