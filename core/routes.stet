// The cheapest chain of conversions between every two modes, which are numbered from 0.
//
// The graph library isn't used, since its costs have only 32 bits: four seconds, in nanoseconds.

import ./costs { Cost, Total }

// The cheapest way from one mode to a destination. It starts by converting to `next`, and takes
// `length` conversions in all.
data Route { cost: Total, next: Size, length: Size }

pub type Routes {
  // direct[from][to] is the cost of a single conversion, if there is one.
  pub readonly direct: List<List<Cost?>>,
  // toward[to][from], so that a round reads all the ways into one mode in order.
  toward: List<List<Route>>,
}
  claim is_square(@direct) and @toward.size == @direct.size
  claim every to, routes in @toward { are_cheapest(@direct, to, routes) }
  claim every routes in @toward {
    every route in routes { route.cost <= @direct.size * Int.max_value() }
  }

// One conversion of a chain.
pub data Link { from: Size, to: Size, cost: Cost }

pub data NoRoute { from: Size, to: Size }

// Fails unless every mode can be reached from every other.
pub fn Routes.new(take direct: List<List<Cost?>>) -> Routes fails NoRoute {
  require every row in direct { row.size == direct.size }
  claim succeeds == is_connected(direct)
  claim if succeeds { result.direct == old direct }
  claim if fails gap {
    gap.from < direct.size and gap.to < direct.size and not can_reach(direct, gap.from, gap.to)
  }

  claim terminates
  claim never panics

  var toward = List<List<Route>>()
  for to in 0..direct.size { toward.push(routes_to(direct, to)) }
  routes = Routes { direct, toward }
  prove every from in 0..routes.mode_count() {
    every to in 0..routes.mode_count() { can_reach(routes.direct, from, to) }
  } by {
    route_is_a_chain(routes, from, from, to, [])
  }

  routes
}

pub fn Routes.mode_count(self) -> Size { @direct.size }

// The cost of the cheapest chain.
pub fn Routes.cost(self, from: Size, to: Size) -> Total {
  require from < @mode_count(), to < @mode_count()
  claim 0 <= result <= @mode_count() * Int.max_value()
  claim never panics

  @toward[to][from].cost
}

// The cheapest chain, in the order in which to run it. It's empty if the two modes are the same.
pub fn Routes.chain(self, from: Size, to: Size) -> List<Link> {
  require from < @mode_count(), to < @mode_count()
  claim is_chain(@direct, result, from, to) and price_of(result) == @cost(from, to)
  claim result.is_empty() == (from == to)
  claim every link in result { link.from < @mode_count() and link.to < @mode_count() }
  claim never panics

  var links = List<Link>(), mode = from
  while mode != to {
    invariant mode < @mode_count() and is_chain(@direct, links, from, mode)
    invariant price_of(links) + @cost(mode, to) == @cost(from, to)
    decreases @toward[to][mode].length

    next = @toward[to][mode].next
    cost = @direct[mode][next] else panic("a route starts with a direct conversion")
    links.push(Link { from: mode, to: next, cost })
    mode = next
  }

  links
}

fn routes_to(direct: [List<Cost?>], to: Size) -> List<Route> {
  proved require is_square(direct) and to < direct.size
  claim if succeeds { are_cheapest(direct, to, result) }
  claim if succeeds {
    every route in result { route.cost <= direct.size * Int.max_value() }
  }

  claim if fails gap {
    gap.from < direct.size and gap.to == to and not can_reach(direct, gap.from, to)
  }

  found = search(direct, to)
  prove every from in 0..direct.size {
    every chain: Chain {
      if is_chain(direct, chain.links, from, to) { found[from] is not none }
    }
  } by {
    search_misses_no_chain(direct, found, chain.links, from, to)
  }

  var routes = List<Route>()
  for from, route in found {
    invariant routes.size == from and every done in 0..from { found[done] == routes[done] }

    routes.push(route else fail NoRoute { from, to })
  }

  routes
}

// Each mode's cheapest route to `to`, if it has one, by Dijkstra's algorithm.
fn search(direct: [List<Cost?>], to: Size) -> List<Route?> {
  proved require is_square(direct) and to < direct.size
  claim are_real(direct, to, result)
  claim every next in 0..direct.size { has_no_shortcut_through(direct, result, next) }
  claim every found in result {
    if found is some(route) { route.cost <= direct.size * Int.max_value() }
  }

  claim never panics

  var routes = List<Route?>.filled(direct.size, none)
  var is_settled = List.filled(direct.size, false)
  routes[to] = Route { cost: 0, next: to, length: 0 }
  spec var radius = 0  // The cost of the route that was settled last.
  while nearest_unsettled(routes, is_settled) is some((next, onward)) {
    // Routes stay real because each leads through a settled mode, whose own route can't improve.
    invariant are_real(direct, to, routes)
    invariant every mode in 0..direct.size {
      if is_settled[mode] { routes[mode] is some(route) and route.cost <= radius }
    }

    invariant every mode in 0..direct.size {
      if routes[mode] is some(route) {
        (is_settled[mode] or route.cost >= radius) and (mode == to or is_settled[route.next])
      }
    }

    invariant every mode in 0..direct.size {
      if is_settled[mode] { has_no_shortcut_through(direct, routes, mode) }
    }

    // A route passes only through settled modes, which keeps its length and its cost from
    // overflowing.
    invariant every mode in 0..direct.size {
      if routes[mode] is some(route) {
        route.length <= is_settled.count(settled => settled)
          and route.cost <= route.length * Int.max_value()
      }
    }

    decreases is_settled.count(settled => not settled)

    spec radius = onward.cost
    is_settled[next] = true
    offer_routes_through(edit routes, direct, next, onward)
  }

  routes
}

fn nearest_unsettled(routes: [Route?], is_settled: [Bool]) -> (Size, Route)? {
  proved require routes.size == is_settled.size
  claim if result is some((mode, route)) {
    mode < routes.size and not is_settled[mode] and routes[mode] == route
  }

  claim every mode in 0..routes.size {
    if not is_settled[mode] and routes[mode] is some(route) {
      result is some((_, best)) and best.cost <= route.cost
    }
  }

  var nearest: (Size, Route)? = none
  for mode in 0..routes.size {
    if is_settled[mode] { continue }
    route = routes[mode] else continue
    if nearest is some((_, best)) and best.cost <= route.cost { continue }
    nearest = (mode, route)
  }

  nearest
}

// Reroutes each mode for which it's cheaper to convert to `next`, and follow `onward` from there.
fn offer_routes_through(edit routes: [Route?], direct: [List<Cost?>], next: Size, onward: Route) {
  proved require is_square(direct) and next < direct.size and routes.size == direct.size
  proved require onward.length < direct.size and 0 <= onward.cost <= onward.length * Int.max_value()
  claim every from in 0..routes.size {
    is_better_of((old routes)[from], direct[from][next], next, onward, routes[from])
  }

  claim never panics

  for from in 0..routes.size {
    first_cost = direct[from][next] else continue
    cost = onward.cost + first_cost

    // A tie keeps the known route, or free conversions could lead a chain round in a circle.
    if routes[from] is some(known) and known.cost <= cost { continue }
    routes[from] = Route { cost, next, length: onward.length + 1 }
  }
}

// The rest of this file is for the claims, and is never compiled.

// Whether the links lead from one mode to the other, by real conversions at their real prices.
pub spec fn is_chain(direct: [List<Cost?>], links: [Link], from: Int, to: Int) -> Bool {
  last = links.last() else return from == to
  last.to == to
    and direct.get(last.from) is some(row)
    and to < row.size
    and row[to] == last.cost
    and is_chain(direct, links[..links.size - 1], from, last.from)
}

pub spec fn price_of(links: [Link]) -> Int { links.sum(link => link.cost) }

// A list of links of any length, for `any` and `every` to range over.
pub spec data Chain { links: List<Link> }

pub spec fn can_reach(direct: [List<Cost?>], from: Int, to: Int) -> Bool {
  any chain: Chain { is_chain(direct, chain.links, from, to) }
}

pub spec fn is_connected(direct: [List<Cost?>]) -> Bool {
  every from in 0..direct.size {
    every to in 0..direct.size { can_reach(direct, from, to) }
  }
}

// A chain that has got as far as `via` can be finished by following the routes.
proof fn route_is_a_chain(routes: Routes, from: Size, via: Size, to: Size, links: [Link]) {
  require via < routes.mode_count(), to < routes.mode_count()
  require is_chain(routes.direct, links, from, via)
  claim can_reach(routes.direct, from, to)
  decreases routes.toward[to][via].length

  next = routes.toward[to][via].next
  if via != to and routes.direct[via][next] is some(cost) {
    route_is_a_chain(routes, from, next, to, links + [Link { from: via, to: next, cost }])
  }
}

// If the search found a route from a chain's end, it found one from its start.
proof fn search_misses_no_chain(
  direct: [List<Cost?>],
  found: [Route?],
  links: [Link],
  from: Int,
  to: Int,
) {
  require 0 <= to < found.size, found.size == direct.size, found[to] is not none
  require every next in 0..direct.size { has_no_shortcut_through(direct, found, next) }
  claim if is_chain(direct, links, from, to) { 0 <= from < found.size and found[from] is not none }

  if is_chain(direct, links, from, to) and links.last() is some(last) {
    search_misses_no_chain(direct, found, links[..links.size - 1], from, last.from)
  }
}

pub proof fn no_chain_is_cheaper(routes: Routes, links: [Link], from: Size, to: Size) {
  require from < routes.mode_count(), to < routes.mode_count()
  require is_chain(routes.direct, links, from, to)
  claim routes.cost(from, to) <= price_of(links)

  if links.last() is some(last) {
    no_chain_is_cheaper(routes, links[..links.size - 1], from, last.from)
    no_detour_is_cheaper(routes, from, last.from, to)
  }
}

pub proof fn no_detour_is_cheaper(routes: Routes, from: Size, via: Size, to: Size) {
  require from < routes.mode_count(), via < routes.mode_count(), to < routes.mode_count()
  claim routes.cost(from, to) <= routes.cost(from, via) + routes.cost(via, to)
  decreases routes.toward[via][from].length

  if from != via {
    no_detour_is_cheaper(routes, routes.toward[via][from].next, via, to)
  }
}

spec fn is_square(direct: [List<Cost?>]) -> Bool {
  every row in direct { row.size == direct.size }
}

// Each route can be followed at its stated cost, and no other first conversion would improve it.
spec fn are_cheapest(direct: [List<Cost?>], to: Int, routes: [Route]) -> Bool {
  is_square(direct)
    and routes.size == direct.size
    and 0 <= to < routes.size
    and routes[to].cost == 0
    and (every from, route in routes {
      route.cost >= 0
        and route.next < routes.size
        and (from == to or extends(route, direct[from][route.next], routes[route.next]))
    })
    and every from in 0..routes.size {
      every next in 0..routes.size {
        if direct[from][next] is some(first) { routes[from].cost <= first + routes[next].cost }
      }
    }
}

// Whether a route is one conversion, followed by `onward`.
spec fn extends(route: Route, first_cost: Cost?, onward: Route) -> Bool {
  first_cost is some(first)
    and route.cost == first + onward.cost
    and route.length == onward.length + 1
}

// Each route that the search has found can be followed at its stated cost.
spec fn are_real(direct: [List<Cost?>], to: Int, routes: [Route?]) -> Bool {
  is_square(direct)
    and routes.size == direct.size
    and 0 <= to < routes.size
    and routes[to] is some(arrived)
    and arrived.cost == 0
    and every from in 0..routes.size {
      if routes[from] is some(route) {
        route.cost >= 0
          and route.next < routes.size
          and (from == to
            or (routes[route.next] is some(onward)
              and extends(route, direct[from][route.next], onward)))
      }
    }
}

spec fn has_no_shortcut_through(direct: [List<Cost?>], routes: [Route?], next: Int) -> Bool {
  is_square(direct)
    and routes.size == direct.size
    and 0 <= next < routes.size
    and every from in 0..routes.size {
      if direct[from][next] is some(first) and routes[next] is some(onward) {
        routes[from] is some(route) and route.cost <= first + onward.cost
      }
    }
}

// Whether `kept` is the better of the known route and the one through `next`.
spec fn is_better_of(
  known: Route?,
  first_cost: Cost?,
  next: Int,
  onward: Route,
  kept: Route?,
) -> Bool {
  first = first_cost else return kept == known
  if known is some(route) and route.cost <= first + onward.cost { return kept == known }
  kept is some(route) and route.next == next and extends(route, first, onward)
}
