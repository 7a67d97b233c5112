// What a run of switches costs, beside what it would cost if each switch were run backward.
//
// The work function only pays for the way back from each switch, which may be free when the way
// there is dear. But a walk among n modes has to go round in circles, and one way round a circle
// costs at most n - 1 times the other. This file is only for the proofs, and is never compiled.

import ./routes { Routes, no_detour_is_cheaper }

// A walk is the modes that a program has been in, from the first to the current one.
pub spec fn is_walk(routes: Routes, walk: [Size]) -> Bool {
  walk.size > 0 and every mode in walk { mode < routes.mode_count() }
}

pub spec fn cost_forward(routes: Routes, walk: [Size]) -> Int {
  require is_walk(routes, walk)
  claim result >= 0

  last = walk.size - 1
  if last == 0 {
    0
  } else {
    cost_forward(routes, walk[..last]) + routes.cost(walk[last - 1], walk[last])
  }
}

pub spec fn cost_backward(routes: Routes, walk: [Size]) -> Int {
  require is_walk(routes, walk)
  claim result >= 0

  last = walk.size - 1
  if last == 0 {
    0
  } else {
    cost_backward(routes, walk[..last]) + routes.cost(walk[last], walk[last - 1])
  }
}

// However long a walk is, it costs at most n - 1 times the way round it in the other direction.
pub proof fn walk_is_bounded(routes: Routes, walk: [Size]) {
  require is_walk(routes, walk)
  claim cost_forward(routes, walk) <= (routes.mode_count() - 1) * way_round_backward(routes, walk)

  path = without_circles(walk)
  circles_are_bounded(routes, walk)
  circle_is_bounded(routes, path)
}

// The cost of going straight to a walk's end, and then retracing its steps.
pub spec fn way_round_backward(routes: Routes, walk: [Size]) -> Int {
  require is_walk(routes, walk)

  routes.cost(walk[0], walk[walk.size - 1]) + cost_backward(routes, walk)
}

// The cost of following a walk, and then going straight back to its start.
spec fn way_round_forward(routes: Routes, walk: [Size]) -> Int {
  require is_walk(routes, walk)

  cost_forward(routes, walk) + routes.cost(walk[walk.size - 1], walk[0])
}

// What's left of a walk if each circle is cut out as soon as it closes.
spec fn without_circles(walk: [Size]) -> [Size] {
  claim result.all_distinct(mode => mode)
  claim every mode in result { walk.has(mode) }
  claim if walk.size > 0 {
    result.size > 0 and result[0] == walk[0] and result[result.size - 1] == walk[walk.size - 1]
  } else {
    result.size == 0
  }

  mode = walk.last() else return []
  path = without_circles(walk[..walk.size - 1])
  if path.find(mode) is some(at) { path[..at + 1] } else { path + [mode] }
}

// The bound holds of the circles that were cut out, since it holds of each one.
proof fn circles_are_bounded(routes: Routes, walk: [Size]) {
  require is_walk(routes, walk)
  claim is_walk(routes, without_circles(walk))
  claim cost_forward(routes, walk) - cost_forward(routes, without_circles(walk))
    <= (routes.mode_count() - 1)
      * (cost_backward(routes, walk) - cost_backward(routes, without_circles(walk)))

  if walk.size > 1 {
    earlier = walk[..walk.size - 1]
    circles_are_bounded(routes, earlier)
    path = without_circles(earlier)
    if path.find(walk[walk.size - 1]) is some(at) {
      costs_add_up(routes, path, at)
      circle_is_bounded(routes, path[at..])
    }
  }
}

// A circle that repeats no mode has at most n of them.
proof fn circle_is_bounded(routes: Routes, path: [Size]) {
  require is_walk(routes, path), path.all_distinct(mode => mode)
  claim way_round_forward(routes, path)
    <= (routes.mode_count() - 1) * way_round_backward(routes, path)

  pigeonhole_in_range(path, mode => mode, 0, routes.mode_count())
  each_step_costs_one_way_round(routes, path)
}

// Any one switch of a circle could be made by going the other way round.
proof fn each_step_costs_one_way_round(routes: Routes, walk: [Size]) {
  require is_walk(routes, walk)
  claim way_round_forward(routes, walk) <= (walk.size - 1) * way_round_backward(routes, walk)
  claim routes.cost(walk[walk.size - 1], walk[0]) <= cost_backward(routes, walk)

  last = walk.size - 1
  if last > 0 {
    (first, previous, mode) = (walk[0], walk[last - 1], walk[last])
    each_step_costs_one_way_round(routes, walk[..last])
    no_detour_is_cheaper(routes, first, mode, previous)
    no_detour_is_cheaper(routes, mode, previous, first)
    no_detour_is_cheaper(routes, previous, first, mode)

    // One more mode never makes the way round backward cheaper.
    prove way_round_backward(routes, walk[..last]) <= way_round_backward(routes, walk)

    // It adds at most a trip there and back to the way forward, which the way backward covers.
    prove way_round_forward(routes, walk)
      <= way_round_forward(routes, walk[..last]) + way_round_backward(routes, walk)
  }
}

proof fn costs_add_up(routes: Routes, walk: [Size], at: Int) {
  require is_walk(routes, walk), 0 <= at < walk.size
  claim cost_forward(routes, walk)
    == cost_forward(routes, walk[..at + 1]) + cost_forward(routes, walk[at..])
  claim cost_backward(routes, walk)
    == cost_backward(routes, walk[..at + 1]) + cost_backward(routes, walk[at..])

  if at < walk.size - 1 { costs_add_up(routes, walk[..walk.size - 1], at) }
}
