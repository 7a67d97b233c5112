// The mode that a forecast proposes for this round, if it's taken at its word.

import ./costs { Cost, Total }
import ./hindsight { Plan }
import ./policy { Candidate, Policy, is_round_played, price_now }
import ./rounds { are_rounds, is_round }
import ./routes { Routes, no_detour_is_cheaper }

// `baseline` has played `round`, and `forecast` is the rounds that should follow it. Every plan has
// to end where the baseline would, so that none looks cheap by leaving a switch for later.
pub fn propose(baseline: Policy, current: Size, round: [Cost?], forecast: [List<Cost?>]) -> Size {
  spec count = baseline.hindsight.routes.mode_count()

  proved require current < count and is_round(count, round) and are_rounds(count, forecast)
  claim result < count and round[result] is not none
  claim is_proposal(baseline, current, round, forecast, result)

  // A switch can always wait, so none is proposed unless it makes this round's work cheaper.
  claim if result != current and round[current] is some(staying) {
    round[result] is some(work_cost) and work_cost < staying
  }

  routes = baseline.hindsight.routes
  onward = costs_onward(routes, forecast, mode_after(baseline, forecast))
  best_step(routes, current, round, onward).mode
}

// Where the baseline would end if the forecast came true.
fn mode_after(baseline: Policy, forecast: [List<Cost?>]) -> Size {
  proved require are_rounds(baseline.hindsight.routes.mode_count(), forecast)
  claim result < baseline.hindsight.routes.mode_count() and would_end_in(baseline, forecast, result)

  var imagined = copy baseline
  spec var run = Run { states: [baseline] }
  for at, round in forecast {
    invariant is_run(baseline, forecast[..at], run) and identical(run.states[at], imagined)

    _ = imagined.play(round)
    spec run = Run { states: run.states + [imagined] }
  }

  imagined.mode
}

// From each mode, the cost of the cheapest plan that serves the rounds and then switches to `end`.
fn costs_onward(routes: Routes, rounds: [List<Cost?>], end: Size) -> List<Total> {
  proved require end < routes.mode_count() and are_rounds(routes.mode_count(), rounds)
  claim are_least_from_each(routes, rounds, end, result) and can_switch_first(routes, result)

  var onward = List.filled_by(routes.mode_count(), from => routes.cost(from, end))
  proof no_rounds(routes, end, onward)
  for at, round in reverse rounds {
    invariant are_least_from_each(routes, rounds[at..], end, onward)

    spec later = onward
    onward = List.filled_by(onward.size, from => best_step(routes, from, round, onward).score)
    proof one_round_earlier(routes, rounds[at..], end, later, onward)
  }

  onward
}

// The best mode in which to serve a round, given the cost of carrying on from each. It's inline
// for speed, since its loop is the inner one of a forecast's plans.
inline fn best_step(routes: Routes, from: Size, round: [Cost?], onward: [Total]) -> Candidate {
  proved require is_round(routes.mode_count(), round)
    and from < round.size
    and onward.size == round.size
  claim is_best_step(routes, from, round, onward, round.size, result)
  claim is_least_step(routes, from, round, onward, result.score)

  var best: Candidate? = none
  for mode, cost in round {
    invariant if best is some(leader) {
      leader.mode < mode and is_best_step(routes, from, round, onward, mode, leader)
    } else {
      every done in 0..mode { round[done] is none }
    }

    work_cost = cost else continue
    price = routes.cost(from, mode) + work_cost
    candidate = Candidate { mode, score: price + onward[mode], price }
    if best is some(rival) and not candidate.beats(rival, from) { continue }
    best = candidate
  }

  best else panic("some mode can serve the round")
}

// The rest of this file is for the claims, and is never compiled.

pub spec fn is_proposal(
  baseline: Policy,
  current: Int,
  round: [Cost?],
  forecast: [List<Cost?>],
  chosen: Int,
) -> Bool {
  any end in 0..round.size {
    would_end_in(baseline, forecast, end)
      and starts_best_plan(baseline.hindsight.routes, current, round, forecast, end, chosen)
  }
}

// A policy as it starts, and then after each round.
spec data Run { states: List<Policy> }

spec fn is_run(start: Policy, rounds: [List<Cost?>], run: Run) -> Bool {
  run.states.size == rounds.size + 1
    and identical(run.states[0], start)
    and every at in 0..rounds.size {
      is_round_played(run.states[at], rounds[at], run.states[at + 1])
    }
}

spec fn would_end_in(start: Policy, rounds: [List<Cost?>], end: Int) -> Bool {
  any run: Run {
    is_run(start, rounds, run) and run.states[rounds.size].mode == end
  }
}

// Whether a plan that serves `round` in `chosen` is the cheapest of all. A tie goes to `current`,
// then to the mode that costs least now, and then to the one that's listed first.
spec fn starts_best_plan(
  routes: Routes,
  current: Int,
  round: [Cost?],
  forecast: [List<Cost?>],
  end: Int,
  chosen: Int,
) -> Bool {
  price = price_now(routes, current, round, chosen) else return false
  any best: Plan {
    plan_cost(routes, chosen, forecast, best, end) is some(rest) and every mode in 0..round.size {
      every plan: Plan {
        if price_now(routes, current, round, mode) is some(other_price)
            and plan_cost(routes, mode, forecast, plan, end) is some(other_rest) {
          (price + rest, chosen != current, price, chosen)
            <= (other_price + other_rest, mode != current, other_price, mode)
        }
      }
    }
  }
}

// The cost of following a plan from a mode, and then switching to `end`. It's none unless the plan
// gives each round a mode that can serve it.
spec fn plan_cost(routes: Routes, from: Int, rounds: [List<Cost?>], plan: Plan, end: Int) -> Int? {
  decreases rounds.size

  count = routes.mode_count()
  if not (plan.modes.size == rounds.size and 0 <= from < count and 0 <= end < count) { return none }
  if rounds.is_empty() { return routes.cost(from, end) }
  first = try price_now(routes, from, rounds[0], plan.modes[0])
  first + (try plan_cost(routes, plan.modes[0], rounds[1..], Plan { modes: plan.modes[1..] }, end))
}

// Some plan costs just this much, and none costs less.
spec fn is_least_from(
  routes: Routes,
  from: Int,
  rounds: [List<Cost?>],
  end: Int,
  total: Int,
) -> Bool {
  (any plan: Plan { plan_cost(routes, from, rounds, plan, end) == total }) and every plan: Plan {
    if plan_cost(routes, from, rounds, plan, end) is some(cost) { total <= cost }
  }
}

spec fn are_least_from_each(
  routes: Routes,
  rounds: [List<Cost?>],
  end: Int,
  totals: [Total],
) -> Bool {
  totals.size == routes.mode_count()
    and every from in 0..totals.size { is_least_from(routes, from, rounds, end, totals[from]) }
}

// Carrying on from a mode costs no more than switching to another, and carrying on from there.
spec fn can_switch_first(routes: Routes, totals: [Total]) -> Bool {
  totals.size == routes.mode_count() and every from in 0..totals.size {
    every to in 0..totals.size { totals[from] <= routes.cost(from, to) + totals[to] }
  }
}

// Whether `best` beats the rest of the first `count` modes.
spec fn is_best_step(
  routes: Routes,
  from: Int,
  round: [Cost?],
  onward: [Total],
  count: Int,
  best: Candidate,
) -> Bool {
  onward.size == round.size
    and price_now(routes, from, round, best.mode) == best.price
    and best.score == best.price + onward[best.mode]
    and every mode in 0..count {
      if price_now(routes, from, round, mode) is some(price) {
        (best.score, best.mode != from, best.price, best.mode)
          <= (price + onward[mode], mode != from, price, mode)
      }
    }
}

spec fn is_least_step(
  routes: Routes,
  from: Int,
  round: [Cost?],
  onward: [Total],
  total: Int,
) -> Bool {
  onward.size == round.size
    and (any mode in 0..round.size { price_now(routes, from, round, mode) == total - onward[mode] })
    and every mode in 0..round.size {
      if price_now(routes, from, round, mode) is some(price) { total <= price + onward[mode] }
    }
}

proof fn no_rounds(routes: Routes, end: Size, totals: [Total]) {
  require totals.size == routes.mode_count(), end < totals.size
  require every from in 0..totals.size { totals[from] == routes.cost(from, end) }
  claim are_least_from_each(routes, [], end, totals) and can_switch_first(routes, totals)

  prove every from in 0..totals.size {
    plan_cost(routes, from, [], Plan { modes: [] }, end) == totals[from]
  }

  prove every from in 0..totals.size {
    every to in 0..totals.size { totals[from] <= routes.cost(from, to) + totals[to] }
  } by {
    no_detour_is_cheaper(routes, from, to, end)
  }
}

proof fn one_round_earlier(
  routes: Routes,
  rounds: [List<Cost?>],
  end: Size,
  later: [Total],
  totals: [Total],
) {
  require rounds.size > 0, totals.size == routes.mode_count(), end < totals.size
  require are_least_from_each(routes, rounds[1..], end, later)
  require every from in 0..totals.size {
    is_least_step(routes, from, rounds[0], later, totals[from])
  }

  claim are_least_from_each(routes, rounds, end, totals) and can_switch_first(routes, totals)

  prove every from in 0..totals.size { is_least_from(routes, from, rounds, end, totals[from]) } by {
    least_step_starts_least_plan(routes, from, rounds, end, later, totals[from])
  }

  prove every from in 0..totals.size {
    every to in 0..totals.size { totals[from] <= routes.cost(from, to) + totals[to] }
  } by {
    prove every mode in 0..totals.size {
      if price_now(routes, to, rounds[0], mode) is some(price) {
        price_now(routes, from, rounds[0], mode) is some(direct)
          and direct <= routes.cost(from, to) + price
      }
    } by {
      no_detour_is_cheaper(routes, from, to, mode)
    }
  }
}

proof fn least_step_starts_least_plan(
  routes: Routes,
  from: Size,
  rounds: [List<Cost?>],
  end: Size,
  later: [Total],
  total: Int,
) {
  require rounds.size > 0,
    end < routes.mode_count(),
    are_least_from_each(routes, rounds[1..], end, later)
  require is_least_step(routes, from, rounds[0], later, total)
  claim is_least_from(routes, from, rounds, end, total)

  // The plan that meets the total is the step's mode, and then the best plan from there.
  prove every mode in 0..later.size {
    every plan: Plan {
      if price_now(routes, from, rounds[0], mode) is some(price)
          and plan_cost(routes, mode, rounds[1..], plan, end) == total - price {
        any longer: Plan { plan_cost(routes, from, rounds, longer, end) == total }
      }
    }
  } by {
    prove plan_cost(routes, from, rounds, Plan { modes: [mode] + plan.modes }, end) == total
  }
}
