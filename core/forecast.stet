// The mode that a forecast proposes for this round, if it's taken at its word.

import ./costs { Cost, Total }
import ./policy { Candidate, Policy }
import ./routes { Routes }

// `baseline` has played `round`, and `forecast` is the rounds that should follow it. Every plan has
// to end where the baseline would, so that none looks cheap by leaving a switch for later.
pub fn propose(baseline: Policy, current: Size, round: [Cost?], forecast: [List<Cost?>]) -> Size {
  routes = baseline.hindsight.routes
  onward = costs_onward(routes, forecast, mode_after(baseline, forecast))
  best_step(routes, current, round, onward).mode
}

// Where the baseline would end if the forecast came true.
fn mode_after(baseline: Policy, forecast: [List<Cost?>]) -> Size {
  var imagined = copy baseline
  for round in forecast { _ = imagined.play(round) }
  imagined.mode
}

// From each mode, the cost of the cheapest plan that serves the rounds and then switches to `end`.
fn costs_onward(routes: Routes, rounds: [List<Cost?>], end: Size) -> List<Total> {
  var onward = List.filled_by(routes.mode_count(), from => routes.cost(from, end))
  for round in reverse rounds {
    onward = List.filled_by(onward.size, from => best_step(routes, from, round, onward).score)
  }

  onward
}

// The best mode in which to serve a round, given the cost of carrying on from each.
fn best_step(routes: Routes, from: Size, round: [Cost?], onward: [Total]) -> Candidate {
  var best: Candidate? = none
  for mode, cost in round {
    work_cost = cost else continue
    price = routes.cost(from, mode) + work_cost
    candidate = Candidate { mode, score: price + onward[mode], price }
    if best is some(rival) and not candidate.beats(rival, from) { continue }
    best = candidate
  }

  best else panic("some mode can serve the round")
}
