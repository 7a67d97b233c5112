// Follows forecasts for as long as it can afford to be wrong, and otherwise follows the baseline.

import ./costs { Cost, Total }
import ./forecast { propose }
import ./policy { Move, Policy }
import ./routes { Routes }

pub type Verdict = followed | overruled | no_forecast

pub type Follower {
  // What would have been done with no forecasts. It's only ever given the real rounds.
  pub readonly baseline: Policy,
  pub readonly allowance: Cost,
  pub readonly mode: Size,
  pub readonly switches: Int = 0,
  pub readonly overruled: Int = 0,
  pub readonly spent_on_work: Total = 0,
  pub readonly spent_on_switching: Total = 0,
  // How much less has been spent than by the baseline. It's negative if more has.
  pub readonly saved: Total = 0,
  // Only proofs see this.
  pub readonly has_had_forecast: ProofOnly<Bool> = proof_only(false),
}

pub fn Follower.new(take routes: Routes, start: Size, allowance: Cost) -> Follower {
  Follower { baseline: Policy.new(routes, start), allowance, mode: start }
}

// Plays a round. The forecast may be empty, and some mode has to be able to serve each of its
// rounds. If no mode can serve the real one, returns none and changes nothing.
pub fn Follower.play(edit self, round: [Cost?], forecast: [List<Cost?>]) -> (Move, Verdict)? {
  baseline_from = @baseline.mode
  baseline_move = try @baseline.play(round)
  routes = @baseline.hindsight.routes

  // What this round may cost without passing the baseline's spending.
  budget = @saved + routes.cost(baseline_from, baseline_move.mode) + baseline_move.work_cost
  var mode = fallback(@mode, round, baseline_move), verdict = Verdict.no_forecast
  if not forecast.is_empty() {
    proposal = propose(@baseline, @mode, round, forecast)
    price = routes.cost(@mode, proposal) + work_in(proposal, round)

    // With this kept back, falling in behind the baseline can never pass the limit later.
    reserve = routes.cost(proposal, baseline_move.mode)
    is_affordable = price + reserve <= budget + @baseline.spent() / 10 + @allowance
    if is_affordable { mode = proposal }
    verdict = if is_affordable { :followed } else { :overruled }
  }

  // A program that gives no forecasts shouldn't pay for building each chain twice.
  move = if @mode == baseline_from and mode == baseline_move.mode {
    baseline_move
  } else {
    Move { chain: routes.chain(@mode, mode), mode, work_cost: work_in(mode, round) }
  }

  switch_cost = routes.cost(@mode, mode)
  if mode != @mode { @switches += 1 }
  if verdict is :overruled { @overruled += 1 }
  @spent_on_work += move.work_cost
  @spent_on_switching += switch_cost
  @saved = budget - switch_cost - move.work_cost
  @mode = mode
  @has_had_forecast = proof_only(@has_had_forecast or not forecast.is_empty())
  (move, verdict)
}

// Where to go when there's no forecast to follow.
fn fallback(current: Size, round: [Cost?], baseline_move: Move) -> Size {
  if round[current] is some(staying) and staying <= baseline_move.work_cost { return current }
  baseline_move.mode
}

fn work_in(mode: Size, round: [Cost?]) -> Cost {
  round[mode] else panic("the chosen mode can serve the round")
}
