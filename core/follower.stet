// Follows forecasts for as long as it can afford to be wrong, and otherwise follows the baseline.

import ./costs { Cost, Total }
import ./forecast { propose }
import ./policy { Move, Policy }
import ./routes { Routes }

pub type Verdict = followed | overruled | no_forecast

pub type Follower {
  // What would have been done with no forecasts. It's only ever given the real rounds.
  pub readonly baseline: Policy,
  pub readonly allowance: Cost,
  // It's none until the first forecast, so a program that gives none doesn't keep two accounts.
  pub readonly own: Account? = none,
}

// Where the program is, and what it has been told to pay.
pub data Account {
  mode: Size,
  switches: Int,
  spent_on_work: Total,
  spent_on_switching: Total,
  // How much less has been spent than by the baseline. It's negative if more has.
  saved: Total = 0,
  overruled: Int = 0,
}

pub fn Follower.new(take routes: Routes, start: Size, allowance: Cost) -> Follower {
  Follower { baseline: Policy.new(routes, start), allowance }
}

pub fn Follower.account(self) -> Account {
  @own else Account {
    mode: @baseline.mode,
    switches: @baseline.switches,
    spent_on_work: @baseline.spent_on_work,
    spent_on_switching: @baseline.spent_on_switching,
  }
}

// Plays a round. The forecast may be empty, and some mode has to be able to serve each of its
// rounds. If no mode can serve the real one, returns none and changes nothing.
//
// It's inline, as its caller is, so that a program with no forecasts pays for just the baseline.
pub inline fn Follower.play(
  edit self,
  round: [Cost?],
  forecast: [List<Cost?>],
) -> (Move, Verdict)? {
  if @own is none and forecast.is_empty() { return (try @baseline.play(round), :no_forecast) }
  @play_on_own_account(round, forecast)
}

fn Follower.play_on_own_account(
  edit self,
  round: [Cost?],
  forecast: [List<Cost?>],
) -> (Move, Verdict)? {
  account = @account()
  baseline_move = try @baseline.play(round)
  routes = @baseline.hindsight.routes
  spent = account.spent_on_work + account.spent_on_switching

  var mode = fallback(account.mode, round, baseline_move), verdict = Verdict.no_forecast
  if not forecast.is_empty() {
    proposal = propose(@baseline, account.mode, round, forecast)
    price = routes.cost(account.mode, proposal) + work_in(proposal, round)

    // With this kept back, falling in behind the baseline can never pass the limit later.
    reserve = routes.cost(proposal, @baseline.mode)
    limit = @baseline.spent() + @baseline.spent() / 10 + @allowance
    verdict = if spent + price + reserve <= limit { :followed } else { :overruled }
    if verdict is :followed { mode = proposal }
  }

  work_cost = work_in(mode, round)
  switch_cost = routes.cost(account.mode, mode)
  @own = Account {
    mode,
    switches: account.switches + if mode == account.mode { 0 } else { 1 },
    spent_on_work: account.spent_on_work + work_cost,
    spent_on_switching: account.spent_on_switching + switch_cost,
    saved: @baseline.spent() - (spent + switch_cost + work_cost),
    overruled: account.overruled + if verdict is :overruled { 1 } else { 0 },
  }

  (Move { chain: routes.chain(account.mode, mode), mode, work_cost }, verdict)
}

// Where to go when there's no forecast to follow.
fn fallback(current: Size, round: [Cost?], baseline_move: Move) -> Size {
  if round[current] is some(staying) and staying <= baseline_move.work_cost { return current }
  baseline_move.mode
}

fn work_in(mode: Size, round: [Cost?]) -> Cost {
  round[mode] else panic("the chosen mode can serve the round")
}
