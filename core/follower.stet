// Follows forecasts for as long as it can afford to be wrong, and otherwise follows the baseline.
// After a switch it stays put for a while, if it can afford that too.

import ./costs { Cost, Total }
import ./forecast { is_proposal, propose }
import ./policy { Move, Policy, is_round_played, price_now }
import ./rounds { are_rounds, is_servable }
import ./routes { Routes, is_chain, no_detour_is_cheaper, price_of }

pub type Verdict = followed | overruled | no_forecast

// Whether a round cut a stay short, and if so why.
pub type CutShort = no | cannot_serve | limit

// A number of rounds.
pub type Stay = Int where it >= 0

pub type Follower {
  // What would have been done with no forecasts or stays. It's only ever given the real rounds.
  pub readonly baseline: Policy,
  pub readonly allowance: Cost,
  pub readonly least_stay: Stay,
  // Unless there are stays, it's none until the first forecast. So a program that uses neither
  // doesn't keep two accounts.
  pub readonly own: Account? = none,
}
  claim if @own is some(own) {
    own.mode < @baseline.hindsight.routes.mode_count()
      and own.spent_on_work >= 0
      and own.spent_on_switching >= 0
      and 0 <= own.switches <= @baseline.rounds
      and 0 <= own.overruled <= @baseline.rounds
      and 0 <= own.held <= @baseline.rounds
      and own.cut_short_cannot_serve >= 0
      and own.cut_short_by_limit >= 0
      and own.cut_short_cannot_serve + own.cut_short_by_limit <= own.switches
  }
  // A least stay of 0 or 1 never holds a round, and is never cut short.
  claim if @least_stay <= 1 and @own is some(own) {
    own.stay_left == 0
      and own.held == 0
      and own.cut_short_cannot_serve == 0
      and own.cut_short_by_limit == 0
  }
  // A longer one needs the program's own account.
  claim if @least_stay > 1 { @own is not none }
  // The planner could have done what the program did, so it never looks worse.
  claim if @own is some(own) { @baseline.hindsight.ending_in[own.mode] <= own.spending() }
  // The program could rejoin the baseline now, and still be within the limit.
  claim if @own is some(own) {
    own.spending() + @baseline.hindsight.routes.cost(own.mode, @baseline.mode)
      <= limit_for(@baseline, @allowance)
  }
  // The limit fits in a Total, so the two accounts can be compared without overflow.
  claim if @own is not none { limit_for(@baseline, @allowance) < 1 << 127 }

// Where the program is, and what it has been told to pay.
pub data Account {
  mode: Size,
  switches: Int,
  spent_on_work: Total,
  spent_on_switching: Total,
  overruled: Int = 0,
  held: Int = 0,
  cut_short_cannot_serve: Int = 0,
  cut_short_by_limit: Int = 0,
  // How many of the coming rounds are in the last switch's stay.
  stay_left: Stay = 0,
}

// Where a round would go if there were no stay, and what that makes of its forecast.
data Choice { mode: Size, verdict: Verdict }

// What to do in a round, and why.
pub data Ruling {
  move: Move,
  verdict: Verdict = :no_forecast,
  is_held: Bool = false,
  cut_short: CutShort = :no,
}

pub fn Follower.new(
  take routes: Routes,
  start: Size,
  allowance: Cost,
  least_stay: Stay = 0,
) -> Follower {
  require start < routes.mode_count()

  opening = Account { mode: start, switches: 0, spent_on_work: 0, spent_on_switching: 0 }
  Follower {
    baseline: Policy.new(routes, start),
    allowance,
    least_stay,
    own: if least_stay > 1 { opening } else { none },
  }
}

pub fn Follower.account(self) -> Account {
  @own else Account {
    mode: @baseline.mode,
    switches: @baseline.switches,
    spent_on_work: @baseline.spent_on_work,
    spent_on_switching: @baseline.spent_on_switching,
  }
}

// How much less has been spent than by the baseline. It's negative if more has.
pub fn Follower.saved(self) -> Total {
  if @own is some(own) { @baseline.spent() - own.spent() } else { 0 }
}

// Plays a round. The forecast may be empty, and some mode has to be able to serve each of its
// rounds. If no mode can serve the real one, returns none and changes nothing.
//
// It's inline, as its caller is, so a program with no forecasts or stays pays for just the
// baseline.
pub inline fn Follower.play(edit self, round: [Cost?], forecast: [List<Cost?>]) -> Ruling? {
  proved require round.size == @mode_count() and are_rounds(round.size, forecast)
  claim (result is not none) == is_servable(round)
  claim if result is none { identical(self, old self) }
  claim if result is some(ruling) { is_played(old self, round, forecast, ruling, self) }

  if @own is none and forecast.is_empty() { return Ruling { move: try @baseline.play(round) } }
  @play_on_own_account(round, forecast)
}

fn Follower.play_on_own_account(edit self, round: [Cost?], forecast: [List<Cost?>]) -> Ruling? {
  proved require round.size == @mode_count() and are_rounds(round.size, forecast)
  proved require @own is not none or not forecast.is_empty()
  claim (result is not none) == is_servable(round)
  claim if result is none { identical(self, old self) }
  claim if result is some(ruling) { is_played(old self, round, forecast, ruling, self) }

  spec past = @baseline
  account = @account()
  baseline_move = try @baseline.play(round)
  routes = @baseline.hindsight.routes
  limit = @baseline.spent() + @baseline.spent() / 10 + @allowance
  otherwise = fallback(account.mode, round, baseline_move)

  // The steps can't take `self`, whose claims don't hold until its account has caught up. They're
  // inline, since a round with a stay is a little slower if they aren't.
  wanted = judge_forecast(@baseline, limit, account, round, forecast, otherwise)
  ruling = apply_stay(@baseline, limit, account, round, wanted)
  @own = account.after(ruling, routes.cost(account.mode, ruling.move.mode), @least_stay)

  spec mode = ruling.move.mode
  proof no_detour_is_cheaper(routes, account.mode, past.mode, @baseline.mode)
  prove past.hindsight.score(round, mode, mode) is some(score)
    and @baseline.hindsight.ending_in[mode] <= score
  prove past.hindsight.ending_in[mode] <= account.spending() + routes.cost(account.mode, mode)
  ruling
}

// Chooses the forecast's proposal if there's one that can be afforded, or else `otherwise`.
inline fn judge_forecast(
  baseline: Policy,
  limit: Total,
  account: Account,
  round: [Cost?],
  forecast: [List<Cost?>],
  otherwise: Size,
) -> Choice {
  if forecast.is_empty() { return Choice { mode: otherwise, verdict: :no_forecast } }

  proposal = propose(baseline, account.mode, round, forecast)
  if can_afford(baseline, limit, account, round, proposal) {
    Choice { mode: proposal, verdict: :followed }
  } else {
    Choice { mode: otherwise, verdict: :overruled }
  }
}

// A switch during a stay is held if that can be afforded, and otherwise cuts the stay short.
inline fn apply_stay(
  baseline: Policy,
  limit: Total,
  account: Account,
  round: [Cost?],
  wanted: Choice,
) -> Ruling {
  routes = baseline.hindsight.routes
  is_early = wanted.mode != account.mode and account.stay_left > 0
  if is_early and can_afford(baseline, limit, account, round, account.mode) {
    return Ruling {
      move: Move { chain: [], mode: account.mode, work_cost: work_in(account.mode, round) },
      verdict: if wanted.verdict is :no_forecast { :no_forecast } else { :overruled },
      is_held: true,
    }
  }

  Choice { mode, verdict } = wanted
  Ruling {
    move: Move { chain: routes.chain(account.mode, mode), mode, work_cost: work_in(mode, round) },
    verdict,
    cut_short: if is_early { reason_to_cut_short(round[account.mode]) } else { :no },
  }
}

// Why a round can't be held, given its cost in the current mode.
fn reason_to_cut_short(work_cost: Cost?) -> CutShort {
  if work_cost is none { :cannot_serve } else { :limit }
}

// The account once a ruling has been carried out.
inline fn Account.after(self, ruling: Ruling, switch_cost: Total, least_stay: Stay) -> Account {
  Ruling { move, verdict, is_held, cut_short } = ruling
  is_switch = move.mode != @mode
  stay = if is_switch { least_stay } else { @stay_left }
  Account {
    mode: move.mode,
    switches: @switches + if is_switch { 1 } else { 0 },
    spent_on_work: @spent_on_work + move.work_cost,
    spent_on_switching: @spent_on_switching + switch_cost,
    overruled: @overruled + if verdict is :overruled { 1 } else { 0 },
    held: @held + if is_held { 1 } else { 0 },
    cut_short_cannot_serve: @cut_short_cannot_serve
      + if cut_short is :cannot_serve { 1 } else { 0 },
    cut_short_by_limit: @cut_short_by_limit + if cut_short is :limit { 1 } else { 0 },
    stay_left: if stay > 0 { stay - 1 } else { 0 },
  }
}

fn Account.spent(self) -> Total { @spent_on_work + @spent_on_switching }

// Whether `mode` can serve the round, and leave enough of the limit for a switch to the baseline's
// mode. With that kept back, falling in behind the baseline can never pass the limit.
inline fn can_afford(
  baseline: Policy,
  limit: Total,
  account: Account,
  round: [Cost?],
  mode: Size,
) -> Bool {
  routes = baseline.hindsight.routes
  work_cost = round[mode] else return false
  account.spent() + routes.cost(account.mode, mode) + work_cost
    <= limit - routes.cost(mode, baseline.mode)
}

// Where to go when there's no forecast to follow.
fn fallback(current: Size, round: [Cost?], baseline_move: Move) -> Size {
  if round[current] is some(staying) and staying <= baseline_move.work_cost { return current }
  baseline_move.mode
}

fn work_in(mode: Size, round: [Cost?]) -> Cost {
  round[mode] else panic("the chosen mode can serve the round")
}

// The rest of this file is for the claims, and is never compiled.

spec fn Follower.mode_count(self) -> Int { @baseline.hindsight.routes.mode_count() }

spec fn Account.spending(self) -> Int { @spent_on_work + @spent_on_switching }

spec fn limit_for(baseline: Policy, allowance: Int) -> Int {
  baseline.spending() + baseline.spending() / 10 + allowance
}

// Whether switching to `mode`, working there, and then rejoining the baseline, is within the limit.
// It isn't if `mode` can't serve the round.
spec fn is_within_limit(before: Follower, round: [Cost?], mode: Int, after: Follower) -> Bool {
  account = before.account()
  routes = after.baseline.hindsight.routes
  price_now(routes, account.mode, round, mode) is some(price)
    and account.spending() + price + routes.cost(mode, after.baseline.mode)
      <= limit_for(after.baseline, before.allowance)
}

// All that's promised of a round that's played.
spec fn is_played(
  before: Follower,
  round: [Cost?],
  forecast: [List<Cost?>],
  ruling: Ruling,
  after: Follower,
) -> Bool {
  Ruling { move, verdict, is_held, cut_short } = ruling
  (earlier, later) = (before.account(), after.account())
  is_round_played(before.baseline, round, after.baseline)
    and is_ruled(before, round, forecast, verdict, is_held, after)
    and is_cut_explained(before, round, cut_short, after)
    and is_sound(after.baseline.hindsight.routes, earlier.mode, round, move)
    and after.allowance == before.allowance
    and after.least_stay == before.least_stay
    and (after.own is none) == (before.own is none and forecast.is_empty())
    and later.mode == move.mode
    and later.switches == earlier.switches + (if move.chain.is_empty() { 0 } else { 1 })
    and later.overruled == earlier.overruled + (if verdict is :overruled { 1 } else { 0 })
    and later.held == earlier.held + (if is_held { 1 } else { 0 })
    and later.cut_short_cannot_serve
      == earlier.cut_short_cannot_serve + (if cut_short is :cannot_serve { 1 } else { 0 })
    and later.cut_short_by_limit
      == earlier.cut_short_by_limit + (if cut_short is :limit { 1 } else { 0 })
    and later.spent_on_work == earlier.spent_on_work + move.work_cost
    and later.spent_on_switching == earlier.spent_on_switching + price_of(move.chain)
}

// Whether a move goes by the cheapest chain to a mode that can serve the round, and leaves one that
// can only for cheaper work.
spec fn is_sound(routes: Routes, from: Size, round: [Cost?], move: Move) -> Bool {
  round.size == routes.mode_count()
    and from < round.size
    and move.mode < round.size
    and round[move.mode] == move.work_cost
    and is_chain(routes.direct, move.chain, from, move.mode)
    and (every link in move.chain { link.from < round.size and link.to < round.size })
    and price_of(move.chain) == routes.cost(from, move.mode)
    and move.chain.is_empty() == (move.mode == from)
    and if move.mode != from and round[from] is some(staying) { move.work_cost < staying }
}

// Whether a round's verdict, its mode and its stay are the ones that the rules call for.
pub spec fn is_ruled(
  before: Follower,
  round: [Cost?],
  forecast: [List<Cost?>],
  verdict: Verdict,
  is_held: Bool,
  after: Follower,
) -> Bool {
  from = before.account().mode
  baseline = after.baseline
  if not (round.size == after.mode_count() and from < round.size) { return false }
  baseline_work = round[baseline.mode] else return false
  may_stay = round[from] is some(staying) and staying <= baseline_work
  otherwise = if may_stay { from } else { baseline.mode }
  has_fallen_back = is_stay_applied(before, round, otherwise, is_held, after)
  if forecast.is_empty() { return verdict is :no_forecast and has_fallen_back }

  any proposal in 0..round.size {
    is_proposal(baseline, from, round, forecast, proposal)
      and if is_within_limit(before, round, proposal, after) {
        verdict == (if is_held { :overruled } else { :followed })
          and is_stay_applied(before, round, proposal, is_held, after)
      } else {
        verdict is :overruled and has_fallen_back
      }
  }
}

// Whether a round that would otherwise go to `wanted` is held just when it should be, and then
// either starts a stay or counts towards the current one.
spec fn is_stay_applied(
  before: Follower,
  round: [Cost?],
  wanted: Int,
  is_held: Bool,
  after: Follower,
) -> Bool {
  (earlier, later) = (before.account(), after.account())
  can_remain = is_within_limit(before, round, earlier.mode, after)
  stay = if later.mode == earlier.mode { earlier.stay_left } else { before.least_stay }
  is_held == (wanted != earlier.mode and earlier.stay_left > 0 and can_remain)
    and later.mode == (if is_held { earlier.mode } else { wanted })
    and later.stay_left == max(stay - 1, 0)
}

// Whether a round is said to cut a stay short just if it switches during one, for a true reason.
pub spec fn is_cut_explained(
  before: Follower,
  round: [Cost?],
  cut_short: CutShort,
  after: Follower,
) -> Bool {
  earlier = before.account()
  if not (round.size == after.mode_count() and earlier.mode < round.size) { return false }
  is_cut = after.account().mode != earlier.mode and earlier.stay_left > 0
  match cut_short {
    :no => not is_cut
    :cannot_serve => is_cut and round[earlier.mode] is none
    :limit => is_cut
      and round[earlier.mode] is not none
      and not is_within_limit(before, round, earlier.mode, after)
  }
}
