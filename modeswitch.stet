// Decides when changing representation, placement or strategy is worth the price of switching.
//
// Make a Switcher from your modes and the costs of converting between them. Each round, tell it
// what the work would cost in every mode, and it says which conversions to run and where to work.

pub module

import ./core/costs
import ./core/follower { Follower, Ruling, is_cut_explained, is_ruled }
import ./core/hindsight { Hindsight }
import ./core/policy {
  is_every_switch_within, is_round_played, is_skew_at_most, spending_is_bounded,
  spending_is_bounded_by_skew,
}
import ./core/rounds { are_rounds, has_server, is_servable }
import ./core/routes {
  Chain, Link, Routes, can_reach, is_chain, is_connected, no_chain_is_cheaper, price_of,
}

// The price of one conversion or of one round's work: an Int that isn't negative, in any one unit.
pub type Cost = costs.Cost

// A sum of costs, which is an i128 so that it can't overflow.
pub type Total = costs.Total

// A number of rounds: an Int that isn't negative.
pub type Stay = follower.Stay

// A Mode is any value of yours that equals itself, such as a variant or a Text, but not a NaN.
pub type Switcher<Mode: Owned + Copy + Equal> {
  internal readonly modes: List<Mode>,
  follower: Follower,
}
  // The follower knows each mode by its place in the list, so each has to match that place alone.
  claim @modes.size == @routes().mode_count() and are_distinct(@modes)
  // The modes, prices, planner's start, allowance and least stay remain as the caller gave them.
  claim every method {
    identical(@modes, old @modes)
      and identical(@routes(), (old self).routes())
      and @planner().start == (old self).planner().start
      and @follower.allowance == old @follower.allowance
      and @follower.least_stay == old @follower.least_stay
  }

// What to do in a round: run the conversions in order, and then do the work in `mode`. There are no
// conversions if the mode hasn't changed.
pub data Decision<Mode: Owned> {
  conversions: List<Conversion<Mode>>,
  mode: Mode,
  work_cost: Cost,
  forecast: Verdict = :no_forecast,
  // Whether a stay kept this round from being a switch.
  is_held: Bool = false,
  cut_short: CutShort = :no,
}

// Another package can't print a record by its parts if it holds a list. The pattern names every
// field, so that a new one isn't left out. The conversions come last, since a log cuts a long text.
Decision<Mode: Owned + Shown> is Shown {
  fn text(self) -> Text {
    Decision { conversions, mode, work_cost, forecast, is_held, cut_short } = self
    steps = conversions.map(step => "{step.from} to {step.to} at {step.cost}").join(", ")
    "Decision \{ mode: {mode}, work_cost: {work_cost}, forecast: {forecast}, is_held: {is_held}, "
      + "cut_short: {cut_short}, conversions: [{steps}] }"
  }
}

// What became of a round's forecast: `:followed`, `:overruled` or `:no_forecast`.
pub type Verdict = follower.Verdict

// Whether a round switched during a stay, and why. It's `:no`, `:cannot_serve` if the mode that was
// left can't serve the round, or `:limit` if it can, but holding would have passed the limit.
pub type CutShort = follower.CutShort

pub data Conversion<Mode: Owned> { from: Mode, to: Mode, cost: Cost }

pub type SetupError<Mode: Owned> =
  | unequal_to_itself(Mode)
  | repeated_mode(Mode)
  | unknown_start(Mode)
  | no_route(Mode, Mode)

SetupError<Mode: Owned + Shown> is Shown {
  fn text(self) -> Text {
    match self {
      :unequal_to_itself(mode) => "the mode {mode} doesn't equal itself"
      :repeated_mode(mode) => "the mode {mode} is listed twice"
      :unknown_start(mode) => "the starting mode {mode} isn't one of the modes"
      :no_route(from, to) => "no chain of conversions leads from {from} to {to}"
    }
  }
}

pub data Unservable {}

Unservable is Shown {
  fn text(self) -> Text { "no mode can serve this round" }
}

// `conversion_cost(from, to)` is the price of converting directly, or none if that can't be done.
// It's asked once for each direction between two different modes. Every mode has to be reachable
// from every other by some chain, since a one-way move could strand the program.
//
// `allowance` is the most that wrong forecasts and stays may cost over the switcher's whole life,
// beyond a tenth of what it would have spent without them.
//
// Each switch starts a stay of `least_stay` rounds, counting its own. Another switch in that time
// is held, unless the mode can't serve the round, or holding could cost more than is allowed. Then
// it cuts the stay short, and its decision says so.
pub fn Switcher.new<Mode: Owned + Copy + Equal, E>(
  modes: [Mode],
  start: Mode,
  conversion_cost: fn(Mode, Mode) -> Cost? fails E,
  allowance: Cost = 0,
  least_stay: Stay = 0,
) -> Switcher<Mode> fails SetupError<Mode> | E {
  spec prices = price_table(modes, conversion_cost)
  spec is_answered = every from in modes {
    every to in modes { from == to or conversion_cost(from, to) succeeds }
  }

  // Every valid setup is accepted, and each refusal gives a true reason.
  claim succeeds
    == (are_distinct(modes) and modes.has(start) and is_answered and is_connected(prices))
  claim if fails :unequal_to_itself(mode) { mode != mode and modes.count_of(mode) > 0 }
  claim if fails :repeated_mode(mode) { modes.count(listed => listed == mode) > 1 }
  claim if fails :unknown_start(mode) {
    identical(mode, start) and not modes.has(start) and modes.count_of(start) == 0
  }

  claim if fails :no_route(from, to) {
    modes.find(from) is some(i) and modes.find(to) is some(j) and not can_reach(prices, i, j)
  }

  // The switcher and the planner both begin at `start`, with the caller's own modes and prices.
  claim if succeeds {
    identical(result.modes, modes) and result.routes().direct == prices
  }

  claim if succeeds {
    result.mode() == start and modes[result.planner().start] == start
  }

  claim if succeeds {
    result.follower.allowance == allowance
      and result.follower.least_stay == least_stay
      and (result.follower.own is none) == (least_stay <= 1)
  }

  // The starting mode has no stay.
  claim if succeeds { result.follower.account().stay_left == 0 }

  claim if succeeds {
    result.report()
      == Report { rounds: 0, switches: 0, spent_on_work: 0, spent_on_switching: 0, hindsight: 0 }
  }

  claim terminates

  for at, mode in modes {
    // Nobody could recognize such a mode in a decision, or notice that it's listed twice.
    if mode != mode { fail :unequal_to_itself(mode) }
    if modes[..at].has(mode) { fail :repeated_mode(mode) }
  }

  first = modes.find(start) else fail :unknown_start(start)
  direct =
    modes.map(from => modes.map(to => if from == to { none } else { conversion_cost(from, to) }))
  routes = Routes.new(direct) catch gap { fail :no_route(modes[gap.from], modes[gap.to]) }
  Switcher { modes, follower: Follower.new(routes, first, allowance, least_stay) }
}

// The mode of the last decision, or the starting mode if there hasn't been one.
pub fn Switcher.mode(self) -> Mode { @modes[@follower.account().mode] }

// Decides the next round, and counts it as carried out. `work_cost(mode)` is what the round's work
// would cost in that mode, or none if the mode can't serve it. It's asked once for each mode. If no
// mode can serve the round, or `work_cost` fails, this fails and changes nothing.
pub fn Switcher.decide<Mode: Owned + Copy + Equal, E>(
  edit self,
  work_cost: fn(Mode) -> Cost? fails E,
) -> Decision<Mode> fails Unservable | E {
  spec before = old self
  spec is_answered = every mode in before.modes { work_cost(mode) succeeds }
  spec costs = before.modes.map(mode => work_cost(mode) catch _ { none })

  // A round is accepted if any mode can serve it, and one that isn't accepted changes nothing.
  claim succeeds == (is_answered and is_servable(costs))
  claim if fails Unservable(_) { is_answered and not is_servable(costs) }
  claim if fails { identical(self, before) }

  // Every decision keeps these four promises, which are defined at the end of this file.
  claim if succeeds { @is_routed(before, result) }
  claim if succeeds { @is_harmless(before, costs, result) }
  claim if succeeds { @is_decided(before, costs, [], result) }
  claim if succeeds { is_charged(before.report(), result, @report()) }
  claim terminates

  @play(@modes.map(mode => work_cost(mode)), [])
}

// Like `decide`, with a forecast of the `length` rounds after this one, which counts for this
// decision alone. `forecast_cost(index, mode)` is like `work_cost`, where index 0 is the next
// round. It's asked once for each, in order, and only if this round can be served. If it fails,
// this fails and changes nothing.
pub fn Switcher.decide_with_forecast<Mode: Owned + Copy + Equal, E>(
  edit self,
  work_cost: fn(Mode) -> Cost? fails E,
  length: Size,
  forecast_cost: fn(Size, Mode) -> Cost? fails E,
) -> Decision<Mode> fails Unservable | E {
  spec before = old self
  spec is_answered = every mode in before.modes { work_cost(mode) succeeds }
  spec is_forecast_answered = every index in 0..length {
    every mode in before.modes { forecast_cost(index, mode) succeeds }
  }

  spec costs = before.modes.map(mode => work_cost(mode) catch _ { none })

  // Only by failing can a forecast stop a round from being decided.
  claim succeeds == (is_answered and is_servable(costs) and is_forecast_answered)
  claim if fails Unservable(_) { is_answered and not is_servable(costs) }
  claim if fails { identical(self, before) }

  // The promises are those of `decide`, with the forecast in place of an empty one.
  claim if succeeds { @is_routed(before, result) }
  claim if succeeds { @is_harmless(before, costs, result) }
  claim if succeeds {
    @is_decided(before, costs, forecast_table(before.modes, length, forecast_cost), result)
  }

  claim if succeeds { is_charged(before.report(), result, @report()) }
  claim terminates

  round = @modes.map(mode => work_cost(mode))
  if not has_server(round) { fail Unservable {} }

  var forecast = List<List<Cost?>>()
  for index in 0..length {
    invariant forecast == forecast_table(@modes, index, forecast_cost)
    invariant every done in 0..index {
      every mode in @modes { forecast_cost(done, mode) succeeds }
    }

    expected = @modes.map(mode => forecast_cost(index, mode))
    if has_server(expected) { forecast.push(expected) }
  }

  @play(round, forecast)
}

inline fn Switcher.play(edit self, round: [Cost?], forecast: [List<Cost?>]) -> Decision<Mode>
    fails Unservable {
  spec before = old self

  proved require round.size == @modes.size and are_rounds(round.size, forecast)
  claim succeeds == is_servable(round)
  claim if fails { identical(self, before) }
  claim if succeeds { @is_routed(before, result) }
  claim if succeeds { @is_harmless(before, round, result) }
  claim if succeeds { @is_decided(before, round, forecast, result) }
  claim if succeeds { is_charged(before.report(), result, @report()) }

  Ruling { move, verdict, is_held, cut_short } = @follower.play(round, forecast)
    else fail Unservable {}
  conversions = move.chain.map(link => {
    Conversion { from: @modes[link.from], to: @modes[link.to], cost: link.cost }
  })

  prove @links_of(conversions) == move.chain
  prove every other: Chain {
    if is_chain(@routes().direct, other.links, before.follower.account().mode, move.mode) {
      price_of(move.chain) <= price_of(other.links)
    }
  } by {
    no_chain_is_cheaper(@routes(), other.links, before.follower.account().mode, move.mode)
  }

  Decision {
    conversions,
    mode: @modes[move.mode],
    work_cost: move.work_cost,
    forecast: verdict,
    is_held,
    cut_short,
  }
}

// How the decisions so far compare with those of a planner who knew every round in advance.
pub data Report {
  rounds: Int,
  switches: Int,
  spent_on_work: Total,
  spent_on_switching: Total,
  // The least that these rounds could have cost, from the same starting mode.
  hindsight: Total,
  // The baseline's spending, less what was spent. It's negative if forecasts or stays did harm.
  saved_by_forecasts: Total = 0,
  // The number of rounds whose forecast was overruled.
  overruled: Int = 0,
  // The number of rounds that were held.
  held: Int = 0,
  // The number of stays that were cut short because their mode couldn't serve a round.
  cut_short_cannot_serve: Int = 0,
  // The number that were cut short by the limit. More allowance helps only with these.
  cut_short_by_limit: Int = 0,
}

pub fn Switcher.report(self) -> Report {
  spec routes = @routes()
  spec count = @modes.size
  spec baseline = @follower.baseline.spending()

  claim @planner().is_minimum(result.hindsight)
  claim result.rounds == @planner().seen.size
  claim result.hindsight <= result.spending()

  // However wrong the forecasts were, and however long the stays, the spending is within the limit.
  claim result.spending() + result.saved_by_forecasts == baseline
  claim result.spending() <= baseline + baseline / 10 + @follower.allowance

  // With no stays and no forecast so far, the baseline's spending is the caller's own.
  claim if @follower.own is none { result.saved_by_forecasts == 0 and result.overruled == 0 }
  claim if @follower.least_stay <= 1 {
    result.held == 0 and result.cut_short_cannot_serve == 0 and result.cut_short_by_limit == 0
  }

  // It stays within a fixed multiple of the planner's, plus a constant, at any prices.
  claim every dearest: Total {
    if is_every_switch_within(routes, dearest) {
      baseline <= max(count - 1, 1) * (2 * count - 1) * (result.hindsight + dearest)
    }
  } by {
    spending_is_bounded(@follower.baseline, dearest)
  }

  claim every dearest: Total {
    every skew: Size {
      if is_every_switch_within(routes, dearest) and is_skew_at_most(routes, skew) {
        result.spending() + result.saved_by_forecasts
          <= skew * (2 * count - 1) * (result.hindsight + dearest)
      }
    }
  } by {
    spending_is_bounded_by_skew(@follower.baseline, skew, dearest)
  }

  account = @follower.account()
  Report {
    rounds: @follower.baseline.rounds,
    switches: account.switches,
    spent_on_work: account.spent_on_work,
    spent_on_switching: account.spent_on_switching,
    hindsight: @follower.baseline.hindsight.best(),
    saved_by_forecasts: @follower.saved(),
    overruled: account.overruled,
    held: account.held,
    cut_short_cannot_serve: account.cut_short_cannot_serve,
    cut_short_by_limit: account.cut_short_by_limit,
  }
}

pub fn Report.spent(self) -> Total { @spent_on_work + @spent_on_switching }

// What would have been spent with no forecasts and no least stay.
pub fn Report.baseline(self) -> Total { @spent() + @saved_by_forecasts }

// How much more was spent than the planner would have spent.
pub fn Report.regret(self) -> Total { @spent() - @hindsight }

// The spending as a multiple of the planner's, or none if the planner would have spent nothing.
pub fn Report.ratio(self) -> F64? {
  if @hindsight == 0 { none } else { F64(@spent()) / F64(@hindsight) }
}

// The rest of this file is for the claims, and is never compiled.

spec fn Switcher.planner(self) -> Hindsight { @follower.baseline.hindsight }

spec fn Switcher.routes(self) -> Routes { @planner().routes }

internal spec fn Report.spending(self) -> Int { @spent_on_work + @spent_on_switching }

// Whether `==` tells the modes apart: each equals itself, and no other.
spec fn are_distinct<Mode: Equal>(modes: [Mode]) -> Bool {
  every i in 0..modes.size {
    modes[i] == modes[i] and every j in 0..i { modes[i] != modes[j] }
  }
}

// The caller's price for each direct conversion, by the places of its two modes in the list.
spec fn price_table<Mode: Owned + Copy + Equal, E>(
  modes: [Mode],
  conversion_cost: fn(Mode, Mode) -> Cost? fails E,
) -> [List<Cost?>] {
  modes.map(from => modes.map(to => if from == to {
    none
  } else {
    conversion_cost(from, to) catch _ { none }
  }))
}

// The caller's forecast, without the rounds that no mode can serve.
spec fn forecast_table<Mode: Owned + Copy + Equal, E>(
  modes: [Mode],
  length: Size,
  forecast_cost: fn(Size, Mode) -> Cost? fails E,
) -> [List<Cost?>] {
  decreases length

  if length == 0 { return [] }
  earlier = forecast_table(modes, length - 1, forecast_cost)
  last = modes.map(mode => forecast_cost(length - 1, mode) catch _ { none })
  if is_servable(last) { earlier + [last] } else { earlier }
}

// A mode's place in the list. One that isn't listed gets a number that no conversion has.
spec fn Switcher.number_of(self, mode: Mode) -> Size { @modes.find(mode) else @modes.size }

spec fn Switcher.links_of(self, conversions: [Conversion<Mode>]) -> [Link] {
  conversions.map(step => Link {
    from: @number_of(step.from),
    to: @number_of(step.to),
    cost: step.cost,
  })
}

// Whether the links lead from one mode to the other, by the caller's conversions at their prices.
spec fn Switcher.is_switch(self, links: [Link], from: Mode, to: Mode) -> Bool {
  is_chain(@routes().direct, links, @number_of(from), @number_of(to))
}

// Whether the conversions lead from the last mode to the new one, and no other chain does so for
// less. Staying takes none, and a held round stays.
spec fn Switcher.is_routed(self, before: Switcher<Mode>, decision: Decision<Mode>) -> Bool {
  @mode() == decision.mode
    and decision.conversions.is_empty() == (decision.mode == before.mode())
    and (if decision.is_held { decision.conversions.is_empty() })
    and @is_switch(@links_of(decision.conversions), before.mode(), decision.mode)
    and every other: Chain {
      if @is_switch(other.links, before.mode(), decision.mode) {
        decision.conversions.sum(step => step.cost) <= price_of(other.links)
      }
    }
}

// Whether the decision's mode can serve the round, at the cost that the caller gave for it, and a
// mode that can serve is only left for cheaper work. So a round that costs the same everywhere
// causes no switch.
spec fn Switcher.is_harmless(
  self,
  before: Switcher<Mode>,
  costs: [Cost?],
  decision: Decision<Mode>,
) -> Bool {
  from = @modes.find(before.mode()) else return false
  to = @modes.find(decision.mode) else return false
  costs.size == @modes.size
    and identical(decision.mode, @modes[to])
    and costs[to] == decision.work_cost
    and (if to != from and costs[from] is some(staying) { decision.work_cost < staying })
    and if costs.all(cost => cost == costs[0]) { decision.conversions.is_empty() }
}

// Whether the baseline and the planner were given just the real round, and the mode, the verdict
// and what's said of the stay are the ones that the forecast, the stay and the limit call for.
// With no stays and no forecast so far, the mode is the one that the work function algorithm picks.
spec fn Switcher.is_decided(
  self,
  before: Switcher<Mode>,
  costs: [Cost?],
  forecast: [List<Cost?>],
  decision: Decision<Mode>,
) -> Bool {
  is_round_played(before.follower.baseline, costs, @follower.baseline)
    and is_ruled(before.follower, costs, forecast, decision.forecast, decision.is_held, @follower)
    and is_cut_explained(before.follower, costs, decision.cut_short, @follower)
    and (@follower.own is none) == (before.follower.own is none and forecast.is_empty())
    and if @follower.own is none { @follower.account().mode == @follower.baseline.mode }
}

// Whether the report has grown by one round, and by just what the decision costs.
spec fn is_charged<Mode: Owned>(before: Report, decision: Decision<Mode>, after: Report) -> Bool {
  price = decision.conversions.sum(step => step.cost)
  after.rounds == before.rounds + 1
    and after.switches == before.switches + (if decision.conversions.is_empty() { 0 } else { 1 })
    and after.overruled == before.overruled + (if decision.forecast is :overruled { 1 } else { 0 })
    and after.held == before.held + (if decision.is_held { 1 } else { 0 })
    and after.cut_short_cannot_serve
      == before.cut_short_cannot_serve + (if decision.cut_short is :cannot_serve { 1 } else { 0 })
    and after.cut_short_by_limit
      == before.cut_short_by_limit + (if decision.cut_short is :limit { 1 } else { 0 })
    and after.spent_on_work == before.spent_on_work + decision.work_cost
    and after.spent_on_switching == before.spent_on_switching + price
}
