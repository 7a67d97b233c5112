// Checks the rules in README.md and NOTES.md from outside, against a model that shares no code with
// the package.

import modeswitch { Cost, CutShort, Decision, Report, Stay, Switcher, Total, Verdict }
import random

const impossible: Total = 1 << 100

type Model {
  prices: List<List<Cost?>>,
  distance: List<List<Total>>,
  // The cheapest plan that serves its last round in each mode.
  plans: List<Total>,
  mode: Int,
  rounds: Int = 0,
  switches: Int = 0,
  paid_for_work: Total = 0,
  paid_for_switching: Total = 0,
  baseline_mode: Int,
  baseline_paid: Total = 0,
  allowance: Cost,
  overruled: Int = 0,
  least_stay: Stay,
  // The number of rounds that came before the latest switch's.
  switched_at: Int? = none,
  held: Int = 0,
  // The reason for each switch that came during a stay.
  cuts: List<CutShort> = [],
}

fn or_impossible(cost: Cost?) -> Total {
  if cost is some(amount) { amount } else { impossible }
}

fn Model.new(
  prices: [List<Cost?>],
  start: Int,
  allowance: Cost = 0,
  least_stay: Stay = 0,
) -> Model {
  count = prices.size
  var distance = prices.map(row => row.map(or_impossible))
  for mode in 0..count { distance[mode][mode] = 0 }
  for via in 0..count {
    for from in 0..count {
      for to in 0..count {
        distance[from][to] = min(distance[from][to], distance[from][via] + distance[via][to])
      }
    }
  }

  plans = List.filled_by(count, mode => if mode == start { 0 } else { impossible })
  Model { prices, distance, plans, mode: start, baseline_mode: start, allowance, least_stay }
}

fn Model.cheapest_way_into(self, mode: Int) -> Total {
  List.filled_by(@plans.size, from => @plans[from] + @distance[from][mode]).min() else impossible
}

fn servers(round: [Cost?]) -> List<Int> {
  List.filled_by(round.size, mode => mode).filter(mode => round[mode] is not none)
}

// Gives a round to the baseline and the planner, who never see a forecast.
fn Model.advance(edit self, round: [Cost?]) {
  from = @baseline_mode
  to = servers(round).min_by(mode => {
    work = or_impossible(round[mode])
    score = @cheapest_way_into(mode) + work + @distance[mode][from]
    (score, mode != from, @distance[from][mode] + work)
  }) else panic("some mode can serve the round")

  @baseline_paid += @distance[from][to] + or_impossible(round[to])
  @baseline_mode = to
  @plans = List.filled_by(round.size, mode => @cheapest_way_into(mode) + or_impossible(round[mode]))
}

fn Model.paid(self) -> Total { @paid_for_work + @paid_for_switching }

fn Model.limit(self) -> Total { @baseline_paid * 11 / 10 + @allowance }

// Plans forward from each mode in turn, where the package works backward from the end.
fn Model.proposal(self, round: [Cost?], forecast: [List<Cost?>]) -> Int {
  var imagined = copy self
  for later in forecast { imagined.advance(later) }

  servers(round).min_by(first => {
    now = @distance[@mode][first] + or_impossible(round[first])
    var planner = copy self
    planner.plans = List.filled_by(round.size, mode => if mode == first { now } else { impossible })
    for later in forecast { planner.advance(later) }
    (planner.cheapest_way_into(imagined.baseline_mode), first != @mode, now)
  }) else panic("some mode can serve the round")
}

// The decision if there were no stay. The baseline has already played the round.
fn Model.expected(self, round: [Cost?], forecast: [List<Cost?>]) -> (Int, Verdict) {
  may_stay = or_impossible(round[@mode]) <= or_impossible(round[@baseline_mode])
  otherwise = if may_stay { @mode } else { @baseline_mode }
  kept = forecast.filter(later => not servers(later).is_empty())
  if kept.is_empty() { return (otherwise, :no_forecast) }

  proposal = @proposal(round, kept)
  needed = @paid()
    + @distance[@mode][proposal]
    + or_impossible(round[proposal])
    + @distance[proposal][@baseline_mode]
  if needed <= @limit() { (proposal, :followed) } else { (otherwise, :overruled) }
}

fn Model.is_in_stay(self) -> Bool {
  @switched_at is some(switched_at) and @rounds - switched_at < @least_stay
}

// A mode that can't serve the round costs `impossible`, which is past any limit.
fn Model.must_remain(self, round: [Cost?]) -> Bool {
  needed = @paid() + or_impossible(round[@mode]) + @distance[@mode][@baseline_mode]
  @is_in_stay() and needed <= @limit()
}

// Checks a round's decision, and then does as it says.
fn Model.play(edit self, round: [Cost?], forecast: [List<Cost?>], decision: Decision<Int>) {
  @advance(round)
  @check_choice(round, forecast, decision)
  @check_work(round, decision)
  @check_conversions(decision)
  @check_cut(round, decision)
  @obey(decision)
}

// The mode and the verdict are those that the forecast and the stay call for.
fn Model.check_choice(self, round: [Cost?], forecast: [List<Cost?>], decision: Decision<Int>) {
  (wanted, verdict) = @expected(round, forecast)
  expect decision.is_held == (wanted != @mode and @must_remain(round))
  if decision.is_held {
    expect decision.mode == @mode and decision.conversions.is_empty()
    expect decision.forecast == if verdict is :no_forecast { verdict } else { :overruled }
  } else {
    expect (decision.mode, decision.forecast) == (wanted, verdict)
  }
}

// The mode can serve the round, and any switch makes the work cheaper.
fn Model.check_work(self, round: [Cost?], decision: Decision<Int>) {
  expect round[decision.mode] == decision.work_cost
  expect decision.mode == @mode or decision.work_cost < or_impossible(round[@mode])
  if round.all(cost => cost == round[0]) { expect decision.conversions.is_empty() }
}

// The conversions lead to the decision's mode at their real prices, and no chain is cheaper.
fn Model.check_conversions(self, decision: Decision<Int>) {
  var reached = @mode
  for step in decision.conversions {
    expect step.from == reached and @prices[reached][step.to] == step.cost
    reached = step.to
  }

  expect reached == decision.mode
  expect decision.conversions.sum(step => Total(step.cost)) == @distance[@mode][decision.mode]
}

// A stay is said to be cut short just if there's a switch during it, and for the true reason.
fn Model.check_cut(self, round: [Cost?], decision: Decision<Int>) {
  if decision.mode != @mode and @is_in_stay() {
    expect decision.cut_short == if round[@mode] is none { :cannot_serve } else { :limit }
  } else {
    expect decision.cut_short == :no
  }
}

// Moves and pays as the decision says.
fn Model.obey(edit self, decision: Decision<Int>) {
  if decision.mode != @mode {
    @switches += 1
    @switched_at = @rounds
  }

  @mode = decision.mode
  @rounds += 1
  @paid_for_work += decision.work_cost
  for step in decision.conversions { @paid_for_switching += step.cost }
  if decision.forecast is :overruled { @overruled += 1 }
  if decision.is_held { @held += 1 }
  if decision.cut_short is not :no { @cuts.push(decision.cut_short) }
}

fn Model.report(self) -> Report {
  Report {
    rounds: @rounds,
    switches: @switches,
    spent_on_work: @paid_for_work,
    spent_on_switching: @paid_for_switching,
    hindsight: @plans.min() else panic("there's a mode"),
    saved_by_forecasts: @baseline_paid - @paid(),
    overruled: @overruled,
    held: @held,
    cut_short_cannot_serve: @cuts.count(reason => reason is :cannot_serve),
    cut_short_by_limit: @cuts.count(reason => reason is :limit),
  }
}

// The report is the model's, and so are the figures that are worked out from it.
fn Model.check_report(self, report: Report) {
  expect report == @report()
  expect report.spent() == @paid() and report.baseline() == @baseline_paid
  expect report.hindsight + report.regret() == report.spent()
  if report.ratio() is some(ratio) {
    spent = F64(report.spent())
    expect (ratio * F64(report.hindsight) - spent).abs() <= 2.0 * F64.epsilon() * spent
  } else {
    expect report.hindsight == 0
  }
}

// Small costs make ties common. Huge ones reach the largest Int, so their sums need more than that.
type Scale = small | huge | mixed

// Scales an amount of at most 27, which is the most that a price or a round's work is drawn as.
fn Scale.apply(self, edit rng: random.Rng, amount: Int) -> Cost {
  match self {
    :small => amount
    :huge => amount * (Int.max_value() / 27)
    :mixed => amount << rng.below(59)
  }
}

// A ring of conversions keeps the modes connected, and about half of the others are missing.
fn random_prices(
  edit rng: random.Rng,
  count: Size,
  is_symmetric: Bool,
  scale: Scale,
) -> List<List<Cost?>> {
  var prices = List.filled(count, List<Cost?>.filled(count, none))
  for from in 0..count {
    for to in 0..count {
      if to != (from + 1) % count and rng.below(2) == 0 { continue }
      amount = rng.below(4) * rng.below(10)
      prices[from][to] = scale.apply(edit rng, amount)
      if is_symmetric { prices[to][from] = prices[from][to] }
    }
  }

  prices
}

type Workload = scattered | level | patchy | hostile

fn random_round(
  edit rng: random.Rng,
  workload: Workload,
  count: Size,
  current: Int,
  scale: Scale,
) -> List<Cost?> {
  amount = rng.below(4)
  level = scale.apply(edit rng, amount)
  List<Cost?>.filled_by(count, mode => {
    own = rng.below(20)
    match workload {
      :scattered => scale.apply(edit rng, own)
      :level => level
      :patchy => if rng.below(2) == 0 { none } else { scale.apply(edit rng, own) }
      :hostile => if mode == current { level } else { 0 }
    }
  })
}

// It has nothing to do with the real rounds, and one round in four has none.
fn random_forecast(
  edit rng: random.Rng,
  count: Size,
  current: Int,
  scale: Scale,
) -> List<List<Cost?>> {
  length = rng.below(4)
  List.filled_by(length, _ => {
    workload = Workload.all[rng.below(4)]
    random_round(edit rng, workload, count, current, scale)
  })
}

fn ask(edit switcher: Switcher<Int>, round: [Cost?], forecast: [List<Cost?>]) -> Decision<Int> {
  if forecast.is_empty() { return switcher.decide(mode => round[mode]) }
  switcher.decide_with_forecast(
    mode => round[mode],
    forecast.size,
    (index, mode) => forecast[index][mode],
  )
}

// What to draw for a run.
type Run {
  seed: u64 = 1,
  mode_count: Size,
  is_symmetric: Bool = false,
  scale: Scale,
  // The workload of most rounds. The rest have any.
  usual: Workload,
  has_forecasts: Bool = false,
  least_stay: Stay = 0,
}

fn check_run(run: Run) {
  Run { seed, mode_count: count, is_symmetric, scale, usual, has_forecasts, least_stay } = run
  var rng = random.new(seed)
  prices = random_prices(edit rng, count, is_symmetric, scale)
  start = rng.below(count)
  amount = rng.below(4) * rng.below(10)
  allowance = scale.apply(edit rng, amount)
  var model = Model.new(prices, start, allowance, least_stay)
  var asked = Set<(Int, Int)>()
  var switcher = Switcher<Int>.new(List.filled_by(count, mode => mode), start, (from, to) => {
    expect from != to and not asked.has((from, to))
    _ = asked.add((from, to))
    prices[from][to]
  }, allowance, least_stay)

  expect asked.size == count * (count - 1)

  factor = (2 * count - 1) * if is_symmetric { 1 } else { max(count - 1, 1) }
  dearest_switch = model.distance.flat_map(row => copy row).max() else panic("there's a mode")
  for _ in 0..200 {
    workload = if rng.below(8) == 0 { Workload.all[rng.below(4)] } else { usual }
    round = random_round(edit rng, workload, count, model.mode, scale)
    forecast: List<List<Cost?>> = if has_forecasts {
      random_forecast(edit rng, count, model.mode, scale)
    } else {
      []
    }

    if servers(round).is_empty() {
      expect ask(edit switcher, round, forecast) fails modeswitch.Unservable {}
    } else {
      model.play(round, forecast, ask(edit switcher, round, forecast))
    }

    report = switcher.report()
    model.check_report(report)
    expect switcher.mode() == model.mode
    expect report.hindsight <= report.baseline() <= factor * (report.hindsight + dearest_switch)
    expect report.hindsight <= report.spent() <= model.limit()
    if not has_forecasts and least_stay <= 1 {
      expect switcher.mode() == model.baseline_mode and report.spent() == report.baseline()
    }
  }
}

type ModeCount = Int where 1 <= it <= 6

test "a long run keeps every rule" (
  seed: u64,
  mode_count: ModeCount,
  is_symmetric: Bool,
  usual: Workload,
) {
  check_run(Run { seed, mode_count, is_symmetric, scale: each(Scale.all), usual })
}

test "a run with dozens of modes keeps every rule" {
  check_run(Run {
    mode_count: each(8, 17, 65),
    scale: each(Scale.all),
    usual: each(Workload.hostile, :patchy),
  })
}

test "a run with wrong forecasts keeps every rule" (
  seed: u64,
  mode_count: ModeCount,
  is_symmetric: Bool,
  usual: Workload,
) {
  check_run(Run {
    seed,
    mode_count,
    is_symmetric,
    scale: each(Scale.all),
    usual,
    has_forecasts: true,
  })
}

test "a run with wrong forecasts for many modes keeps every rule" {
  check_run(Run {
    mode_count: each(8, 17),
    scale: each(Scale.all),
    usual: each(Workload.hostile, :patchy),
    has_forecasts: true,
  })
}

type ShortStay = Int where 0 <= it <= 8

test "a run with a least stay keeps every rule" (
  seed: u64,
  mode_count: ModeCount,
  is_symmetric: Bool,
  usual: Workload,
  has_forecasts: Bool,
  least_stay: ShortStay,
) {
  check_run(Run {
    seed,
    mode_count,
    is_symmetric,
    scale: each(Scale.all),
    usual,
    has_forecasts,
    least_stay,
  })
}

test "a run whose stays never end keeps every rule" {
  check_run(Run {
    mode_count: 8,
    scale: each(Scale.all),
    usual: each(Workload.all),
    has_forecasts: each(false, true),
    least_stay: Int.max_value(),
  })
}

// With only four names, a drawn list often repeats one, or leaves out the start.
type Name = Int where 0 <= it <= 3
type Names = List<Name> where it.size <= 5

test "a setup is refused only for a true reason" (
  names: Names,
  start: Name,
  has_way: [[Bool; 4]; 4],
) {
  price = has_way.map(row => row.map(is_there => if is_there { some(Cost(1)) } else { none }))
  distance = Model.new(names.map(from => names.map(to => price[from][to])), 0).distance
  switcher = Switcher<Name>.new(names, start, (from, to) => price[from][to]) catch refusal {
    expect match refusal {
      :unequal_to_itself(_) => false
      :repeated_mode(name) => names.count(listed => listed == name) > 1
      :unknown_start(name) => name == start and not names.has(start)
      :no_route(from, to) =>
        names.find(from) is some(i) and names.find(to) is some(j) and distance[i][j] == impossible
    }

    return
  }

  expect Set.of(names).size == names.size and names.has(start) and switcher.mode() == start
  expect distance.all(row => not row.has(impossible))
}
