// Checks every rule in NOTES.md from outside, against a model that shares no code with the package.

import modeswitch { Cost, Decision, Report, Switcher, Total }
import random

const impossible: Total = 1 << 100

type Model {
  prices: List<List<Cost?>>,
  distance: List<List<Total>>,
  // The cheapest plan that serves its last round in each mode.
  plans: List<Total>,
  mode: Int,
  rounds: Int = 0,
  switches: Int = 0,
  paid_for_work: Total = 0,
  paid_for_switching: Total = 0,
}

fn or_impossible(cost: Cost?) -> Total {
  if cost is some(amount) { amount } else { impossible }
}

fn Model.new(prices: [List<Cost?>], start: Int) -> Model {
  count = prices.size
  var distance = prices.map(row => row.map(or_impossible))
  for mode in 0..count { distance[mode][mode] = 0 }
  for via in 0..count {
    for from in 0..count {
      for to in 0..count {
        distance[from][to] = min(distance[from][to], distance[from][via] + distance[via][to])
      }
    }
  }

  plans = List.filled_by(count, mode => if mode == start { 0 } else { impossible })
  Model { prices, distance, plans, mode: start }
}

fn Model.cheapest_way_into(self, mode: Int) -> Total {
  List.filled_by(@plans.size, from => @plans[from] + @distance[from][mode]).min() else impossible
}

fn Model.expected_mode(self, round: [Cost?]) -> Int? {
  modes = List.filled_by(round.size, mode => mode).filter(mode => round[mode] is not none)
  modes.min_by(mode => {
    work = or_impossible(round[mode])
    score = @cheapest_way_into(mode) + work + @distance[mode][@mode]
    (score, mode != @mode, @distance[@mode][mode] + work)
  })
}

// Does as the decision says, and checks each step.
fn Model.obey(edit self, round: [Cost?], decision: Decision<Int>) {
  expect decision.mode == @expected_mode(round) and round[decision.mode] == decision.work_cost
  expect decision.conversions.sum(step => Total(step.cost)) == @distance[@mode][decision.mode]
  if round.all(cost => cost == round[0]) { expect decision.conversions.is_empty() }

  if decision.mode != @mode { @switches += 1 }
  for step in decision.conversions {
    expect step.from == @mode and @prices[@mode][step.to] == step.cost
    @paid_for_switching += step.cost
    @mode = step.to
  }

  expect @mode == decision.mode
  @rounds += 1
  @paid_for_work += decision.work_cost
  @plans = List.filled_by(round.size, mode => @cheapest_way_into(mode) + or_impossible(round[mode]))
}

fn Model.report(self) -> Report {
  Report {
    rounds: @rounds,
    switches: @switches,
    spent_on_work: @paid_for_work,
    spent_on_switching: @paid_for_switching,
    hindsight: @plans.min() else panic("there's a mode"),
  }
}

// Small costs make ties common. Huge ones reach the largest Int, so their sums need more than that.
type Scale = small | huge | mixed

// Scales an amount of at most 27, which is the most that a price or a round's work is drawn as.
fn Scale.apply(self, edit rng: random.Rng, amount: Int) -> Cost {
  match self {
    :small => amount
    :huge => amount * (Int.max_value() / 27)
    :mixed => amount << rng.below(59)
  }
}

// A ring of conversions keeps the modes connected, and about half of the others are missing.
fn random_prices(
  edit rng: random.Rng,
  count: Size,
  is_symmetric: Bool,
  scale: Scale,
) -> List<List<Cost?>> {
  var prices = List.filled(count, List<Cost?>.filled(count, none))
  for from in 0..count {
    for to in 0..count {
      if to != (from + 1) % count and rng.below(2) == 0 { continue }
      amount = rng.below(4) * rng.below(10)
      prices[from][to] = scale.apply(edit rng, amount)
      if is_symmetric { prices[to][from] = prices[from][to] }
    }
  }

  prices
}

type Workload = scattered | level | patchy | hostile

fn random_round(
  edit rng: random.Rng,
  workload: Workload,
  count: Size,
  current: Int,
  scale: Scale,
) -> List<Cost?> {
  amount = rng.below(4)
  level = scale.apply(edit rng, amount)
  List<Cost?>.filled_by(count, mode => {
    own = rng.below(20)
    match workload {
      :scattered => scale.apply(edit rng, own)
      :level => level
      :patchy => if rng.below(2) == 0 { none } else { scale.apply(edit rng, own) }
      :hostile => if mode == current { level } else { 0 }
    }
  })
}

fn check_run(seed: u64, count: Size, is_symmetric: Bool, scale: Scale, usual: Workload) {
  var rng = random.new(seed)
  prices = random_prices(edit rng, count, is_symmetric, scale)
  start = rng.below(count)
  var model = Model.new(prices, start)
  var asked = Set<(Int, Int)>()
  var switcher = Switcher<Int>.new(List.filled_by(count, mode => mode), start, (from, to) => {
    expect from != to and not asked.has((from, to))
    _ = asked.add((from, to))
    prices[from][to]
  })

  expect asked.size == count * (count - 1)

  factor = (2 * count - 1) * if is_symmetric { 1 } else { max(count - 1, 1) }
  dearest_switch = model.distance.flat_map(row => copy row).max() else panic("there's a mode")
  for _ in 0..200 {
    workload = if rng.below(8) == 0 { Workload.all[rng.below(4)] } else { usual }
    round = random_round(edit rng, workload, count, model.mode, scale)
    if round.all(cost => cost is none) {
      expect switcher.decide(mode => round[mode]) fails modeswitch.Unservable {}
    } else {
      model.obey(round, switcher.decide(mode => round[mode]))
    }

    report = switcher.report()
    expect switcher.mode() == model.mode and report == model.report()
    expect report.spent() == model.paid_for_work + model.paid_for_switching
    expect report.hindsight + report.regret() == report.spent()
    if report.ratio() is some(ratio) {
      spent = F64(report.spent())
      expect (ratio * F64(report.hindsight) - spent).abs() <= 2.0 * F64.epsilon() * spent
    } else {
      expect report.hindsight == 0
    }

    expect report.hindsight <= report.spent() <= factor * (report.hindsight + dearest_switch)
  }
}

type ModeCount = Int where 1 <= it <= 6

test "a long run keeps every rule" (
  seed: u64,
  count: ModeCount,
  is_symmetric: Bool,
  usual: Workload,
) {
  check_run(seed, count, is_symmetric, each(Scale.all), usual)
}

test "so does a run with dozens of modes" {
  check_run(1, each(8, 17, 65), false, each(Scale.all), each(Workload.hostile, :patchy))
}

// With only four names, a drawn list often repeats one, or leaves out the start.
type Name = Int where 0 <= it <= 3
type Names = List<Name> where it.size <= 5

test "a setup is refused only for a true reason" (
  names: Names,
  start: Name,
  has_way: [[Bool; 4]; 4],
) {
  price = has_way.map(row => row.map(is_there => if is_there { some(Cost(1)) } else { none }))
  distance = Model.new(names.map(from => names.map(to => price[from][to])), 0).distance
  switcher = Switcher<Name>.new(names, start, (from, to) => price[from][to]) catch refusal {
    expect match refusal {
      :unequal_to_itself(_) => false
      :repeated_mode(name) => names.count(listed => listed == name) > 1
      :unknown_start(name) => name == start and not names.has(start)
      :no_route(from, to) =>
        names.find(from) is some(i) and names.find(to) is some(j) and distance[i][j] == impossible
    }

    return
  }

  expect Set.of(names).size == names.size and names.has(start) and switcher.mode() == start
  expect distance.all(row => not row.has(impossible))
}
