type Storage = packed | sparse | dense

table conversion_cost(from: Storage, to: Storage) -> Cost? {
  :packed | :sparse => 2
  :packed | :dense  => 50
  :sparse | :packed => 3
  :sparse | :dense  => 10
  :dense  | :sparse => 6
  _       | _       => none
}

fn starting_in(start: Storage) -> Switcher<Storage> {
  Switcher.new(Storage.all, start, conversion_cost)
}

test "a switch takes the cheapest chain, even through a mode that can't serve the round" {
  var switcher = starting_in(:packed)
  expect switcher.mode() == :packed
  expect switcher.decide(storage => if storage is :dense { 4 } else { none }) == Decision<Storage> {
    conversions: [
      Conversion { from: :packed, to: :sparse, cost: 2 },
      Conversion { from: :sparse, to: :dense, cost: 10 },
    ],
    mode: :dense,
    work_cost: 4,
  }

  expect switcher.mode() == :dense
}

test "a level round causes no switch, even when one is just about due" {
  var switcher = starting_in(:sparse)
  expect switcher.decide(storage => if storage is :dense { 0 } else { 16 }).mode == :sparse

  level = each(0, 1, Int.max_value())
  expect switcher.decide(_ => level).conversions.is_empty()
  expect switcher.decide(storage => if storage is :dense { 0 } else { 1 }).mode == :dense
}

test "a round that no mode can serve is refused, and changes nothing" {
  var switcher = starting_in(:sparse)
  expect switcher.decide(_ => none) fails Unservable {}

  fresh = starting_in(:sparse)
  expect switcher.modes == fresh.modes and switcher.mode() == :sparse
  expect switcher.report() == fresh.report()
  expect switcher.follower.baseline.hindsight.ending_in
    == fresh.follower.baseline.hindsight.ending_in
}

data NoEstimate {}

test "a cost function's own failure reaches the caller, and the round isn't counted" {
  expect Switcher.new([1, 2], 1, (from, _) => if from == 1 {
    5
  } else {
    fail NoEstimate {}
  }) fails NoEstimate {}

  var switcher = starting_in(:sparse)
  expect switcher.decide(storage => if storage is :dense {
    fail NoEstimate {}
  } else {
    9
  }) fails NoEstimate {}

  expect switcher.report() == starting_in(:sparse).report()
}

// A cost function may be slow, or measure something, so that a second answer would differ.
test "a conversion's cost is asked once for each direction, and never for staying" {
  var asked = List<(Storage, Storage)>()
  _ = Switcher<Storage>.new(Storage.all, each(Storage.all), (from, to) => {
    asked.push((from, to))
    conversion_cost(from, to)
  })

  for from in Storage.all {
    for to in Storage.all {
      expect asked.count(pair => pair == (from, to)) == if from == to { 0 } else { 1 }
    }
  }
}

test "the work's cost is asked once for each mode, whether it stays, switches or refuses" {
  var switcher = starting_in(:sparse), asked = List<Storage>()
  server = each(some(Storage.sparse), :dense, none)
  served_in = some(
    switcher.decide(storage => {
      asked.push(storage)
      if storage == server { 4 } else { none }
    }).mode
  ) catch Unservable {} {
    none
  }

  expect served_in == server
  expect asked.size == Storage.all.size and Storage.all.all(storage => asked.has(storage))
}

test "a cost function isn't asked again once it has failed" {
  var calls = 0
  expect Switcher<Storage>.new(Storage.all, :sparse, (_, _) => {
    calls += 1
    if calls == 2 { fail NoEstimate {} }
    5
  }) fails NoEstimate {}

  expect calls == 2

  var switcher = starting_in(:sparse)
  calls = 0
  expect switcher.decide(_ => {
    calls += 1
    if calls == 2 { fail NoEstimate {} }
    5
  }) fails NoEstimate {}

  expect calls == 2
}

test "modes can be names" {
  regions: List<Text> = ["east", "west"]
  var switcher = Switcher<Text>.new(regions, "west", (_, _) => 5)
  expect switcher.decide(region => if region == "east" { 0 } else { 11 }).mode == "east"
}

const nan = 0.0 / 0.0

test "a mode that doesn't equal itself is refused, before any price is asked" {
  var calls = 0
  modes = each<List<F64>>([0.5, nan], [0.5, nan, nan])
  expect Switcher<F64>.new(modes, 0.5, (_, _) => {
    calls += 1
    5
  }) fails :unequal_to_itself(_)

  expect calls == 0
}

test "a start is said to be missing only if it isn't listed" {
  expect Switcher<F64>.new([0.5, nan], nan, (_, _) => 5) fails :unequal_to_itself(_)
  expect Switcher<F64>.new([0.5, 0.75], nan, (_, _) => 5) fails :unknown_start(_)
}

test "other floats can be modes" {
  var switcher = Switcher<F64>.new([0.0, F64.infinity()], -0.0, (_, _) => 5)
  expect switcher.decide(limit => if limit == 0.0 { 11 } else { 0 }).mode == F64.infinity()
  expect Switcher<F64>.new([0.0, -0.0], 0.0, (_, _) => 5) fails :repeated_mode(_)
}

test "any allowance and least stay make a switcher" (allowance: Cost, least_stay: Stay) {
  regions: List<Text> = ["east", "west"]
  expect Switcher<Text>.new(regions, "west", (_, _) => 5, allowance, least_stay).mode() == "west"
}

test "one mode needs no conversions" {
  var switcher = Switcher.new([7], 7, (_, _) => panic("there's nothing to convert to"))
  expect switcher.decide(_ => 3).mode == 7
}

test "there's no limit on the modes, or on the length of a chain" {
  count = each(2, 8, 300)
  modes = List.filled_by(count, at => 1000 - at)
  var ring = Switcher<Int>.new(modes, 1000, (from, to) => {
    if to == from - 1 or to == from + count - 1 { Int.max_value() } else { none }
  })

  decision = ring.decide(mode => if mode == modes[count - 1] { 0 } else { none })
  expect decision.conversions.map(step => step.to) == modes[1..]
  expect ring.report().hindsight == (count - 1) * i128(Int.max_value())
}

expect Switcher.new([1, 2, 1], 1, (_, _) => 5) fails :repeated_mode(1)
expect Switcher.new([1, 2], 3, (_, _) => 5) fails :unknown_start(3)
expect Switcher.new(List<Int>(), 3, (_, _) => 5) fails :unknown_start(3)
expect Switcher.new([1, 2], 1, (from, _) => if from == 1 { 5 } else { none }) fails :no_route(2, 1)

test "failures say what's wrong" {
  expect "{SetupError<F64>.unequal_to_itself(nan)}" == "the mode NaN doesn't equal itself"
  expect "{SetupError<Storage>.repeated_mode(:dense)}" == "the mode dense is listed twice"
  expect "{SetupError<Int>.unknown_start(3)}" == "the starting mode 3 isn't one of the modes"
  expect "{SetupError<Int>.no_route(2, 1)}" == "no chain of conversions leads from 2 to 1"
  expect "{Unservable {}}" == "no mode can serve this round"
}

test "a decision prints each of its conversions in order, or none" {
  var switcher = Switcher<Storage>.new(Storage.all, :packed, conversion_cost, 1000, least_stay: 2)
  expect "{switcher.decide(storage => if storage is :dense { 4 } else { none })}"
    == "Decision \{ mode: dense, work_cost: 4, forecast: no_forecast, is_held: false, "
      + "cut_short: no, conversions: [packed to sparse at 2, sparse to dense at 10] }"
  expect "{switcher.decide(storage => if storage is :dense { 99 } else { 0 })}"
    == "Decision \{ mode: dense, work_cost: 99, forecast: no_forecast, is_held: true, "
      + "cut_short: no, conversions: [] }"
}

test "the report sets the spending beside the planner's" {
  var switcher = starting_in(:sparse)
  for _ in 0..6 {
    _ = switcher.decide(storage => if storage is :dense { 1 } else { 9 })
  }

  // The planner goes dense at once, and the switcher in the third round.
  report = switcher.report()
  expect report
    == Report { rounds: 6, switches: 1, spent_on_work: 22, spent_on_switching: 10, hindsight: 16 }
  expect report.spent() == 32 and report.regret() == 16 and report.ratio() == 2.0
}

test "the regret is the difference, and the ratio keeps its fraction" {
  // At the larger scale, the totals are beyond the range of an Int.
  scale = each(Total(1), Total(1) << 100)
  report = Report {
    rounds: 3,
    switches: 1,
    spent_on_work: 7 * scale,
    spent_on_switching: 4 * scale,
    hindsight: 4 * scale,
  }

  expect report.spent() == 11 * scale and report.regret() == 7 * scale and report.ratio() == 2.75
}

test "there's regret but no ratio if the planner would have spent nothing" {
  // The planner leaves at once for free, but the switcher weighs the way back.
  var switcher = Switcher<Int>.new([0, 1], 0, (from, _) => if from == 0 { 0 } else { 100 })
  _ = switcher.decide(mode => if mode == 0 { 3 } else { 0 })
  report = switcher.report()
  expect report.hindsight == 0 and report.regret() == 3 and report.ratio() is none
}

test "before any round, nothing is spent and there's no ratio" {
  report = starting_in(:dense).report()
  expect report.spent() == 0 and report.hindsight == 0 and report.ratio() is none
}

test "a switch waits until the evidence covers its way back too" {
  var switcher = Switcher<Storage>.new([:sparse, :dense], :sparse, (_, to) => if to is :dense {
    60
  } else {
    1000
  })

  for round in 1..=8 {
    decision = switcher.decide(storage => if storage is :dense { 50 } else { 200 })
    expect decision.mode == if round < 8 { :sparse } else { :dense }
  }

  expect switcher.report().spent() == 1510 and switcher.report().hindsight == 460
}

type Site = a | b | c

table lopsided_cost(from: Site, to: Site) -> Cost? {
  :a | :b => 1
  :b | :a => 1_000_000
  :a | :c => 900_000
  :c | :a => 0
  _  | _  => none
}

test "a forced move weighs the way back too" {
  var switcher = Switcher<Site>.new(Site.all, :a, lopsided_cost)
  expect switcher.decide(site => if site is :a { none } else { 10 }).mode == :c
  expect switcher.report().spent() == 900_010 and switcher.report().hindsight == 11
}
