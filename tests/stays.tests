// Worked cases of a least stay, through the public calls.

import modeswitch { Conversion, Cost, Report, Switcher, Unservable }
import ./storage {
  NoEstimate, Round, Storage, busy, conversion_cost, heavy, light, new_switcher, play, play_all,
  totals, unservable,
}

// The stays that were cut short because their mode couldn't serve, and by the limit.
fn cuts(report: Report) -> (Int, Int) { (report.cut_short_cannot_serve, report.cut_short_by_limit) }

// The switcher has a least stay of 3, and has played one heavy round.
fn check_rest_of_stay(edit switcher: Switcher<Storage>) {
  expect switcher.report().spent() == 110
  for (expected, spent) in [("dense held", 260), ("dense held", 410), ("sparse", 460)] {
    expect play(edit switcher, light) == expected
    expect switcher.report().spent() == spent
  }

  report = switcher.report()
  expect totals(report) == (460, 180, 180) and report.rounds == 4
  expect report.switches == 2 and report.held == 2 and report.overruled == 0
}

test "a stay of 3 holds the two rounds after a switch" {
  var switcher = new_switcher(allowance: 1000, least_stay: 3)
  expect play(edit switcher, heavy) == "dense"
  check_rest_of_stay(edit switcher)
}

test "a stay of 2 holds the one round after a switch" {
  var switcher = new_switcher(allowance: 1000, least_stay: 2)
  expect play_all(edit switcher, [heavy, light, light, light])
    == "dense, dense held, sparse, sparse"
  expect totals(switcher.report()) == (320, 180, 180) and switcher.report().held == 1
}

test "a stay of 1 or 0, or none, changes nothing" {
  unset = Switcher<Storage>.new(Storage.all, :sparse, conversion_cost, 1000)
  var switcher = each(
    new_switcher(allowance: 1000, least_stay: 1),
    new_switcher(allowance: 1000, least_stay: 0),
    unset,
  )
  expect play_all(edit switcher, [heavy, light, light, light]) == "dense, sparse, sparse, sparse"
  expect totals(switcher.report()) == (180, 180, 180) and switcher.report().held == 0
}

test "a held switch is forgotten" {
  var switcher = new_switcher(allowance: 1000, least_stay: 3)
  expect play_all(edit switcher, [heavy, light, heavy, heavy]) == "dense, dense held, dense, dense"

  report = switcher.report()
  expect totals(report) == (360, 320, 320) and report.switches == 1 and report.held == 1
}

test "quiet rounds count towards a stay, and each switch starts one" {
  var switcher = new_switcher(allowance: 1000, least_stay: 3)
  expect play_all(edit switcher, [heavy, heavy, (50, 50), light, heavy])
    == "dense, dense, dense, sparse, sparse held"

  report = switcher.report()
  expect totals(report) == (460, 370, 370) and report.switches == 2 and report.held == 1
}

test "refused and failed rounds don't count towards a stay" {
  var switcher = new_switcher(allowance: 1000, least_stay: 3)
  expect play(edit switcher, heavy) == "dense"
  expect play(edit switcher, unservable) fails Unservable {}
  expect switcher.decide(_ => fail NoEstimate {}) fails NoEstimate {}
  expect switcher.decide_with_forecast(_ => 5, 1, (_, _) => fail NoEstimate {}) fails NoEstimate {}
  check_rest_of_stay(edit switcher)
}

test "a forecast in a held round counts as overruled" {
  var switcher = new_switcher(allowance: 1000, least_stay: 3)
  expect play(edit switcher, busy, [busy, busy]) == "dense followed"
  expect play(edit switcher, busy, [busy]) == "dense followed"
  expect play(edit switcher, light, [light]) == "dense held overruled"
  expect play(edit switcher, light, [light]) == "sparse followed"

  report = switcher.report()
  expect totals(report) == (360, 200, 200)
  expect report.switches == 2 and report.held == 1 and report.overruled == 1
}

test "a forecast with no rounds left is still no forecast in a held round" {
  var switcher = new_switcher(allowance: 1000, least_stay: 3)
  expect play(edit switcher, heavy) == "dense"
  expect play(edit switcher, light, [unservable]) == "dense held"
  expect switcher.report().overruled == 0
}

type Site = a | b | c

test "a chain starts one stay" {
  var switcher = Switcher<Site>.new(
    Site.all,
    :a,
    (from, to) => if from is :b or to is :b { 10 } else { none },
    allowance: 1000,
    least_stay: 2,
  )

  decisions =
    [Site.c, :a, :b].map(free => switcher.decide(site => if site == free { 0 } else { 100 }))
  expect decisions.map(decision => (decision.mode, decision.is_held))
    == [(:c, false), (:c, true), (:b, false)]
  expect decisions[0].conversions
    == [Conversion { from: :a, to: :b, cost: 10 }, Conversion { from: :b, to: :c, cost: 10 }]
  expect decisions[1].conversions.is_empty() and decisions[1].work_cost == 100

  report = switcher.report()
  expect totals(report) == (130, 50, 50) and report.switches == 2 and report.held == 1
}

test "nobody is held in a mode that can't serve the round, or only past the limit" {
  round: Round = (10, each(none, some(Cost(1027)), some(Cost(Int.max_value()))))
  cut = if round.1 is none { "(cut short: cannot_serve)" } else { "(cut short: limit)" }
  var plain = new_switcher(allowance: 1000, least_stay: 3)
  expect play_all(edit plain, [heavy, round, heavy]) == "dense, sparse {cut}, sparse held"

  var forecasting = new_switcher(allowance: 1000, least_stay: 3)
  expect play(edit forecasting, heavy) == "dense"
  expect play(edit forecasting, round, [light]) == "sparse followed {cut}"
}

test "a stay is cut short, and counted as that, only once the allowance can't pay for it" {
  (allowance, expected, spent, held, by_limit) = each(
    (0, "dense, sparse (cut short: limit), sparse, sparse", 180, 0, 1),
    (123, "dense, sparse (cut short: limit), sparse, sparse", 180, 0, 1),
    (124, "dense, dense held, sparse (cut short: limit), sparse", 320, 1, 1),
    (262, "dense, dense held, sparse (cut short: limit), sparse", 320, 1, 1),
    (263, "dense, dense held, dense held, sparse", 460, 2, 0),
    (1000, "dense, dense held, dense held, sparse", 460, 2, 0),
  )
  var switcher = new_switcher(allowance, least_stay: 3)
  expect play_all(edit switcher, [heavy, light, light, light]) == expected

  report = switcher.report()
  expect report.spent() == spent and report.held == held and cuts(report) == (0, by_limit)
}

test "a long run wears the allowance out, and the report shows it" {
  var switcher = new_switcher(allowance: 1000, least_stay: 3)
  for _ in 0..1000 { _ = play_all(edit switcher, [heavy, light, light, light]) }

  report = switcher.report()
  expect report.spent() == 198_910 and report.baseline() == 180_000
  expect report.switches == 1994 and report.held == 137 and cuts(report) == (0, 1122)
}

test "a mode that can't serve cuts its stay short, if it has one" {
  (least_stay, cut, count) = each((3, " (cut short: cannot_serve)", 2), (1, "", 0))
  var switcher = new_switcher(least_stay: least_stay)
  expect play(edit switcher, heavy) == "dense"
  expect play(edit switcher, unservable) fails Unservable {}
  expect play_all(edit switcher, [(10, none), (none, 50)]) == "sparse{cut}, dense{cut}"

  report = switcher.report()
  expect report.rounds == 3 and report.spent() == 270 and cuts(report) == (count, 0)
}

test "a forecast is still followed when its switch cuts a stay short" {
  var switcher = new_switcher(least_stay: 3)
  expect play(edit switcher, heavy) == "dense"
  expect play(edit switcher, light, [light]) == "sparse followed (cut short: limit)"

  report = switcher.report()
  expect report.spent() == 160 and report.overruled == 0 and report.held == 0
  expect cuts(report) == (0, 1)
}

test "a round can overrule its forecast and cut a stay short at once" {
  var switcher = new_switcher(allowance: 100, least_stay: 3)
  expect play(edit switcher, busy, [busy, busy]) == "dense followed"
  expect play(edit switcher, (10, 50), [(500, 50)]) == "dense followed"
  expect play(edit switcher, (10, 50), [(500, 50)]) == "sparse overruled (cut short: limit)"

  report = switcher.report()
  expect totals(report) == (210, 110, 110)
  expect report.overruled == 1 and report.held == 0 and cuts(report) == (0, 1)
}

test "the largest allowance holds the longest stay until its mode can't serve" {
  var switcher = new_switcher(allowance: Int.max_value(), least_stay: Int.max_value())
  expect play(edit switcher, heavy) == "dense"
  for _ in 0..1000 { expect play(edit switcher, light) == "dense held" }
  expect play(edit switcher, (10, none)) == "sparse (cut short: cannot_serve)"

  report = switcher.report()
  expect report.spent() == 150_160 and report.baseline() == 10_160
  expect report.switches == 2 and report.held == 1000 and cuts(report) == (1, 0)
}
