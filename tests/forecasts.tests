// Worked cases of forecasts, through the public calls.

import modeswitch { Cost, Report, Switcher, Total, Unservable, Verdict }
import ./storage {
  NoEstimate, Round, Storage, busy, cost_in, heavy, new_switcher, play, totals, unservable,
}

fn check_true_forecast(edit switcher: Switcher<Storage>) {
  expect play(edit switcher, busy, [busy, busy]) == "dense followed"
  expect play(edit switcher, busy, [busy]) == "dense followed"
  expect play(edit switcher, busy) == "dense"

  report = switcher.report()
  expect totals(report) == (210, 290, 210)
  expect report.rounds == 3 and report.switches == 1 and report.overruled == 0
}

test "a true forecast brings a switch forward" {
  var switcher = new_switcher(allowance: 100)
  check_true_forecast(edit switcher)
}

test "a proposal is followed right up to the limit, and no further" {
  var within = new_switcher(allowance: 51)
  expect play(edit within, busy, [busy, busy]) == "dense followed"
  expect totals(within.report()) == (110, 90, 90)

  var beyond = new_switcher(allowance: 50)
  expect play(edit beyond, busy, [busy, busy]) == "sparse overruled"
  expect totals(beyond.report()) == (90, 90, 90)
}

test "the allowance is 0 unless it's given" {
  // The baseline spends 10, so the limit is 11. The proposal needs the way there and the way back.
  (back, verdict) = each((5, Verdict.followed), (6, Verdict.overruled))
  var switcher = Switcher<Int>.new([0, 1], 0, (from, _) => if from == 0 { 6 } else { back })
  decision = switcher.decide_with_forecast(mode => 10 - 10 * mode, 1, (_, mode) => 10 - 10 * mode)
  expect decision.forecast == verdict
}

test "a forecast that keeps being wrong is overruled" {
  var switcher = new_switcher(allowance: 100)
  expect play(edit switcher, busy, [busy, busy]) == "dense followed"
  expect switcher.report().spent() == 110

  expected = [("dense followed", 160), ("sparse overruled", 210), ("sparse followed", 220)]
  for (words, spent) in expected {
    expect play(edit switcher, (10, 50), [(500, 50)]) == words
    expect switcher.report().spent() == spent
  }

  report = switcher.report()
  expect totals(report) == (220, 120, 120) and report.switches == 2 and report.overruled == 1
}

test "when the forecasts stop, the switcher rejoins the baseline only for cheaper work" {
  var switcher = new_switcher(allowance: 100)
  expect play(edit switcher, busy, [busy, busy]) == "dense followed"
  expect play(edit switcher, (50, 50)) == "dense"
  expect play(edit switcher, (49, 50)) == "sparse"
  expect totals(switcher.report()) == (249, 189, 189) and switcher.report().overruled == 0
}

test "a true forecast can cost more than none, unless what's left of it is given again" {
  lull: Round = (49, 50)
  var once = new_switcher(allowance: 1000)
  expect play(edit once, busy, [lull, heavy]) == "dense followed"
  expect play(edit once, lull) == "sparse"
  expect play(edit once, heavy) == "dense"
  expect totals(once.report()) == (309, 249, 210)

  var again = new_switcher(allowance: 1000)
  expect play(edit again, busy, [lull, heavy]) == "dense followed"
  expect play(edit again, lull, [heavy]) == "dense followed"
  expect play(edit again, heavy) == "dense"
  expect totals(again.report()) == (210, 249, 210)
}

test "a huge price for the way back blocks the way there, even with true forecasts" {
  var switcher = Switcher<Storage>.new(
    Storage.all,
    :sparse,
    (_, to) => if to is :dense { 60 } else { 1_000_000_000 },
    each(0, Int.max_value()),
  )

  length = each(0, 24)
  for left in reverse 0..10_000 {
    _ = play(edit switcher, heavy, List.filled(min(length, left), heavy))
  }

  report = switcher.report()
  expect totals(report) == (2_000_000, 2_000_000, 500_060) and report.switches == 0
}

test "a tie between plans goes to the current mode" {
  var tied = new_switcher(allowance: 1000)
  expect play(edit tied, (100, 50), [(100, 50)]) == "sparse followed"

  var tipped = new_switcher(allowance: 1000)
  expect play(edit tipped, (100, 50), [(101, 50)]) == "dense followed"
  expect tipped.report().spent() == 110 and tipped.report().baseline() == 100
}

test "this round comes before the forecast" {
  var switcher = new_switcher(allowance: 1000)
  expect play(edit switcher, (50, 50), [(none, 50), (none, 50)]) == "sparse followed"
  expect play(edit switcher, (none, 50), [(0, 500), (0, 500)]) == "dense followed"
  expect totals(switcher.report()) == (160, 160, 160)
}

test "a forecast round that no mode can serve is left out" {
  var with_gap = new_switcher(allowance: 100)
  expect play(edit with_gap, busy, [busy, unservable, busy]) == "dense followed"

  var with_none_left = new_switcher(allowance: 100)
  expect play(edit with_none_left, busy, [unservable]) == "sparse"
  expect with_none_left.decide_with_forecast(_ => 5, 0, (_, _) => 5).forecast == :no_forecast
}

test "the forecast of a refused round isn't asked" {
  var switcher = new_switcher(allowance: 100), calls = 0
  expect switcher.decide_with_forecast(_ => none, 2, (_, _) => {
    calls += 1
    5
  }) fails Unservable {}

  expect calls == 0 and switcher.report() == new_switcher(allowance: 100).report()
}

data NoOutlook { index: Int }

test "the forecast of a round whose own costs fail isn't asked" {
  var switcher = new_switcher(allowance: 100)
  expect switcher.decide_with_forecast(
    storage => if storage is :sparse { 5 } else { fail NoEstimate {} },
    2,
    (index, _) => fail NoOutlook { index },
  ) fails NoEstimate {}

  check_true_forecast(edit switcher)
}

test "a forecast's failure passes through, ends the questions and changes nothing" {
  var switcher = new_switcher(allowance: 100), calls = 0
  length = each(2, 3, 1 << 56)
  expect switcher.decide_with_forecast(
    storage => cost_in(storage, busy),
    length,
    (index, storage) => {
      calls += 1
      if index == 1 { fail NoOutlook { index } }
      cost_in(storage, busy)
    },
  ) fails NoOutlook { index: 1 }

  expect calls == 3
  check_true_forecast(edit switcher)
}

// Two closures in a call can't change one list, so they ask through a port.
port Questions {
  ask(about: Str)
}

test "each cost is asked once, and this round's come first" {
  var switcher = new_switcher(allowance: 100)
  _ = switcher.decide_with_forecast(
    storage => {
      Questions.ask("now {storage}")
      5
    },
    2,
    (index, storage) => {
      Questions.ask("{index} {storage}")
      if index == 0 { none } else { 5 }
    },
  )

  expect Questions.ask.calls.map(call => call.args.about).join(", ")
    == "now sparse, now dense, 0 sparse, 0 dense, 1 sparse, 1 dense"
}

fn cost_at(hour: Int, region: Int) -> Cost {
  if hour % 24 / 8 == region { 10 } else { 70 }
}

// Each forecast gives a region the cost of the one that's `shift` places after it.
fn ten_days(shift: Int) -> Report {
  var switcher = Switcher<Int>.new([0, 1, 2], 0, (_, _) => 300, allowance: 1000)
  for hour in 0..240 {
    _ = switcher.decide_with_forecast(
      region => cost_at(hour, region),
      min(24, 239 - hour),
      (index, region) => cost_at(hour + 1 + index, (region + shift) % 3),
    )
  }

  switcher.report()
}

test "true forecasts of a daily cycle come close to the planner" {
  report = ten_days(0)
  expect totals(report) == (11_280, 19_680, 11_100)
  expect report.switches == 28 and report.overruled == 0
}

test "wrong forecasts of a daily cycle stay within the limit" {
  report = ten_days(1)
  expect totals(report) == (21_840, 19_680, 11_100)
  expect report.switches == 25 and report.overruled == 1
}
