fn two_modes(allowance: Cost) -> Follower {
  Follower.new(Routes.new([[none, 60], [40, none]]), 0, allowance)
}

fn Follower.outcome(edit self, round: [Cost?], forecast: [List<Cost?>]) -> (Size, Verdict)? {
  (move, verdict) = try @play(round, forecast)
  (move.mode, verdict)
}

fn Follower.paid(self) -> Total { @account().spent_on_work + @account().spent_on_switching }

test "with no allowance, a tenth of the baseline's spending pays for a risk, rounded down" {
  // The proposal needs 60 more than the baseline, which will have spent 599 or 600.
  (earlier, expected) = each((509, (0, Verdict.overruled)), (510, (1, Verdict.followed)))
  var follower = two_modes(0)
  _ = follower.play([earlier, earlier], [])
  expect follower.outcome([90, 50], [[90, 50], [90, 50]]) == expected
}

test "what earlier forecasts saved can be risked on a later one" {
  var follower = two_modes(51)
  expect follower.outcome([90, 50], [[90, 50], [90, 50]]) == (1, :followed)
  for _ in 0..2 { _ = follower.play([90, 50], []) }
  expect follower.account().saved == 80

  // This needs 99 more than the baseline, of which the tenth and the allowance cover just 80.
  expect follower.outcome([0, 1], [[0, none]]) == (0, :followed)
}

test "a forecaster that always lies can't push the spending past the limit" {
  allowance = each(0, 99, 100, 1000)
  var follower = two_modes(allowance)
  for _ in 0..1000 {
    // The other mode is a little cheaper now, and is said to be the only one for the next round.
    other = 1 - follower.account().mode
    _ = follower.play(List<Cost?>.filled_by(2, mode => if mode == other { 9 } else { 10 }), [
      List<Cost?>.filled_by(2, mode => if mode == other { 0 } else { none }),
    ])

    expect 10 * (follower.paid() - allowance) <= 11 * follower.baseline.spent()
  }

  expect follower.account().switches > 10 and follower.account().overruled > 900
}

test "a level round causes no switch, even away from the baseline" {
  var follower = two_modes(51)
  expect follower.outcome([90, 50], [[90, 50], [90, 50]]) == (1, :followed)
  level = each(0, 7, Int.max_value())
  expect follower.outcome([level, level], []) == (1, :no_forecast)
  expect follower.outcome([level, level], [[0, none]]) == (1, :followed)
  expect follower.baseline.mode == 0
}

test "a round that no mode can serve changes nothing, whatever its forecast" {
  var follower = two_modes(100)
  expect follower.play([none, none], [[90, 50]]) is none
  expect follower.account().mode == 0 and follower.paid() == 0 and follower.baseline.rounds == 0
}
