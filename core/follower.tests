fn two_modes(allowance: Cost, least_stay: Stay = 0) -> Follower {
  Follower.new(Routes.new([[none, 60], [40, none]]), 0, allowance, least_stay)
}

fn Follower.outcome(edit self, round: [Cost?], forecast: [List<Cost?>]) -> (Size, Verdict)? {
  ruling = try @play(round, forecast)
  (ruling.move.mode, ruling.verdict)
}

fn Follower.paid(self) -> Total { @account().spent() }

test "with no allowance, a tenth of the baseline's spending pays for a risk, rounded down" {
  // The proposal needs 60 more than the baseline, which will have spent 599 or 600.
  (earlier, expected) = each((509, (0, Verdict.overruled)), (510, (1, Verdict.followed)))
  var follower = two_modes(0)
  _ = follower.play([earlier, earlier], [])
  expect follower.outcome([90, 50], [[90, 50], [90, 50]]) == expected
}

test "what earlier forecasts saved can be risked on a later one" {
  var follower = two_modes(51)
  expect follower.outcome([90, 50], [[90, 50], [90, 50]]) == (1, :followed)
  for _ in 0..2 { _ = follower.play([90, 50], []) }
  expect follower.saved() == 80

  // This needs 99 more than the baseline, of which the tenth and the allowance cover just 80.
  expect follower.outcome([0, 1], [[0, none]]) == (0, :followed)
}

test "a forecaster that always lies can't push the spending past the limit" {
  allowance = each(0, 99, 100, 1000)
  var follower = two_modes(allowance)
  for _ in 0..1000 {
    // The other mode is a little cheaper now, and is said to be the only one for the next round.
    other = 1 - follower.account().mode
    _ = follower.play(List<Cost?>.filled_by(2, mode => if mode == other { 9 } else { 10 }), [
      List<Cost?>.filled_by(2, mode => if mode == other { 0 } else { none }),
    ])

    expect 10 * (follower.paid() - allowance) <= 11 * follower.baseline.spent()
  }

  expect follower.account().switches > 10 and follower.account().overruled > 900
}

test "a level round causes no switch, even away from the baseline" {
  var follower = two_modes(51)
  expect follower.outcome([90, 50], [[90, 50], [90, 50]]) == (1, :followed)
  level = each(0, 7, Int.max_value())
  expect follower.outcome([level, level], []) == (1, :no_forecast)
  expect follower.outcome([level, level], [[0, none]]) == (1, :followed)
  expect follower.baseline.mode == 0
}

test "a round that no mode can serve changes nothing, whatever its forecast" {
  var follower = two_modes(100)
  expect follower.play([none, none], [[90, 50]]) is none
  expect follower.account().mode == 0 and follower.paid() == 0 and follower.baseline.rounds == 0
}

// Plays a round with no forecast, and returns its mode and whether it was held.
fn Follower.step(edit self, round: [Cost?]) -> (Size, Bool)? {
  ruling = try @play(round, [])
  (ruling.move.mode, ruling.is_held)
}

test "a stay begins with its switch, and holds the rest of its rounds" {
  least_stay = each(0..6)
  var follower = two_modes(1000, least_stay)
  expect follower.step([200, 50]) == (1, false)
  for _ in 1..least_stay { expect follower.step([10, 150]) == (1, true) }
  expect follower.step([10, 150]) == (0, false)
}

test "a stay gives way if its mode can't serve, and that switch starts a whole new one" {
  var follower = two_modes(1000, 3)
  expect follower.step([200, 50]) == (1, false)
  expect follower.step([10, none]) == (0, false)
  for _ in 0..2 { expect follower.step([200, 50]) == (0, true) }
  expect follower.step([200, 50]) == (1, false)
}

test "a round is held right up to the limit, with the way back kept in reserve" {
  // The baseline spends 160, so the limit is 176 and the allowance. Holding needs 110 + 150 + 40.
  (allowance, expected, paid) = each((124, (1, true), 300), (123, (0, false), 160))
  var follower = two_modes(allowance, 3)
  expect follower.step([200, 50]) == (1, false)
  expect follower.step([10, 150]) == expected

  // This forces the way back, and adds nothing to the limit.
  expect follower.step([0, none]) == (0, false)
  expect follower.paid() == paid and follower.baseline.spent() == 160
}

test "even the longest stay can't push the spending past the limit" {
  allowance = each(0, 124, 1000)
  var follower = two_modes(allowance, Int.max_value())
  expect follower.step([200, 50]) == (1, false)
  for _ in 0..100 {
    _ = follower.play([10, 150], [])
    expect 10 * (follower.paid() - allowance) <= 11 * follower.baseline.spent()
  }

  expect follower.account().mode == 0
}
