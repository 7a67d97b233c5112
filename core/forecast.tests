// The proposal for a first round, when the baseline starts in the same mode.
fn first_proposal(
  prices: List<List<Cost?>>,
  start: Size,
  round: [Cost?],
  forecast: [List<Cost?>],
) -> Size {
  var baseline = Policy.new(Routes.new(prices), start)
  _ = baseline.play(round)
  propose(baseline, start, round, forecast)
}

const two_modes: List<List<Cost?>> = [[none, 60], [40, none]]

test "a plan pays for the way back, unless the baseline would have moved too" {
  expect first_proposal(two_modes, 0, [90, 50], [[90, 50]]) == 0
  expect first_proposal(two_modes, 0, [90, 50], [[90, 50], [90, 50]]) == 1
}

test "a switch that can as well wait for a later round does" {
  expect first_proposal(two_modes, 0, [50, 50], [[none, 50]]) == 0
  expect first_proposal(two_modes, 0, [51, 50], [[none, 50]]) == 1
}

test "the forecast's rounds are taken in order" {
  expect first_proposal(two_modes, 0, [90, 50], [[none, 0], [0, none], [0, none]]) == 1
  expect first_proposal(two_modes, 0, [90, 50], [[0, none], [none, 0], [0, none]]) == 0
}

test "a tie goes to the current mode, then to the one that's cheaper now, and then to the first" {
  free = List.filled(3, List<Cost?>.filled(3, 0))
  expect first_proposal(free, 2, [7, 7, 7], [[1, 2, 3]]) == 2
  expect first_proposal(free, 2, [7, 7, none], [[3, 2, 1]]) == 0

  // Both plans cost 10: 10 now by mode 1, or 5 now and 5 later by mode 2.
  even = List.filled(3, List<Cost?>.filled(3, 5))
  expect first_proposal(even, 0, [none, 5, 0], [[none, 0, none]]) == 2
}

test "plans are compared exactly, beyond the range of an Int" {
  most = Int.max_value()
  forecast = List<List<Cost?>>.filled(3, [none, most])
  expect first_proposal([[none, most], [most, none]], 0, [most, most], forecast) == 0
  expect first_proposal([[none, most], [most, none]], 0, [most, most - 1], forecast) == 1
}
