type Few = Int where 0 <= it <= 3

// A Switcher can't be generated, so nothing else would try the function's tested claim.
test "each forecast cost is asked once, whether or not its round is left out" (
  answers: [Cost?; 3],
  length: Few,
  forecast: [[Cost?; 3]; 3],
) {
  var now = Map<Int, Cost>(), later = Map<(Int, Int), Cost>()
  for mode in 0..3 {
    if answers[mode] is some(cost) { now[mode] = cost }
    for index in 0..3 {
      if forecast[index][mode] is some(cost) { later[(index, mode)] = cost }
    }
  }

  var switcher = Switcher<Int>.new([0, 1, 2], 0, (_, _) => 5)
  for index in 0..=3 {
    for mode in 0..3 {
      times = times_asked_in_forecast(edit switcher, now, length, later, (index, mode))
      expect times == if index < length and not now.is_empty() { 1 } else { 0 }
    }
  }
}

test "each forecast cost is asked once in a held round" {
  var switcher = Switcher<Int>.new([0, 1], 0, (_, _) => 5, allowance: 1000, least_stay: 2)
  _ = switcher.decide(mode => if mode == 1 { 0 } else { none })

  now = Map<Int, Cost>.of_pairs([(0, 0), (1, 100)])
  later = Map<(Int, Int), Cost>.of_pairs([((0, 0), 0), ((1, 0), 0), ((1, 1), 100)])
  expect times_asked_in_forecast(edit switcher, now, 2, later, (each(0..2), each(0..2))) == 1
  expect switcher.report().held == 1
}

// The four claims that use a witness would also hold of one that noticed nothing.
test "a witness notices a question after a failure, and no other" {
  var witness = Witness {}
  expect witness.answer(some(some(5))) == 5
  expect witness.answer(some(none)) is none
  expect witness.answer(none) fails NoEstimate {}
  expect not witness.is_asked_again

  _ = witness.answer(some(some(5)))
  expect witness.is_asked_again
}
