fn two_modes(there: Cost, back: Cost) -> Policy {
  Policy.new(Routes.new([[none, there], [back, none]]), 0)
}

// Every conversion has the same price.
fn uniform(mode_count: Size, price: Cost, start: Size) -> Policy {
  Policy.new(Routes.new(List.filled(mode_count, List<Cost?>.filled(mode_count, price))), start)
}

fn Policy.paid(self) -> Total { @spent_on_work + @spent_on_switching }

test "the policy moves once staying has cost more than going there and back" {
  (there, back) = each((5, 5), (9, 1), (1, 9), (10, 0), (0, 10))
  var policy = two_modes(there, back)
  for _ in 0..10 { expect policy.play([1, 0])?.mode == 0 }
  expect policy.play([1, 0])?.mode == 1
  expect policy.spent_on_work == 10 and policy.spent_on_switching == there
  expect policy.rounds == 11 and policy.switches == 1
}

test "work that keeps changing sides causes no thrashing" {
  var policy = two_modes(5, 5)
  for _ in 0..100 {
    _ = policy.play([4, 0])
    _ = policy.play([0, 4])
  }

  expect policy.switches == 0 and policy.paid() == policy.hindsight.best()
}

test "the policy leaves a mode that can't serve the round, whatever that costs" {
  most = Int.max_value()
  var policy = two_modes(most, most)
  expect policy.play([none, most])?.mode == 1
  expect policy.paid() == 2 * i128(most)
}

test "a round that no mode can serve isn't counted" {
  var policy = two_modes(5, 5)
  expect policy.play([none, none]) is none
  expect policy.mode == 0 and policy.rounds == 0 and policy.switches == 0 and policy.paid() == 0
  expect policy.hindsight.ending_in == [0, 5]
  expect policy.hindsight.routes == two_modes(5, 5).hindsight.routes
}

test "the policy stays in a tie, even if switching is free" {
  start = each(0..3)
  var policy = uniform(3, 0, start)
  expect policy.play([7, 7, 7]) == Move { chain: [], mode: start, work_cost: 7 }
}

test "a tie between other modes goes to the one that's cheaper now, and then to the first" {
  var lopsided = Policy.new(Routes.new([[none, 9, 1], [1, none, none], [9, none, none]]), 0)
  expect lopsided.play([none, 0, 0])?.mode == 2

  var even = uniform(3, 5, 0)
  expect even.play([none, 0, 0])?.mode == 1
}

// This is the worst case: the work always lands on whichever mode the policy is in.
test "an adversary can't push the spending past 2n - 1 times the planner's" {
  mode_count = each(2..=6)
  var policy = uniform(mode_count, 10, 0)
  for _ in 0..2000 {
    _ = policy.play(List<Cost?>.filled_by(mode_count, mode => if mode == policy.mode {
      1
    } else {
      0
    }))

    expect policy.paid() <= (2 * mode_count - 1) * (policy.hindsight.best() + 10)
  }
}

// Each level of cache costs 10 to build from the one below, and nothing to drop.
test "an adversary can't push the spending past its bound when every switch is free one way" {
  levels = each(2..=6)
  prices =
    List.filled_by(levels, from => List<Cost?>.filled_by(levels, to => 10 * max(to - from, 0)))
  var policy = Policy.new(Routes.new(prices), each(0, levels - 1))
  here = each(some(Cost(1)), none)
  for _ in 0..2000 {
    _ = policy.play(List<Cost?>.filled_by(levels, mode => if mode == policy.mode {
      here
    } else {
      0
    }))

    dearest_switch = 10 * (levels - 1)
    expect policy.paid()
      <= (levels - 1) * (2 * levels - 1) * (policy.hindsight.best() + dearest_switch)
  }

  expect policy.switches > 100
}
