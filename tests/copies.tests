// Worked cases of copying a switcher, and of starting again with a new one.

import modeswitch { Conversion, Switcher, Total }
import ./storage {
  Storage, busy, conversion_cost, decide, heavy, light, new_switcher, play, play_all,
}

test "a copy keeps the stay, and goes its own way" {
  var original = new_switcher(allowance: 1000, least_stay: 3)
  expect play(edit original, heavy) == "dense"
  var copied = copy original

  expect play_all(edit original, [light, light, light]) == "dense held, dense held, sparse"
  first = original.report()
  expect first.spent() == 460 and first.hindsight == 180 and first.held == 2

  expect play_all(edit copied, [heavy, light, light]) == "dense, dense held, sparse"
  second = copied.report()
  expect second.rounds == 4 and second.spent() == 360 and second.hindsight == 220
  expect second.held == 1 and original.report() == first
}

test "a copy recovers from a failed conversion, and hindsight leaves that mode out of the round" {
  to_dense = Conversion<Storage> { from: :sparse, to: :dense, cost: 60 }
  var switcher = new_switcher()
  before = copy switcher
  expect decide(edit switcher, heavy).conversions == [to_dense]

  switcher = before
  retried = decide(edit switcher, (200, none))
  expect retried.mode == :sparse and retried.conversions.is_empty()
  expect decide(edit switcher, heavy).conversions == [to_dense]

  report = switcher.report()
  expect report.rounds == 2 and report.switches == 1
  expect report.spent() == 310 and report.hindsight == 310
}

test "a restart loses the evidence" {
  var kept = new_switcher()
  for _ in 0..1000 { _ = play(edit kept, busy) }
  expect kept.report().switches == 1 and kept.report().spent() == 50_140

  var mode = Storage.sparse, spent = Total(0)
  for _ in 0..1000 {
    var restarted = Switcher<Storage>.new(Storage.all, mode, conversion_cost)
    mode = decide(edit restarted, busy).mode
    spent += restarted.report().spent()
    expect restarted.report().switches == 0
  }

  expect spent == 90_000
}
