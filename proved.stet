// A function that takes a closure is proved only for the closures that the package passes it. So
// this file passes ones that read their answers from a table, which can stand for any caller's.
//
// It has no "pub module" line, so the package's users can't import it.

import ./modeswitch { Cost, Decision, Report, Switcher }

// A cost function's own failure.
pub data NoEstimate {}

pub fn new_with_any_costs(
  modes: [Int],
  start: Int,
  answers: Map<(Int, Int), Cost?>,
) -> Switcher<Int> {
  claim never panics

  Switcher<Int>.new(modes, start, (from, to) => answers.get((from, to)) else fail NoEstimate {})
}

pub fn decide_with_any_costs(
  edit switcher: Switcher<Int>,
  answers: Map<Int, Cost?>,
) -> Decision<Int> {
  // Beyond these limits, a total could overflow.
  proved require switcher.report().rounds < Int.max_value()
  proved require switcher.report().spent_on_work + switcher.report().spent_on_switching <= 1 << 126
  claim never panics

  switcher.decide(mode => answers.get(mode) else fail NoEstimate {})
}

pub fn read_any_switcher(switcher: Switcher<Int>) -> (Int, Report) {
  claim never panics

  (switcher.mode(), switcher.report())
}

// Returns the modes that a round asks about, even if it's then refused. Each is asked about once.
pub fn questions_in_round(edit switcher: Switcher<Int>, answers: Map<Int, Cost>) -> List<Int> {
  claim result == switcher.modes

  var asked = List<Int>()
  _ = switcher.decide(mode => {
    asked.push(mode)
    answers.get(mode)
  }) catch _ {
    return asked
  }

  asked
}
