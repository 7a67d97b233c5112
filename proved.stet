// A function that takes a closure is proved only for the closures that the package passes it. So
// this file passes ones that read their answers from a table, which can stand for any caller's.
//
// It has no "pub module" line, so the package's users can't import it.

import ./modeswitch { Cost, Switcher }

// A cost function's own failure.
pub data NoEstimate {}

pub fn new_with_any_costs(
  modes: [Int],
  start: Int,
  answers: Map<(Int, Int), Cost?>,
) -> Switcher<Int> {
  Switcher<Int>.new(modes, start, (from, to) => answers.get((from, to)) else fail NoEstimate {})
}
