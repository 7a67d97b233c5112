// Calls the package as its users might, so that the prover covers their calls. It has two parts:
// 1. Calls with any costs, which extend the claims in modeswitch.stet to three types of mode.
// 2. Claims about what a cost function is asked, which only the one who passes it can make.
//
// It has no "pub module" line, so the package's users can't import it.

import ./modeswitch { Cost, Decision, Report, Stay, Switcher }

// A cost function's own failure.
pub data NoEstimate {}

// Part 1: calls with any costs.
//
// A function that takes a closure is proved only for the closures that the package passes it. So
// these pass ones that read their answers from a table, which can stand for any caller's. One that
// claims never to panic has to pass on every other argument too, since an argument that's left out
// is covered only at its default.
//
// A generic function is also proved only for the types that the package gives it. So the prover
// needs a copy of `new_with`, `decide_with` and `forecast_with` for each of Ints, floats and
// variants. A generic wrapper wouldn't help, since it would need a caller for each type itself.

pub fn new_with_int_modes(
  modes: [Int],
  start: Int,
  answers: Map<(Int, Int), Cost?>,
  allowance: Cost,
  least_stay: Stay,
) -> Switcher<Int> {
  claim never panics

  Switcher<Int>.new(
    modes,
    start,
    (from, to) => answers.get((from, to)) else fail NoEstimate {},
    allowance,
    least_stay,
  )
}

pub fn decide_with_int_modes(
  edit switcher: Switcher<Int>,
  answers: Map<Int, Cost?>,
) -> Decision<Int> {
  proved require has_room(switcher.report())
  claim never panics

  switcher.decide(mode => answers.get(mode) else fail NoEstimate {})
}

pub fn forecast_with_int_modes(
  edit switcher: Switcher<Int>,
  answers: Map<Int, Cost?>,
  forecast: [Map<Int, Cost?>],
) -> Decision<Int> {
  switcher.decide_with_forecast(
    mode => answers.get(mode) else fail NoEstimate {},
    forecast.size,
    (index, mode) => forecast[index].get(mode) else fail NoEstimate {},
  )
}

pub fn read_with_int_modes(switcher: Switcher<Int>) -> (Int, Report) {
  claim never panics

  (switcher.mode(), switcher.report())
}

// Floats are the awkward modes, since a NaN doesn't equal itself, and 0 equals -0.
pub fn new_with_float_modes(
  modes: [F64],
  start: F64,
  answers: Map<(u64, u64), Cost?>,
  allowance: Cost,
  least_stay: Stay,
) -> Switcher<F64> {
  claim never panics

  Switcher<F64>.new(modes, start, (from, to) => {
    answers.get((from.bits(), to.bits())) else fail NoEstimate {}
  }, allowance, least_stay)
}

pub fn decide_with_float_modes(
  edit switcher: Switcher<F64>,
  answers: Map<u64, Cost?>,
) -> Decision<F64> {
  proved require has_room(switcher.report())
  claim never panics

  switcher.decide(mode => answers.get(mode.bits()) else fail NoEstimate {})
}

pub fn forecast_with_float_modes(
  edit switcher: Switcher<F64>,
  answers: Map<u64, Cost?>,
  forecast: [Map<u64, Cost?>],
) -> Decision<F64> {
  switcher.decide_with_forecast(
    mode => answers.get(mode.bits()) else fail NoEstimate {},
    forecast.size,
    (index, mode) => forecast[index].get(mode.bits()) else fail NoEstimate {},
  )
}

// A variant whose cases hold nothing, a number or a Text.
pub type Variant = plain | numbered(Int) | named(Text)

pub fn new_with_variant_modes(
  modes: [Variant],
  start: Variant,
  answers: Map<(Variant, Variant), Cost?>,
  allowance: Cost,
  least_stay: Stay,
) -> Switcher<Variant> {
  claim never panics

  Switcher<Variant>.new(
    modes,
    start,
    (from, to) => answers.get((from, to)) else fail NoEstimate {},
    allowance,
    least_stay,
  )
}

pub fn decide_with_variant_modes(
  edit switcher: Switcher<Variant>,
  answers: Map<Variant, Cost?>,
) -> Decision<Variant> {
  proved require has_room(switcher.report())
  claim never panics

  switcher.decide(mode => answers.get(mode) else fail NoEstimate {})
}

pub fn forecast_with_variant_modes(
  edit switcher: Switcher<Variant>,
  answers: Map<Variant, Cost?>,
  forecast: [Map<Variant, Cost?>],
) -> Decision<Variant> {
  switcher.decide_with_forecast(
    mode => answers.get(mode) else fail NoEstimate {},
    forecast.size,
    (index, mode) => forecast[index].get(mode) else fail NoEstimate {},
  )
}

// Beyond these limits, one more round could overflow a total.
spec fn has_room(report: Report) -> Bool {
  spent = report.spending()
  report.rounds < Int.max_value() and max(spent, spent + report.saved_by_forecasts) <= 1 << 126
}

// Part 2: what a cost function is asked.

// Returns the modes that a round asks about, even if it's then refused. Each is asked about once.
pub fn modes_asked_in_round(edit switcher: Switcher<Int>, answers: Map<Int, Cost>) -> List<Int> {
  claim result == switcher.modes

  var asked = List<Int>()
  _ = switcher.decide(mode => {
    asked.push(mode)
    answers.get(mode)
  }) catch _ {}

  asked
}

// Returns how many times a forecast is asked `about` one round's index and one mode. It's once if
// they're in the forecast and the real round can be served, and otherwise never.
pub fn times_asked_in_forecast(
  edit switcher: Switcher<Int>,
  answers: Map<Int, Cost>,
  length: Size,
  forecast: Map<(Int, Int), Cost>,
  about: (Int, Int),
) -> Int {
  spec modes = (old switcher).modes
  spec is_due =
    modes.any(mode => answers.has(mode)) and 0 <= about.0 < length and modes.has(about.1)

  tested claim result == if is_due { 1 } else { 0 }

  var times = 0
  _ = switcher.decide_with_forecast(mode => answers.get(mode), length, (index, mode) => {
    if (index, mode) == about { times += 1 }
    forecast.get((index, mode))
  }) catch _ {}

  times
}

// Answers for a cost function, and notices if it's asked again after it has failed.
type Witness { has_failed: Bool = false, is_asked_again: Bool = false }

// Gives a table's entry, or fails if it has none.
fn Witness.answer(edit self, entry: Cost??) -> Cost? {
  if @has_failed { @is_asked_again = true }
  entry else {
    @has_failed = true
    fail NoEstimate {}
  }
}

// These four return whether a cost function is asked again after it has failed. There's one for
// each closure that the package takes. `decide_with_forecast` needs two, since two closures in one
// call can't change the same witness.
pub fn asks_after_failing_in_setup(
  modes: [Int],
  start: Int,
  answers: Map<(Int, Int), Cost?>,
) -> Bool {
  claim not result

  var witness = Witness {}
  _ = Switcher<Int>.new(modes, start, (from, to) => {
    invariant not witness.has_failed and not witness.is_asked_again

    witness.answer(answers.get((from, to)))
  }) catch _ {}

  witness.is_asked_again
}

pub fn asks_after_failing_in_round(edit switcher: Switcher<Int>, answers: Map<Int, Cost?>) -> Bool {
  claim not result

  var witness = Witness {}
  _ = switcher.decide(mode => witness.answer(answers.get(mode))) catch _ {}
  witness.is_asked_again
}

pub fn asks_after_failing_before_forecast(
  edit switcher: Switcher<Int>,
  answers: Map<Int, Cost?>,
  forecast: [Map<Int, Cost>],
) -> Bool {
  claim not result

  var witness = Witness {}
  _ = switcher.decide_with_forecast(
    mode => witness.answer(answers.get(mode)),
    forecast.size,
    (index, mode) => forecast[index].get(mode),
  ) catch _ {}

  witness.is_asked_again
}

pub fn asks_after_failing_in_forecast(
  edit switcher: Switcher<Int>,
  answers: Map<Int, Cost>,
  forecast: [Map<Int, Cost?>],
) -> Bool {
  claim not result

  var witness = Witness {}
  _ = switcher.decide_with_forecast(mode => answers.get(mode), forecast.size, (index, mode) => {
    invariant not witness.has_failed and not witness.is_asked_again

    witness.answer(forecast[index].get(mode))
  }) catch _ {}

  witness.is_asked_again
}

// Returns whether the forecast is asked at all, which it's only for a round that can be served.
pub fn asks_forecast(
  edit switcher: Switcher<Int>,
  answers: Map<Int, Cost?>,
  forecast: [Map<Int, Cost?>],
) -> Bool {
  claim if result {
    switcher.modes.all(mode => answers.has(mode))
      and switcher.modes.any(mode => answers.get(mode) is some(some(_)))
  }

  var is_asked = false
  _ = switcher.decide_with_forecast(
    mode => answers.get(mode) else fail NoEstimate {},
    forecast.size,
    (index, mode) => {
      is_asked = true
      forecast[index].get(mode) else fail NoEstimate {}
    },
  ) catch _ {}

  is_asked
}
