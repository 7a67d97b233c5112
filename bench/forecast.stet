// Times a decision with a forecast, as the forecast grows longer.

import modeswitch { Cost, Switcher }

fn work_cost(round: Int, mode: Int) -> Cost { (mode * 37 + round / 16) % 101 }

fn main() {
  for (mode_count, steps) in [(3, 10_000_000), (10, 1_000_000), (100, 20_000), (1000, 200)] {
    modes = List.filled_by(mode_count, mode => mode)
    var switcher = Switcher<Int>.new(modes, 0, (from, to) => 20 + (from * 31 + to * 17) % 200)
    for length in [1, 24, steps] {
      rounds = steps / length
      started = Clock.monotonic()
      for round in 0..rounds {
        _ = switcher.decide_with_forecast(
          mode => work_cost(round, mode),
          length,
          (index, mode) => work_cost(round + 1 + index, mode),
        )
      }

      each_round = (Clock.monotonic() - started).micros() * 1000 / rounds
      Console.print("{mode_count} modes, forecast of {length}: {each_round} ns a round")
    }
  }
}
