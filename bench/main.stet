// Times making a switcher and deciding a round, when every mode converts to every other.

import modeswitch { Switcher }

fn main() {
  for (mode_count, rounds) in [(3, 10_000_000), (10, 1_000_000), (100, 20_000), (1000, 200)] {
    modes = List.filled_by(mode_count, mode => mode)
    started = Clock.monotonic()
    var switcher = Switcher<Int>.new(modes, 0, (from, to) => 20 + (from * 31 + to * 17) % 200)
    made = Clock.monotonic()
    for round in 0..rounds { _ = switcher.decide(mode => (mode * 37 + round / 16) % 101) }
    each_round = (Clock.monotonic() - made).micros() * 1000 / rounds
    switches = switcher.report().switches
    Console.print(
      "{mode_count} modes: made in {made - started}, {each_round} ns a round, {switches} switches"
    )
  }
}
