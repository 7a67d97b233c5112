// A matrix fills up and then drains, and a switcher chooses how to store it.

import modeswitch { Cost, Switcher }

type Storage = packed | sparse | dense

table conversion_cost(from: Storage, to: Storage) -> Cost? {
  :packed | :sparse => 10
  :sparse | :packed => 15
  :sparse | :dense  => 60
  :dense  | :sparse => 40
  _       | _       => none
}

fn work_cost(storage: Storage, percent_full: Int) -> Cost? {
  match storage {
    :packed => if percent_full <= 10 { percent_full } else { none }
    :sparse => 10 + 2 * percent_full
    :dense => 50
  }
}

fn main() {
  var switcher = Switcher<Storage>.new(Storage.all, :packed, conversion_cost)
  for percent_full in [2, 5, 15, 45, 12, 15, 50, 70, 90, 80, 30, 4, 2, 1, 1] {
    decision = switcher.decide(storage => work_cost(storage, percent_full))
    for step in decision.conversions {
      Console.print("          convert {step.from} to {step.to} for {step.cost}")
    }

    Console.print("{"{percent_full}".pad_start(2)}% full: {decision.mode} for {decision.work_cost}")
  }

  report = switcher.report()
  Console.print("Spent {report.spent()}, with {report.switches} switches.")
  Console.print("A planner who knew every round would have spent {report.hindsight}.")
}
