#!/bin/sh
# Prints the package's values from a program that has added it. A test in this folder can't stand in
# for that, since Stet lets a package print its own records where an importer may not.
set -eu

package=$PWD
importer=$(mktemp -d)
trap 'rm -rf "$importer"' EXIT
cd "$importer"
cp "$package/package.stet" .
stet add "$package" local/modeswitch

cat > decision.stet <<'END'
import local/modeswitch { Cost, Switcher }

type Storage = sparse | dense

fn light(storage: Storage) -> Cost? { if storage is :sparse { 10 } else { 150 } }

fn main() {
  var switcher = Switcher<Storage>.new(
    Storage.all,
    :sparse,
    (_, to) => if to is :dense { 60 } else { 40 },
    least_stay: 3,
  )

  _ = switcher.decide(storage => if storage is :sparse { 200 } else { 50 })
  decision = switcher.decide_with_forecast(light, 1, (_, storage) => light(storage))
  Console.print("{decision}")
}
END

stet run decision.stet > printed
diff - printed <<'END'
Decision { mode: sparse, work_cost: 10, forecast: followed, is_held: false, cut_short: limit, conversions: [dense to sparse at 40] }
END

cat > report.stet <<'END'
import local/modeswitch { Switcher }

type Storage = sparse | dense

fn main() {
  var switcher = Switcher<Storage>.new(
    Storage.all,
    :sparse,
    (_, to) => if to is :dense { 60 } else { 40 },
    allowance: 100,
    least_stay: 3,
  )

  for (now, length, later) in [(90, 2, 90), (10, 1, 500), (10, 1, 500)] {
    _ = switcher.decide_with_forecast(
      storage => if storage is :sparse { now } else { 50 },
      length,
      (_, storage) => if storage is :sparse { later } else { 50 },
    )
  }

  Console.print("{switcher.report()}")
}
END

stet run report.stet > printed
diff - printed <<'END'
Report { rounds: 3, switches: 2, spent_on_work: 110, spent_on_switching: 100, hindsight: 110, saved_by_forecasts: -100, overruled: 1, held: 0, cut_short_cannot_serve: 0, cut_short_by_limit: 1 }
END

# A generic function is checked against its signature alone. So this compiles only if all that the
# calls return or fail with prints for every mode that prints by itself.
cat > any_mode.stet <<'END'
import local/modeswitch { SetupError, Switcher, Unservable }

fn print_all<Mode: Owned + Copy + Equal + Shown>(first: Mode, second: Mode) {
  var switcher = Switcher<Mode>.new([first, second], first, (_, _) => 5) catch _ {
    panic("the setup is valid")
  }

  decision = switcher.decide(mode => if mode == second { 1 } else { none })
  _ = "{decision.forecast} {decision.cut_short} {switcher.report()}"
  _ = "{SetupError<Mode>.no_route(first, second)} {Unservable {}}"
  Console.print("{decision}")
}

data Site { name: Text, zone: Int? }

type Shard { number: Int }

Shard is Shown {
  fn text(self) -> Text { "shard-{@number}" }
}

fn main() {
  print_all<Text>("east", "far west")
  print_all(Site { name: "east", zone: none }, Site { name: "west", zone: 2 })
  print_all(Shard { number: 1 }, Shard { number: 2 })
  print_all<Text>("short", "0".repeat(2000))
}
END

stet run any_mode.stet > printed
rest="work_cost: 1, forecast: no_forecast, is_held: false, cut_short: no"
east='Site { name: "east", zone: none }'
west='Site { name: "west", zone: some(2) }'
long=$(printf '%02000d' 0)
diff - printed <<END
Decision { mode: far west, $rest, conversions: [east to far west at 5] }
Decision { mode: $west, $rest, conversions: [$east to $west at 5] }
Decision { mode: shard-2, $rest, conversions: [shard-1 to shard-2 at 5] }
Decision { mode: $long, $rest, conversions: [short to $long at 5] }
END
