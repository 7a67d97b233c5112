#!/bin/sh
# Prints the package's values from a program that has added it. A test in this folder can't stand in
# for that, since Stet lets a package print its own records where an importer may not.
set -eu

package=$PWD
importer=$(mktemp -d)
trap 'rm -rf "$importer"' EXIT
cd "$importer"
cp "$package/package.stet" .
stet add "$package" local/modeswitch

cat > decision.stet <<'END'
import local/modeswitch { Cost, Switcher }

type Storage = sparse | dense

fn light(storage: Storage) -> Cost? { if storage is :sparse { 10 } else { 150 } }

fn main() {
  var switcher = Switcher<Storage>.new(
    Storage.all,
    :sparse,
    (_, to) => if to is :dense { 60 } else { 40 },
    least_stay: 3,
  )

  _ = switcher.decide(storage => if storage is :sparse { 200 } else { 50 })
  decision = switcher.decide_with_forecast(light, 1, (_, storage) => light(storage))
  Console.print("{decision}")
}
END

stet run decision.stet > printed
diff - printed <<'END'
Decision { conversions: [Conversion { from: dense, to: sparse, cost: 40 }], mode: sparse, work_cost: 10, forecast: followed, is_held: false, cut_short: limit }
END
