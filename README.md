# modeswitch
Decides when changing representation, placement or strategy is worth the price of switching. You give
the costs of converting between your modes and, each round, what the work would cost in each. It
says which mode to use, by the work function algorithm, and compares its spending with that of a
planner who knew every round in advance.

Add it to a Stet program with `stet add PATH/TO/THIS/FOLDER local/modeswitch`.

```stet
import local/modeswitch { Switcher }

type Storage = sparse | dense

fn main() {
  // Converting to dense costs 60, and converting back costs 40.
  var switcher = Switcher<Storage>.new(Storage.all, :sparse, (_, to) => match to {
    :dense => 60
    :sparse => 40
  })

  for entries in [10, 90, 20, 120, 150, 900] {
    decision = switcher.decide(storage => match storage {
      :sparse => if entries <= 500 { entries } else { none }  // none: it can't serve the round.
      :dense => 50
    })

    for step in decision.conversions { Console.print("convert {step.from} to {step.to}") }
    Console.print("{entries} entries: {decision.mode}")
  }

  report = switcher.report()
  Console.print("spent {report.spent()}, best in hindsight {report.hindsight}")
}
```

It stays sparse for four rounds, converts for the fifth, and ends with
`spent 400, best in hindsight 320`. demo/main.stet is a longer example, with a chain of conversions.

| Call | What it does |
|-|-|
| `Switcher.new(modes, start, conversion_cost)` | `conversion_cost(from, to)` is the price of a direct conversion, or none if there isn't one. Fails with a `SetupError` if a mode is repeated or doesn't equal itself, `start` isn't listed, or some mode can't be reached from another. |
| `decide(work_cost)` | Returns the `conversions` to run, in order, and then the `mode` to work in and its `work_cost`. The switcher takes it that you do so. Fails with `Unservable` if no mode can serve the round. |
| `mode()` | Returns the current mode. |
| `report()` | Returns `rounds`, `switches`, `spent_on_work`, `spent_on_switching` and `hindsight`, with `spent()`, `regret()` and `ratio()`, which is none while `hindsight` is 0. |

A mode is any value that has `==`, such as a variant, a number or a Text. One that holds a NaN
doesn't equal itself, so it's refused.

A cost is an Int from 0 up, in one unit of your choice, and totals have 128 bits. A negative cost
panics, so check one that comes from outside, as in `Cost.of(n) else fail BadCost {}`. Your failure
passes through, and the round isn't counted.

With n modes, making a switcher takes n³ steps, and a round takes n². Memory is n², however many
rounds there are. bench/main.stet measured these times:

| Modes | Making it | A round |
|-|-|-|
| 3 | 0.01 ms | 0.1 µs |
| 10 | 0.02 ms | 0.6 µs |
| 100 | 6 ms | 32 µs |
| 1,000 | 6 s | 3 ms |

## What's proved
These are proved of the calls that you make, for any number of modes, any costs and any rounds.

- A setup is accepted unless a mode is repeated or doesn't equal itself, `start` isn't listed, some
  mode can't be reached from another, or your cost function fails. The reason that a `SetupError`
  gives is true.
- The hindsight figure is the exact minimum, at the costs that you gave: some plan for the rounds
  seen costs that much, and none costs less. It's never more than what was spent.
- A mode that can't serve the round is never chosen. A round is refused only if no mode can serve
  it or your cost function fails, and then nothing changes.
- The mode that's chosen is the one that the work function algorithm picks, even in a tie. NOTES.md
  has the rule.
- Every switch is a chain of your conversions, at your prices, and no chain is cheaper.
- A round that costs the same everywhere causes no switch. In fact, a mode that can serve the round
  is only left for one where the round's work is cheaper.
- The report's counts and spending start at zero, and grow by just what each decision says.
- With n modes, the spending is at most k × (2n − 1) × (hindsight + the dearest switch), where a
  switch is priced by its cheapest chain. Each of these gives a k:

  | If | k |
  |-|-|
  | Every switch costs the same both ways, or there's one mode | 1 |
  | No switch costs more than a whole multiple of the switch back, up to 2^56 | that multiple |
  | There are two modes or more, at any prices, even free one way | n − 1 |

- `decide` asks about each mode just once, unless your cost function fails. Neither `new` nor
  `decide` asks it again after it has failed.
- `new` and `decide` always end, even if free conversions form a circle. They don't panic, and nor
  do `mode` and `report`. For `decide`, that's until 2^63 − 1 rounds or 2^126 units of spending,
  past which an overflow is checked at run time.

### Where the proofs stop
- They take your cost function to be a table of answers, any of which may be none or a failure.
  proved.stet passes such tables. So they don't cover a function that panics, never ends or has
  effects, as one that reads a clock does.
- They're for modes that are Ints, F64s, or a variant whose cases hold nothing, an Int or a Text.
  How often a cost function is asked, and that `mode` and `report` don't panic, are proved just for
  Ints. The code is the same for other types, and only copies and compares them.
- The bound on spending says little if one switch is far dearer than the rest, even one that's never
  used.
- They assume that memory doesn't run out.

## What's only tested
- Modes that are bare Texts.
- That `new` asks about each direction just once, and that a cost function's failure reaches you as
  it was.
- `spent()`, `regret()`, `ratio()` and the wording of the failures.

tests/model.tests also checks the rules through the public calls, against an independent model, with
up to 65 modes and costs near the largest Int.
