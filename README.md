# modeswitch
A program can often run in several modes, such as sparse or dense storage, where converting between
them is expensive. This package decides when a switch is worth its price.

You give it the costs of converting between your modes and, in each round, what the work would cost
in each mode. It says which mode to use. It follows the work function algorithm, which moves only
once enough evidence has built up, and it compares its spending with that of a *planner* who knew
every round in advance.

The next section is all that most programs need. After it come [forecasts](#forecasts),
[a least stay](#a-least-stay), the [limitations](#limitations), [what's proved](#whats-proved) and
[what's only tested](#whats-only-tested).

## Using it
Add the package to a Stet program with `stet add PATH/TO/THIS/FOLDER local/modeswitch`. Then save
this example there as main.stet, and run it with `stet run main.stet`.

```stet
import local/modeswitch { Switcher }

type Storage = sparse | dense

fn main() {
  // Converting to dense costs 60, and converting back costs 40.
  var switcher = Switcher<Storage>.new(Storage.all, :sparse, (_, to) => match to {
    :dense => 60
    :sparse => 40
  })

  for entries in [10, 90, 20, 120, 150, 900] {
    decision = switcher.decide(storage => match storage {
      :sparse => if entries <= 500 { entries } else { none }  // none: it can't serve the round.
      :dense => 50
    })

    for step in decision.conversions { Console.print("convert {step.from} to {step.to}") }
    Console.print("{entries} entries: {decision.mode}")
  }

  report = switcher.report()
  Console.print("spent {report.spent()}, best in hindsight {report.hindsight}")
}
```

It stays sparse for four rounds, and converts for the fifth:

```text
10 entries: sparse
90 entries: sparse
20 entries: sparse
120 entries: sparse
convert sparse to dense
150 entries: dense
900 entries: dense
spent 400, best in hindsight 320
```

For a longer example, with a chain of conversions, run `stet run demo/main.stet` in this folder.

**Make one switcher,** with `Switcher.new(modes, start, conversion_cost)`, and keep it for the whole
run. A mode is a value of yours, such as a variant, a number or a Text. `conversion_cost(from, to)`
returns the price of a direct conversion, or none if there isn't one. A cost is an Int from 0 up, in
one unit of your choice. The call fails with a `SetupError` if a mode is repeated or doesn't equal
itself, if `start` isn't listed, or if some mode can't be reached from another.

**Decide each round** with `decide(work_cost)`. `work_cost(mode)` returns what the round's work
would cost in that mode, or none if the mode can't serve the round. Run the decision's `conversions`
in order, and then do the work in its `mode`. The switcher takes it that you do so, and charges you
each conversion's `cost` and the decision's `work_cost`. `mode()` returns the current mode at any
time.

If no mode can serve the round, `decide` fails with `Unservable`. If your cost function fails, its
failure passes through. In both cases the round isn't counted.

**See how it went** with `report()`. The report counts the `rounds` and the `switches`. Its
`spent()` is the sum of `spent_on_work` and `spent_on_switching`, and `hindsight` is what the
planner would have spent. `regret()` is how much more you spent than that. `ratio()` is your
spending as a multiple of it, or none while `hindsight` is 0. You can print a report or a decision,
as in `"{report}"`.

## Forecasts
Left to itself, the switcher moves only after the evidence is in. If you know what's coming, a
forecast lets it move on time. Call `decide_with_forecast(work_cost, length, forecast_cost)` in
place of `decide`. `forecast_cost(index, mode)` is like `work_cost`, for each of the next `length`
rounds.

```stet
import local/modeswitch { Cost, Switcher }

// Each of three regions is cheap for eight hours a day.
fn cost_at(hour: Int, region: Int) -> Cost {
  if hour % 24 / 8 == region { 10 } else { 70 }
}

fn main() {
  var switcher = Switcher<Int>.new([0, 1, 2], 0, (_, _) => 300, allowance: 1000)
  for hour in 0..240 {
    decision = switcher.decide_with_forecast(
      region => cost_at(hour, region),
      min(24, 239 - hour),
      (index, region) => cost_at(hour + 1 + index, region),  // Index 0 is the next round.
    )

    for step in decision.conversions { Console.print("hour {hour}: move to {step.to}") }
  }

  report = switcher.report()
  Console.print("spent {report.spent()}, baseline {report.baseline()}, best {report.hindsight}")
}
```

It prints 28 moves, and ends with:

```text
spent 11280, baseline 19680, best 11100
```

The *baseline* is what you'd have done with no forecasts and no least stay. However wrong the
forecasts are, you never spend more than the *limit*: the baseline's spending, plus a tenth of it
rounded down, plus the `allowance` that you gave to `new`, which is 0 by default. If this forecast
always names the wrong region, the spending is 21,840.

A forecast counts for one decision alone. It proposes this round's mode in the cheapest plan that
serves this round and the forecast ones, and then switches to where the baseline would end if they
came true. It's overruled if following it, and then switching to the baseline's mode, would pass the
limit. Then, as with no forecast, you go to the baseline's mode, unless the work costs no more where
you are. A forecast round that no mode can serve is left out.

A decision's `forecast` says what happened: it's `:followed`, `:overruled` or `:no_forecast`. The
report counts the rounds that were `overruled`. Its `baseline()` is the baseline's spending, and
`saved_by_forecasts` is that less yours, which may be negative.

**Give what's left of a forecast again in every round.** The switcher doesn't remember it. If you
don't, it may pay for a switch, go back to the baseline's mode for the smallest saving, and then pay
for the switch again. So even a true forecast can cost more than none. With the first example's
prices and an allowance of 1,000, take three rounds that cost 90, 49 and 200 when sparse, and 50
when dense. With a true forecast in the first round alone, you go dense, sparse and dense, and spend
309 against the baseline's 249. Give the rest of it in the second round too, and you stay dense and
spend 210.

**Choosing the allowance.** It's what you're prepared to lose beyond that tenth, once for the
switcher's whole life. Start with the price of the dearest round trip between two of your modes,
which is enough the first time that a forecast departs from the baseline. Each further such amount
covers about one more switch made in vain. At 0, even a true forecast may be overruled until the
tenth has grown large enough.
What forecasts have saved can be lost again by later ones, since the limit is on the total.

## A least stay
If caches have to warm up after a move, give `new` a `least_stay`, which is a number of rounds from
0 up. Every switch starts a *stay* of that length, and the switch's own round is the first. So 1 is
the same as 0, which is the default. The starting mode has no stay, and refused and failed rounds
don't count towards one.

```stet
import local/modeswitch { Switcher }

fn main() {
  var switcher = Switcher<Int>.new([0, 1], 0, (_, _) => 20, allowance: 1000, least_stay: 3)
  for cheap in [1, 0, 0, 0] {
    decision = switcher.decide(region => if region == cheap { 10 } else { 100 })
    Console.print("region {decision.mode}, held: {decision.is_held}")
  }

  report = switcher.report()
  Console.print("spent {report.spent()}, baseline {report.baseline()}, {report.held} held")
}
```

It moves to region 1, is held there twice, and moves back:

```text
region 1, held: false
region 1, held: true
region 1, held: true
region 0, held: false
spent 260, baseline 80, 2 held
```

Each round is decided as usual, from the mode that you're really in. If that would be a switch
during a stay, the round is *held*: you remain where you are, and pay just for the work there. The
switch isn't remembered, and the next round is decided afresh. A forecast is asked as usual, and in
a held round it counts as overruled. A decision's `is_held` says whether its round was held, and the
report's `held` counts those rounds.

**A stay is cut short in two cases.** The switch then goes ahead, and starts a new stay.
The decision's `cut_short` says why, and in every other round it's `:no`.

| `cut_short` | Why | The report counts it in |
|-|-|-|
| `:cannot_serve` | Your mode can't serve the round. No allowance helps with that. | `cut_short_cannot_serve` |
| `:limit` | It can, but working there, and then switching to the baseline's mode, would pass the limit. | `cut_short_by_limit` |

**So give an allowance too, even with no forecasts.** Stays and forecasts share the one limit. With
the default allowance of 0, the example holds no round. One stay needs at most its length times the
most that a wrong mode adds to a round, plus your dearest switch. But the allowance isn't renewed,
so in a long run stays can use it up, and later ones are then cut short, as `cut_short_by_limit`
shows. If stays matter more than spending, give `Int.max_value()`, but wrong forecasts may then
spend that too.

The baseline, the planner and a forecast's plans take no account of stays. So your decisions may
differ from the baseline's even without forecasts, and `saved_by_forecasts`, which is the baseline's
spending less yours, includes what stays saved or cost.

## Limitations
These apply to every program. Those of forecasts and stays are in their own sections above, and
those of the proofs are under [Where the proofs stop](#where-the-proofs-stop).

### Restarts and failed conversions
**A switcher can't be saved,** so keep one for the whole run. A restart loses its evidence and its
stay, unless you replay the rounds on the new switcher. With the first example's prices, take 1,000
rounds that cost 90 when sparse and 50 when dense. One switcher converts once, and spends 50,140. A
new one for each round never converts, and together they spend 90,000.

**No call says that a conversion failed.** To recover, copy the switcher before you decide. A copy
keeps the evidence and the stay, and goes its own way. If the conversion fails and leaves you where
you were, restore the copy, and decide the round again with none for the mode that you couldn't
reach.

```stet
import local/modeswitch { Switcher }

type Storage = sparse | dense

fn main() {
  var switcher = Switcher<Storage>.new(Storage.all, :sparse, (_, to) => match to {
    :dense => 60
    :sparse => 40
  })

  for can_convert in [false, true] {
    before = copy switcher
    var decision = switcher.decide(storage => if storage is :sparse { 200 } else { 50 })
    if not decision.conversions.is_empty() and not can_convert {
      Console.print("couldn't convert to {decision.mode}")
      switcher = before
      decision = switcher.decide(storage => if storage is :sparse { 200 } else { none })
    }

    Console.print("working in {decision.mode}")
  }

  report = switcher.report()
  Console.print("spent {report.spent()}, best in hindsight {report.hindsight}")
}
```

The first conversion fails, and the second works:

```text
couldn't convert to dense
working in sparse
working in dense
spent 310, best in hindsight 310
```

Hindsight then leaves that mode out of that round. Here it would otherwise have been 160.

### Prices
**A switch is judged together with its way back,** since the switcher can't know that you'll never
return. So a huge price is no stand-in for a one-way conversion: it blocks the cheap way there too.
Say that going dense costs 60 and coming back 1,000,000,000, and each round costs 200 when sparse
and 50 when dense. Then 10,000 rounds never switch, even with true forecasts of 24 rounds, and spend
2,000,000 against a hindsight of 500,060. A move out of a mode that can't serve the round weighs the
way back too, so it may take a far dearer switch whose way back is cheap.

**A negative cost panics,** so check one that comes from outside, as in
`Cost.of(n) else fail BadCost {}`. A cost can be as large as the largest Int, and totals have 128
bits.

### Types of mode, and printing
**A mode has to have `==`, be copyable and borrow nothing.** So a borrowed string, which is a Str,
doesn't compile as one: use a Text. A mode that holds a NaN doesn't equal itself, so it's refused.

**A decision or a `SetupError` prints only if your mode prints by itself.** An optional doesn't, so
if your modes are optionals, printing either doesn't compile: use a variant. A decision prints with
all of its fields, and a report always prints.

**A conversion doesn't print alone if your mode holds a Text, a collection or a Box.** Print its
fields or the whole decision instead.

### Time and memory
With n modes, making a switcher takes n³ steps, and a round takes n². Memory is n², however many
rounds there are. bench/main.stet measured these times:

| Modes | Making it | A round |
|-|-|-|
| 3 | 0.01 ms | 0.1 µs |
| 10 | 0.02 ms | 0.6 µs |
| 100 | 6 ms | 32 µs |
| 1,000 | 6 s | 3 ms |

Each forecast round adds n² steps to the decision, and holds n costs in memory until it's made. With
a forecast of 24 rounds, bench/forecast.stet measured 3 µs for 3 modes, 19 µs for 10, 2 ms for 100
and 0.8 s for 1,000.

### Callers that must not panic
**A caller under `must not panic` can't be released if it calls `new` or `decide`.** Both keep some
checks at run time, which a release counts against it in spite of the proofs below. A caller under
`must only panic explicitly` can be released.

## What's proved
These are proved of the calls that you make, for any number of modes, and any costs, rounds,
forecasts, allowance and least stay, except where a rule or the next section says otherwise.

- A setup is accepted unless a mode is repeated or doesn't equal itself, `start` isn't listed, some
  mode can't be reached from another, or your cost function fails. The reason that a `SetupError`
  gives is true.
- The hindsight figure is the exact minimum, at the costs that you gave: some plan for the real
  rounds costs that much, and none costs less. It's never more than what was spent.
- A mode that can't serve the round is never chosen. A round is refused only if no mode can serve
  it or your cost function fails, and then nothing changes.
- The baseline's mode is the one that the work function algorithm picks from the real rounds alone,
  even in a tie, and it's charged for just those moves. With no least stay above 1, its decisions
  and its spending are yours until you give a forecast, whatever the allowance.
- Your spending is within the limit after every round.
- A forecast proposes the first mode of the cheapest plan that ends where the baseline would. It's
  followed or overruled just as "Forecasts" says, unless the round is held, and the decision says
  which. NOTES.md has the rules for ties, which are proved too.
- A switch during a stay is held, unless your mode can't serve the round, or working there and then
  switching to the baseline's mode would pass the limit. No other round is held, so none is if the
  least stay is 0 or 1.
- A held round has no conversions, and you're charged just its work in the mode that you're in.
- A decision says that it cut a stay short exactly when it switches during one, and its reason is
  true.
- Every switch is a chain of your conversions, at your prices, and no chain is cheaper.
- A round that costs the same everywhere causes no switch. In fact, a mode that can serve the round
  is only left for one where the round's work is cheaper.
- The report's counts and spending start at zero, and grow by just what each decision says.
- With n modes, the baseline spends at most k × (2n − 1) × (hindsight + the dearest switch), where a
  switch is priced by its cheapest chain. Each of these gives a k:

  | If | k |
  |-|-|
  | Every switch costs the same both ways, or there's one mode | 1 |
  | No switch costs more than a whole multiple of the switch back, up to 2^56 | that multiple |
  | There are two modes or more, at any prices, even free one way | n − 1 |

- `decide` asks about each mode just once, unless your cost function fails. No cost function is
  asked again after it has failed. A forecast is asked only if the real round's costs were all
  given, and some mode can serve it.
- `new`, `decide` and `decide_with_forecast` always end, even if free conversions form a circle.
- `new`, `decide`, `mode` and `report` don't panic. For `new`, that's with any allowance and least
  stay from 0 up. For `decide`, it's until 2^63 − 1 rounds, or 2^126 units of your spending or the
  baseline's, past which an overflow is checked at run time.

### Where the proofs stop
- They take your cost function to be a table of answers, any of which may be none or a failure. So
  they don't cover a function that panics, never ends or has effects, as one that reads a clock does.
- They don't cover a negative cost, allowance, least stay or forecast length, each of which panics.
- All of them are for modes that are Ints, and most are also for F64s and variants. The code is the
  same for other types, and only copies and compares them.
- The bound on spending says little if one switch is far dearer than the rest, even one that's never
  used.
- They assume that memory doesn't run out.

## What's only tested
- Modes that are bare Texts work as others do.
- `new` asks about each direction just once, and a cost function's failure reaches you as it was.
- `decide_with_forecast` doesn't panic, and it asks for each cost just once, in order.
- `spent()`, `baseline()`, `regret()` and `ratio()` are right, and so is the wording of the failures.
- A copy of a switcher goes its own way, and can recover from a failed conversion.
- Decisions and reports print with all of their fields, and the examples above print what's shown.
  test/printing.sh and test/readme.sh check that from programs that have added the package.

tests/model.tests also checks the rules through the public calls, against an independent model, with
up to 65 modes, or 17 with forecasts, or 8 with stays, and costs near the largest Int.

To check it all, run `stet prove --thorough` and then `stet test --thorough --scripts` in this
folder.