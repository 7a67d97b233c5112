# Reviews

## 2027-01-08, of 15dd97f
**No bug was found.** Everything was tried from a separate program that imports the package.

- 600,000 rounds on 20,000 drawn setups matched a new model, which tries every plan for a forecast.
  They mixed ties, free and one-way conversions, costs near the largest Int, refused and failed
  rounds, forecasts, allowances and stays.
- A ring of 500 modes with a planted best plan gave the known figure, and 500 tied modes never switched.
- Modes that are Texts, Bools, optionals, tuples, lists, sets, records, trees and Durations work. So
  do a copied switcher, one inside another's cost function, and two types of failure in one call.
- The README's examples print what it says, and a program that imports the package can be released.
  Time grows in step with a forecast's length, up to 10 million rounds. The README's times are about
  right, though a round with 1,000 modes took 7 ms here, and not 3.

### For the owner to decide
These follow the rules in NOTES.md, but could hurt a user. The worst is first. They use the ticket's
modes: sparse to dense costs 60 and back 40, H is (200, 50), and L is (10, 150).

1. **A least stay wears out, and nothing says so.** The allowance is for the switcher's whole life.
   Once stays have used it up, they're held only as far as the tenth pays. With a stay of 3 and an
   allowance of 1,000, repeat H, L, L, L. In the first 16 rounds no switch comes early, but in 4,000
   rounds 1,122 of the 1,994 switches do. With the default allowance, case 1 holds no round at all.
   Neither a decision nor the report says that a stay was cut short. Should stays be outside the
   limit, or should a stay that's cut short be reported?
2. **Making stays firm removes the protection from wrong forecasts.** An allowance of
   `Int.max_value()` keeps every stay in item 1, but forecasts share it. Nor does a true forecast
   help, since its plans ignore stays: with a stay of 3, H and then (10, 1000000) twice, all foretold,
   spends 2,000,110 where the baseline spends 170. Should stays have an allowance of their own?
3. **No allowance makes a stay certain.** With a stay of 3, H and then a round that dense can't serve
   switches twice running. The ticket would hold it, but there's no work to do there. This looks right.
4. **True forecasts can cost more than none, if the allowance is small.** With an allowance of 50,
   the rounds (140, 100), (0, 10), (70, 70), (140, 40), each with a true forecast of the rest, spend
   370 against the baseline's 310. That's within the limit.

### Smaller things
- A program that added the package can't print a whole decision: `"{decision}"` doesn't compile,
  though the ticket speaks of printing one. It didn't compile before forecasts either. A report, a
  decision's conversions and its other fields all print.
- The README's starting allowance, "your dearest switch there and back", can be too small if prices
  are lopsided. Say a and b are 60 apart, a to c costs 100 and back 0, and b to c 90 and back 60. That
  reads as 100. From a, the round (51, 50, none) with the forecast (500, 0, none) needs 114.
- The README described a proposal as the cheapest plan for the rounds covered, without the last
  switch to where the baseline would end. (100, 50) with a forecast of the same stays sparse, as the
  forecasts' ticket asks, though those two rounds cost 200 there and 160 by going dense.
- That `new` doesn't panic is proved only for the default allowance and least stay. In a scratch
  copy, a panic for an allowance or a least stay of 777 passed `stet prove`. No real panic was seen.
