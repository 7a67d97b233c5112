# Reviews

## 2027-01-08, of 15dd97f
**No bug was found.** Everything was tried from a separate program that imports the package.

- 600,000 rounds on 20,000 drawn setups matched a new model, which tries every plan for a forecast.
  They mixed ties, free and one-way conversions, costs near the largest Int, refused and failed
  rounds, forecasts, allowances and stays.
- A ring of 500 modes with a planted best plan gave the known figure, and 500 tied modes never switched.
- Modes that are Texts, Bools, optionals, tuples, lists, sets, records, trees and Durations work. So
  do a copied switcher, one inside another's cost function, and two types of failure in one call.
- The README's examples print what it says, and a program that imports the package can be released.
  Time grows in step with a forecast's length, up to 10 million rounds. The README's times are about
  right, though a round with 1,000 modes took 7 ms here, and not 3.

### For the owner to decide
These follow the rules in NOTES.md, but could hurt a user. The worst is first. They use the ticket's
modes: sparse to dense costs 60 and back 40, H is (200, 50), and L is (10, 150).

1. **A least stay wears out, and nothing says so.** The allowance is for the switcher's whole life.
   Once stays have used it up, they're held only as far as the tenth pays. With a stay of 3 and an
   allowance of 1,000, repeat H, L, L, L. In the first 16 rounds no switch comes early, but in 4,000
   rounds 1,122 of the 1,994 switches do. With the default allowance, case 1 holds no round at all.
   Neither a decision nor the report says that a stay was cut short. Should stays be outside the
   limit, or should a stay that's cut short be reported?
2. **Making stays firm removes the protection from wrong forecasts.** An allowance of
   `Int.max_value()` keeps every stay in item 1, but forecasts share it. Nor does a true forecast
   help, since its plans ignore stays: with a stay of 3, H and then (10, 1000000) twice, all foretold,
   spends 2,000,110 where the baseline spends 170. Should stays have an allowance of their own?
3. **No allowance makes a stay certain.** With a stay of 3, H and then a round that dense can't serve
   switches twice running. The ticket would hold it, but there's no work to do there. This looks right.
4. **True forecasts can cost more than none, if the allowance is small.** With an allowance of 50,
   the rounds (140, 100), (0, 10), (70, 70), (140, 40), each with a true forecast of the rest, spend
   370 against the baseline's 310. That's within the limit.

### Smaller things
- A program that added the package can't print a whole decision: `"{decision}"` doesn't compile,
  though the ticket speaks of printing one. It didn't compile before forecasts either. A report, a
  decision's conversions and its other fields all print.
- The README's starting allowance, "your dearest switch there and back", can be too small if prices
  are lopsided. Say a and b are 60 apart, a to c costs 100 and back 0, and b to c 90 and back 60. That
  reads as 100. From a, the round (51, 50, none) with the forecast (500, 0, none) needs 114.
- The README described a proposal as the cheapest plan for the rounds covered, without the last
  switch to where the baseline would end. (100, 50) with a forecast of the same stays sparse, as the
  forecasts' ticket asks, though those two rounds cost 200 there and 160 by going dense.
- That `new` doesn't panic is proved only for the default allowance and least stay. In a scratch
  copy, a panic for an allowance or a least stay of 777 passed `stet prove`. No real panic was seen.

## 2027-01-08, of 4fdcf36
**No bug was found.** This looked where the review above didn't, again from importing programs.

- 4,000 drawn runs of 20 rounds gave the same output natively, in JavaScript and in Wasm, with costs
  near 2^53 and the largest Int. `regret()` and `ratio()` were right after every round.
- With the largest allowance, no decision changed when every cost was scaled, a constant was added to
  all the work, or a mode was added that never serves. With no stay, a true forecast of a fixed length
  in every round never ended above the baseline.
- The README's new starting allowance was enough in all of 3,303 first departures from the baseline,
  and its allowance for one stay was enough in all of 3,780 first stays.
- Cost functions may wait, and one that fails on a deadline in mid-round or mid-forecast changes
  nothing. 1,000 tasks shared a switcher, and each was counted. A negative cost, allowance, stay or
  length always panics, even if it comes from a Map or a named function.
- Modes that are Decimals, Boxes or Texts of 1 MB work, as do those with their own `==`. Two Maps that
  differ only in order are refused as a repeat, and so are 0 and -0.
- Memory stayed level over 20 million calls, a third of them refused or failed. Making a switcher of
  2,000 modes in a line took 48 s, as the README's n³ predicts.

### For the owner to decide
These break no rule, but could hurt a user. The worst is first. The modes and rounds are as above.

1. **A dear way back keeps me in a bad mode, even with a perfect forecast.** A conversion with no way
   back is refused, so a user may well give the way back a huge price instead. With sparse to dense at
   60 and back at 1,000,000,000, 10,000 rounds of H never switch: spent 2,000,000, hindsight 500,060.
   True forecasts of 24 rounds and the largest allowance change nothing, and the first round stays
   sparse, "followed", even with a forecast of all 9,999 others. The README only says that the bound
   "says little" here. Should it warn that a dear way back blocks a cheap way there?
2. **A forced move can take a far dearer switch than it needs.** Say a to b costs 1 and back
   1,000,000, and a to c costs 900,000 and back 0. From a, the round (none, 10, 10) goes to c: spent
   900,010, hindsight 11. That's the baseline's rule, which guards against having to return. Is it
   wanted when the current mode has gone for good, which a user has no way to say?
3. **A switcher can't be saved, so a restart loses its evidence and its stay.** It's neither Json nor
   Bytes, and the README doesn't mention restarts. 1,000 rounds of (90, 50) spend 50,140 on one
   switcher. A job that makes a new one from its last mode for each round never switches, and spends
   90,000, while every report shows a regret of 0. The only remedy is to keep every round and replay
   them. Should a switcher be savable?
4. **A true forecast that's given once can cost more than none, even with ample allowance.** With an
   allowance of 1,000, give (90, 50), (49, 50), (200, 50), the first with a forecast of the other two.
   It goes dense, pays 40 to go back and save 1, and goes dense again: spent 309, baseline 249. Giving
   the rest of the forecast in each round spends 210. With a true forecast in every fourth round, 455
   of 4,000 drawn runs ended above the baseline, by up to 21%. The README says that a forecast counts
   for one decision. Should it also say to repeat it in every round?
5. **There's no call to say that a conversion failed.** If H's conversion to dense fails, a next round
   that only dense can serve says dense with no conversions, though the data is still sparse. The
   README says that it takes the conversions as done. Restoring a copy from before the round, and
   deciding it again with none for dense, does recover, but hindsight then leaves dense out of that
   round. Should the README show that, or should there be a call?

### Smaller things
- A program that says `must not panic` can't call `new` or `decide`: `stet prove` says that a release
  would reject both, though the README lists them as proved not to panic, within limits.
  `must only panic explicitly` passes.
- Of two cheapest chains, it may take the one with more conversions: 10 + 0 + 0 + 0 over 5 + 5.
- The README says that a mode is any value that has `==`, but `Switcher<Str>` doesn't compile. Nor
  does printing a `SetupError` whose mode is an optional, or encoding a report as JSON.
