# Notes

## Open questions
None.

## Rules that must always hold
1. The hindsight figure is the exact minimum for the real rounds seen, whatever my forecasts and least
   stay: some plan costs that much, and no plan costs less.
2. I'm never told to use a mode that can't serve the round, and a round that some mode can serve is
   never refused.
3. Every switch follows the cheapest chain of the conversions that I gave.
4. Whatever the forecast, I leave a mode that can serve the round only for cheaper work in it. So a
   round that costs the same everywhere causes no switch.
5. The spending that's reported is just what I was told to pay. A held round has no conversions, so
   that's just its work in the mode that I'm in.
6. I'm never left thrashing, or stuck in a bad mode: the baseline's spending stays within a fixed
   multiple of the planner's, plus a constant, even if a switch is free one way. The baseline's
   decisions and spending are exactly what mine would be with no forecast and no least stay, whatever
   the allowance. A least stay of 0 or 1 is the same as none.
7. However wrong my forecasts are, and however long my least stay, my spending is within the limit
   after every round.
8. A decision says that it cut a stay short exactly when it switches during one. Its reason is true,
   and the report counts just those decisions, each under its reason.
9. A valid setup is never refused, however many modes it has, and a refusal gives a true reason. No
   allowance or least stay from 0 up makes it panic.
10. My cost functions are asked once for each direction at setup, and once for each mode in a round,
    real or forecast. The forecast is asked last, and only if the real round can be served. After a
    failure nothing more is asked.
11. A round that's refused or fails changes nothing, in the baseline either.
12. A program that imports the package can print a decision, with all of its fields, whenever my mode
    prints by itself.

## Other rules
- The planner starts in the same mode as the program, pays the same prices, and may end anywhere.
- A chain may pass through a mode that can't serve the round, since no work is done there.
- A switch counts once in the report, however many conversions it takes.
- The baseline chooses the mode with the least sum of the cheapest earlier history that ends in that
  mode, this round's work in it, and the cheapest chain from it back to the baseline's current mode.
- In that choice, and in a forecast's proposal, a tie goes to the current mode, then to the mode that
  costs least this round, counting the switch, and then to the one that was listed first.
- A proposal or a hold is judged by the baseline's mode and spending once it has played this round.
  The switch on to the baseline's mode only has to fit within the limit: it isn't run or charged.
