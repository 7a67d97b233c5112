# Notes

## Open questions
None.

## Rules that must always hold
1. The hindsight figure is the exact minimum for the rounds seen: some plan costs that much, and no
   plan costs less.
2. I'm never told to use a mode that can't serve the round, and a round that some mode can serve is
   never refused.
3. Every switch follows the cheapest chain of the conversions that I gave.
4. A round that costs the same everywhere causes no switch.
5. The spending that's reported is just what I was told to pay, and a refused round changes nothing.
6. I'm never left thrashing, or stuck in a bad mode: the baseline's spending stays within a fixed
   multiple of the planner's, plus a constant, even if a switch is free one way. If I give no
   forecast and no least stay above 1, its decisions and its spending are mine, whatever the allowance.
7. A valid setup is never refused, however many modes it has, and a refusal gives a true reason.
8. My cost functions are asked once for each direction at setup, and once for each mode in a round,
   real or forecast. The forecast is asked last, and only if the real round can be served. After a
   failure nothing more is asked, and nothing changes, in the baseline either.
9. However wrong my forecasts are, and however long my least stay, my spending is within the limit
   after every round.
10. No forecast or least stay ever changes the hindsight figure or the baseline's spending, which is
    exactly what I'd have spent with neither.
11. Whatever the forecast, I leave a mode that can serve the round only for cheaper work in it.
12. With a least stay of 0 or 1, or none, no round is held, and no decision or figure is affected.
13. A held round has no conversions, and I'm charged just its work in the mode that I'm in.
14. A decision says that it cut a stay short exactly when it switches during one. Its reason is true,
    and the report counts just those decisions, each under its reason.
15. Making a switcher never panics for an allowance and a least stay from 0 up.
16. A program that imports the package can print a decision, with all of its fields, whenever my mode
    prints by itself.

## Other rules
- Every mode has to be reachable from every other, so a conversion with no way back is refused.
- A switch may cost more one way than the other.
- In a round, the switch comes first, and all of the work is then done in the new mode.
- The planner starts in the same mode as the program, pays the same prices, and may end anywhere.
- A chain may pass through a mode that can't serve the round, since no work is done there.
- The baseline is a switcher that has the same real rounds, no forecasts and no stays. Its choice has
  the least sum of the cheapest earlier history that ends in that mode, this round's work in it, and
  the cheapest chain from it back to the baseline's current mode.
- The limit is the baseline's spending, including this round, plus a tenth of that rounded down, plus
  the allowance.
- A forecast's proposal is this round's mode in the cheapest plan that starts in my mode, serves this
  round and each forecast round, and then switches to where the baseline would end if they came true.
- In both choices, a tie goes to the current mode, then to the mode that costs least this round,
  counting the switch, and then to the one that was listed first.
- The proposal is followed if my spending so far, the switch to it, the work there and the cheapest
  chain on to the baseline's mode for this round are within the limit. That chain isn't run or charged.
- When overruled, or with no forecast, I go to the baseline's mode for this round, unless my own can
  serve the round at no greater work cost.
- A switch counts once in the report, however many conversions it takes.
- Every switch starts a stay, even one that cuts another short, and its own round is the first. The
  starting mode has none. Refused and failed rounds don't count towards one.
- A round is first decided as if there were no stay, from the mode that I'm really in. If that's a
  switch during a stay, the round is held, provided that my mode can serve it, and that my spending so
  far, its work there and the cheapest chain on to the baseline's mode are within the limit.
- A held switch isn't remembered. A forecast in a held round counts as overruled.
- Any switch during a stay cuts it short. The reason is that my mode can't serve the round, however
  little of the limit is left. Only if it can serve is the reason the limit.
