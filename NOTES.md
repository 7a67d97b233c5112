# Notes

## Open questions
- **Should a conversion with no way back be allowed?** The spec doesn't say. For now, every mode has
  to be reachable from every other, by any chain, or the switcher is refused when it's made.
  Otherwise a program could be stranded, unable to serve a round that a planner would have served.
  A huge price for the way back is no way round that, since the switcher then waits until it has
  lost as much. With 10 there, the largest Int back, and work that costs 100 here and 1 there, it
  hasn't moved after a million rounds. Allowing one-way moves would weaken rules 2 and 6.
- **May a switch cost more one way than the other?** We allow it. The choice then weighs the way
  back (below), since weighing the way there can keep a program in a worse mode for ever.
- **Should a negative cost be a failure?** The spec doesn't say. For now it's the caller's mistake,
  and panics in their cost function. The alternative is a failure that every caller has to handle.

## Rules that must always hold
1. The hindsight figure is the exact minimum for the rounds seen: some plan costs that much, and no
   plan costs less.
2. I'm never told to use a mode that can't serve the round, and a round that some mode can serve is
   never refused.
3. Every switch follows the cheapest chain of the conversions that I gave.
4. A round that costs the same everywhere causes no switch.
5. The spending that's reported is just what I was told to pay, and a refused round changes nothing.
6. I'm never left thrashing, or stuck in a bad mode: my spending stays within a fixed multiple of
   the planner's, plus a constant, even if a switch is free one way.
7. A valid setup is never refused, however many modes it has, and a refusal gives a true reason.
8. My cost functions are asked once for each direction at setup, and once for each mode in a round,
   and not again after they fail.

## Other rules
- In a round, the switch comes first, and all of the work is then done in the new mode.
- The planner starts in the same mode as the program, pays the same prices, and may end anywhere.
- A chain may pass through a mode that can't serve the round, since no work is done there.
- The mode that's chosen has the least sum of the cheapest earlier history that ends in it, this
  round's work in it, and the cheapest chain from it back to the current mode.
- A tie goes to the current mode, then to the mode that costs least this round, counting the switch,
  and then to the one that was listed first.
- A switch counts once in the report, however many conversions it takes.
