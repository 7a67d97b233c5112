// A round is what its work costs in each mode, with none for a mode that can't serve it.

import ./costs { Cost }

// The code's own test of `is_servable`. Claims don't use it, so a slip here can't change them too.
pub fn has_server(round: [Cost?]) -> Bool {
  claim result == is_servable(round)

  round.any(cost => cost is not none)
}

// The rest of this file is for the claims, and is never compiled.

// Whether some mode can serve the round.
pub spec fn is_servable(round: [Cost?]) -> Bool { round.any(cost => cost is not none) }

// Whether the round is servable, and has a cost or none for each of `count` modes.
pub spec fn is_round(count: Int, round: [Cost?]) -> Bool {
  round.size == count and is_servable(round)
}

pub spec fn are_rounds(count: Int, rounds: [List<Cost?>]) -> Bool {
  every round in rounds { is_round(count, round) }
}
