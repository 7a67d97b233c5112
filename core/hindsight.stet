// What the rounds so far would have cost a planner who knew them all in advance.

import ./costs { Cost, Total }
import ./routes { Routes }

pub type Hindsight {
  pub readonly routes: Routes,
  // The work function: the cost of the cheapest history that ends in each mode. A history may
  // switch after its last round, so even a mode that couldn't serve that round has one.
  pub readonly ending_in: List<Total>,
}

pub fn Hindsight.new(take routes: Routes, start: Size) -> Hindsight {
  require start < routes.mode_count()

  ending_in = List.filled_by(routes.mode_count(), mode => routes.cost(start, mode))
  Hindsight { routes, ending_in }
}

// Adds a round, given its cost in each mode that can serve it.
pub fn Hindsight.record(edit self, round: [Cost?]) {
  require round.size == @routes.mode_count(), round.any(cost => cost is not none)

  @ending_in = List.filled_by(round.size, end => @cheapest_after(round, end))
}

// The cost of the cheapest history, wherever it ends.
pub fn Hindsight.best(self) -> Total { @ending_in.min() else panic("there's a starting mode") }

// The cost of the cheapest history that serves one more round in `server`, and then ends in `end`.
pub fn Hindsight.cost_via(self, server: Size, work_cost: Cost, end: Size) -> Total {
  @ending_in[server] + work_cost + @routes.cost(server, end)
}

fn Hindsight.cheapest_after(self, round: [Cost?], end: Size) -> Total {
  var cheapest: Total? = none
  for server, cost in round {
    work_cost = cost else continue
    total = @cost_via(server, work_cost, end)
    cheapest = min(cheapest else total, total)
  }

  cheapest else panic("some mode can serve the round")
}
