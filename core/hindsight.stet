// What the rounds so far would have cost a planner who knew them all in advance.

import ./costs { Cost, Total }
import ./routes { Routes }

pub type Hindsight {
  pub readonly routes: Routes,
  // The work function: the cost of the cheapest history that ends in each mode. A history may
  // switch after its last round, so even a mode that couldn't serve that round has one.
  pub readonly ending_in: List<Total>,
}

pub fn Hindsight.new(take routes: Routes, start: Size) -> Hindsight {
  require start < routes.mode_count()

  ending_in = List.filled_by(routes.mode_count(), mode => routes.cost(start, mode))
  Hindsight { routes, ending_in }
}

// Adds a round, given its cost in each mode that can serve it.
pub fn Hindsight.record(edit self, round: [Cost?]) {
  require round.size == @routes.mode_count(), round.any(cost => cost is not none)

  @ending_in = List.filled_by(round.size, end => @cheapest_after(round, end))
}

// The cost of the cheapest history, wherever it ends.
pub fn Hindsight.best(self) -> Total { @ending_in.min() else panic("there's a starting mode") }

// The cost of the cheapest history that serves one more round in `server`, and then switches to
// `end`. It's none if `server` can't serve the round.
pub fn Hindsight.cost_via(self, round: [Cost?], server: Size, end: Size) -> Total? {
  work = try round[server]
  @ending_in[server] + work + @routes.cost(server, end)
}

fn Hindsight.cheapest_after(self, round: [Cost?], end: Size) -> Total {
  var cheapest: Total? = none
  for server in 0..round.size {
    cost = @cost_via(round, server, end) else continue
    cheapest = min(cheapest else cost, cost)
  }

  cheapest else panic("some mode can serve the round")
}
