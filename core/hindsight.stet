// What the rounds so far would have cost a planner who knew them all in advance.

import ./costs { Cost, Total }
import ./routes { Routes }

pub type Hindsight {
  pub readonly routes: Routes,
  // The work function: the cost of the cheapest history that ends in each mode. A history may
  // switch after its last round, so even a mode that couldn't serve that round has one.
  pub readonly ending_in: List<Total>,
  // Only proofs see these, so memory doesn't grow with the rounds.
  pub readonly start: ProofOnly<Size>,
  pub readonly seen: ProofOnly<List<List<Cost?>>>,
}
  claim @ending_in.size == @routes.mode_count() and @start < @ending_in.size
  claim every end, total in @ending_in { is_least(@routes, @start, @seen, end, total) }

pub fn Hindsight.new(take routes: Routes, start: Size) -> Hindsight {
  require start < routes.mode_count()
  claim identical(result.routes, old routes) and result.start == start and result.seen.is_empty()
  claim every mode, total in result.ending_in { total == result.routes.cost(start, mode) }

  ending_in = List.filled_by(routes.mode_count(), mode => routes.cost(start, mode))
  prove every end, total in ending_in {
    cost_ending_in(routes, start, [], Plan { modes: [] }, end) == total
  }

  Hindsight { routes, ending_in, start: proof_only(start), seen: proof_only([]) }
}

// Adds a round, given its cost in each mode that can serve it.
pub fn Hindsight.record(edit self, round: [Cost?]) {
  require round.size == @routes.mode_count(), round.any(cost => cost is not none)
  claim @seen == old @seen + [round] and @start == old @start and identical(@routes, old @routes)
  claim every end, total in @ending_in { (old self).is_least_after(round, end, total) }

  ending_in = List.filled_by(round.size, end => @cheapest_after(round, end))
  prove every end, total in ending_in {
    is_least(@routes, @start, @seen + [round], end, total)
  } by {
    one_more_round(self, round, end, total)
  }

  @ending_in = ending_in
  @seen = proof_only(@seen + [round])
}

// The cost of the cheapest history, wherever it ends.
pub fn Hindsight.best(self) -> Total {
  claim @is_minimum(result)

  @ending_in.min() else panic("there's a starting mode")
}

// The cost of the cheapest history that serves one more round in `server`, and then ends in `end`.
pub fn Hindsight.cost_via(self, server: Size, work_cost: Cost, end: Size) -> Total {
  @ending_in[server] + work_cost + @routes.cost(server, end)
}

fn Hindsight.cheapest_after(self, round: [Cost?], end: Size) -> Total {
  proved require round.size == @routes.mode_count() and end < round.size
  claim @is_least_after(round, end, result)

  var cheapest: Total? = none
  for server, cost in round {
    invariant every done in 0..server {
      if round[done] is some(work) {
        cheapest is some(least) and least <= @ending_in[done] + work + @routes.cost(done, end)
      }
    }

    work_cost = cost else continue
    total = @cost_via(server, work_cost, end)
    cheapest = min(cheapest else total, total)
  }

  cheapest else panic("some mode can serve the round")
}

// The rest of this file is for the claims, and is never compiled.

// The mode that serves each round.
pub spec data Plan { modes: List<Size> }

// Some plan for the rounds seen costs just this much, and none costs less.
pub spec fn Hindsight.is_minimum(self, total: Int) -> Bool {
  (any end in 0..@routes.mode_count() {
    any plan: Plan { cost_ending_in(@routes, @start, @seen, plan, end) == total }
  })
    and every end in 0..@routes.mode_count() {
      every plan: Plan {
        if cost_ending_in(@routes, @start, @seen, plan, end) is some(cost) { total <= cost }
      }
    }
}

// The same, among the plans that end in one mode.
spec fn is_least(routes: Routes, start: Size, rounds: [List<Cost?>], end: Int, total: Int) -> Bool {
  (any plan: Plan { cost_ending_in(routes, start, rounds, plan, end) == total })
    and every plan: Plan {
      if cost_ending_in(routes, start, rounds, plan, end) is some(cost) { total <= cost }
    }
}

// The cost of following a plan, and then switching to `end`. It's none unless the plan gives each
// round a mode that can serve it.
spec fn cost_ending_in(
  routes: Routes,
  start: Size,
  rounds: [List<Cost?>],
  plan: Plan,
  end: Int,
) -> Int? {
  decreases rounds.size

  from = plan.modes.last() else start
  if plan.modes.size != rounds.size or from >= routes.mode_count() { return none }
  if not (0 <= end < routes.mode_count()) { return none }
  round = rounds.last() else return routes.cost(start, end)
  work_cost = try (try round.get(from))
  earlier = try cost_ending_in(routes, start, rounds[..rounds.size - 1], plan.without_last(), from)
  earlier + work_cost + routes.cost(from, end)
}

spec fn Plan.without_last(self) -> Plan { Plan { modes: @modes[..max(@modes.size - 1, 0)] } }

// Whether `total` is the least `cost_via` of the modes that can serve the round.
pub spec fn Hindsight.is_least_after(self, round: [Cost?], end: Int, total: Int) -> Bool {
  round.size == @routes.mode_count()
    and 0 <= end < round.size
    and (any server in 0..round.size {
      round[server] is some(work) and total == @ending_in[server] + work + @routes.cost(server, end)
    })
    and every server in 0..round.size {
      if round[server] is some(work) {
        total <= @ending_in[server] + work + @routes.cost(server, end)
      }
    }
}

proof fn one_more_round(past: Hindsight, round: [Cost?], end: Int, total: Int) {
  require past.is_least_after(round, end, total)
  claim is_least(past.routes, past.start, past.seen + [round], end, total)

  rounds = past.seen + [round]
  prove rounds[..rounds.size - 1] == past.seen
  prove every plan: Plan {
    if cost_ending_in(past.routes, past.start, rounds, plan, end) is some(cost) { total <= cost }
  } by {
    if plan.modes.last() is some(server) {
      prove is_least(past.routes, past.start, past.seen, server, past.ending_in[server])
      prove cost_ending_in(past.routes, past.start, past.seen, plan.without_last(), server)
          is some(earlier)
        and past.ending_in[server] <= earlier
    }
  }

  prove every server in 0..round.size {
    every plan: Plan {
      if round[server] is some(work)
          and cost_ending_in(past.routes, past.start, past.seen, plan, server)
            == total - work - past.routes.cost(server, end) {
        any longer: Plan {
          cost_ending_in(past.routes, past.start, rounds, longer, end) == total
        }
      }
    }
  } by {
    prove Plan { modes: plan.modes + [server] }.without_last() == plan
    prove cost_ending_in(
      past.routes,
      past.start,
      rounds,
      Plan { modes: plan.modes + [server] },
      end,
    ) == total
  }
}
