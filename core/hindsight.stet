// What the rounds so far would have cost a planner who knew them all in advance.

import ./costs { Cost, Total }
import ./rounds { has_server }
import ./routes { Routes, no_detour_is_cheaper }

pub type Hindsight {
  pub readonly routes: Routes,
  // The work function: the cost of the cheapest history that ends in each mode. A history may
  // switch after its last round, so even a mode that couldn't serve that round has one.
  pub readonly ending_in: List<Total>,
  // Only proofs see these, so memory doesn't grow with the rounds.
  pub readonly start: ProofOnly<Size>,
  pub readonly seen: ProofOnly<List<List<Cost?>>>,
}
  claim @ending_in.size == @routes.mode_count() and @start < @ending_in.size
  claim every end, total in @ending_in { is_least(@routes, @start, @seen, end, total) }
  claim are_within_a_switch(@routes, @ending_in)
  claim every total in @ending_in { total >= 0 }

pub fn Hindsight.new(take routes: Routes, start: Size) -> Hindsight {
  require start < routes.mode_count()
  claim identical(result.routes, old routes) and result.start == start and result.seen.is_empty()
  claim every mode, total in result.ending_in { total == result.routes.cost(start, mode) }

  ending_in = List.filled_by(routes.mode_count(), mode => routes.cost(start, mode))
  prove every end, total in ending_in {
    cost_ending_in(routes, start, [], Plan { modes: [] }, end) == total
  }

  prove every from in 0..ending_in.size {
    every to in 0..ending_in.size { ending_in[to] <= ending_in[from] + routes.cost(from, to) }
  } by {
    no_detour_is_cheaper(routes, start, from, to)
  }

  Hindsight { routes, ending_in, start: proof_only(start), seen: proof_only([]) }
}

// Adds a round, given its cost in each mode that can serve it.
pub fn Hindsight.record(edit self, round: [Cost?]) {
  require round.size == @routes.mode_count(), has_server(round)
  claim @seen == old @seen + [round] and @start == old @start and identical(@routes, old @routes)
  claim every end, total in @ending_in { (old self).is_least_after(round, end, total) }
  claim every end, total in @ending_in { total >= (old @ending_in)[end] }

  ending_in = List.filled_by(round.size, end => @cheapest_after(round, end))
  prove every end, total in ending_in {
    is_least(@routes, @start, @seen + [round], end, total)
  } by {
    one_more_round(self, round, end, total)
  }

  prove every from in 0..ending_in.size {
    every to in 0..ending_in.size { ending_in[to] <= ending_in[from] + @routes.cost(from, to) }
  } by {
    stay_within_a_switch(self, round, from, ending_in[from], to, ending_in[to])
  }

  @ending_in = ending_in
  @seen = proof_only(@seen + [round])
}

// The cost of the cheapest history, wherever it ends.
pub fn Hindsight.best(self) -> Total {
  claim @is_minimum(result)

  @ending_in.min() else panic("there's a starting mode")
}

// The cost of the cheapest history that serves one more round in `server`, and then ends in `end`.
pub fn Hindsight.cost_via(self, server: Size, work_cost: Cost, end: Size) -> Total {
  @ending_in[server] + work_cost + @routes.cost(server, end)
}

fn Hindsight.cheapest_after(self, round: [Cost?], end: Size) -> Total {
  proved require round.size == @routes.mode_count() and end < round.size
  claim @is_least_after(round, end, result)

  var cheapest: Total? = none
  for server, cost in round {
    invariant every done in 0..server {
      if @score(round, done, end) is some(score) { cheapest is some(least) and least <= score }
    }

    invariant if cheapest is some(least) {
      any done in 0..server { @score(round, done, end) == least }
    }

    work_cost = cost else continue
    total = @cost_via(server, work_cost, end)
    cheapest = min(cheapest else total, total)
  }

  cheapest else panic("some mode can serve the round")
}

// The rest of this file is for the claims, and is never compiled.

// The mode that serves each round.
pub spec data Plan { modes: List<Size> }

// Some plan for the rounds seen costs just this much, and none costs less.
pub spec fn Hindsight.is_minimum(self, total: Int) -> Bool {
  (any end in 0..@routes.mode_count() {
    any plan: Plan { cost_ending_in(@routes, @start, @seen, plan, end) == total }
  })
    and every end in 0..@routes.mode_count() {
      every plan: Plan {
        if cost_ending_in(@routes, @start, @seen, plan, end) is some(cost) { total <= cost }
      }
    }
}

// The same, among the plans that end in one mode.
spec fn is_least(routes: Routes, start: Size, rounds: [List<Cost?>], end: Int, total: Int) -> Bool {
  (any plan: Plan { cost_ending_in(routes, start, rounds, plan, end) == total })
    and every plan: Plan {
      if cost_ending_in(routes, start, rounds, plan, end) is some(cost) { total <= cost }
    }
}

// The cost of following a plan, and then switching to `end`. It's none unless the plan gives each
// round a mode that can serve it.
spec fn cost_ending_in(
  routes: Routes,
  start: Size,
  rounds: [List<Cost?>],
  plan: Plan,
  end: Int,
) -> Int? {
  decreases rounds.size

  from = plan.modes.last() else start
  if plan.modes.size != rounds.size or from >= routes.mode_count() { return none }
  if not (0 <= end < routes.mode_count()) { return none }
  round = rounds.last() else return routes.cost(start, end)
  work_cost = try (try round.get(from))
  earlier = try cost_ending_in(routes, start, rounds[..rounds.size - 1], plan.without_last(), from)
  earlier + work_cost + routes.cost(from, end)
}

spec fn Plan.without_last(self) -> Plan { Plan { modes: @modes[..max(@modes.size - 1, 0)] } }

// What `cost_via` gives for a mode's cost in this round, or none if the mode can't serve it.
pub spec fn Hindsight.score(self, round: [Cost?], server: Int, end: Int) -> Int? {
  count = @routes.mode_count()
  if not (round.size == count and 0 <= server < count and 0 <= end < count) { return none }
  work_cost = try round[server]
  @ending_in[server] + work_cost + @routes.cost(server, end)
}

// Whether `total` is the least score of the modes that can serve the round.
pub spec fn Hindsight.is_least_after(self, round: [Cost?], end: Int, total: Int) -> Bool {
  (any server in 0..round.size { @score(round, server, end) == total })
    and every server in 0..round.size {
      if @score(round, server, end) is some(score) { total <= score }
    }
}

proof fn one_more_round(past: Hindsight, round: [Cost?], end: Int, total: Int) {
  require past.is_least_after(round, end, total)
  claim is_least(past.routes, past.start, past.seen + [round], end, total)

  rounds = past.seen + [round]
  prove rounds[..rounds.size - 1] == past.seen

  // The plan that meets the total is the best one into the round's server, with that server added.
  prove every server in 0..round.size {
    every plan: Plan {
      if round[server] is some(work)
          and cost_ending_in(past.routes, past.start, past.seen, plan, server)
            == total - work - past.routes.cost(server, end) {
        any longer: Plan {
          cost_ending_in(past.routes, past.start, rounds, longer, end) == total
        }
      }
    }
  } by {
    prove cost_ending_in(
      past.routes,
      past.start,
      rounds,
      Plan { modes: plan.modes + [server] },
      end,
    ) == total
  }
}

// No mode's total exceeds another's by more than the cost of switching from that one.
spec fn are_within_a_switch(routes: Routes, totals: [Total]) -> Bool {
  totals.size == routes.mode_count() and every from in 0..totals.size {
    every to in 0..totals.size { totals[to] <= totals[from] + routes.cost(from, to) }
  }
}

proof fn stay_within_a_switch(
  past: Hindsight,
  round: [Cost?],
  from: Size,
  from_total: Int,
  to: Size,
  to_total: Int,
) {
  require past.is_least_after(round, from, from_total), past.is_least_after(round, to, to_total)
  claim to_total <= from_total + past.routes.cost(from, to)

  prove every server in 0..round.size {
    if past.score(round, server, from) == from_total {
      past.score(round, server, to) is some(score)
        and score <= from_total + past.routes.cost(from, to)
    }
  } by {
    no_detour_is_cheaper(past.routes, server, from, to)
  }
}
