// The work function algorithm, which chooses each round's mode without knowing the later rounds.

import ./costs { Cost, Total }
import ./hindsight { Hindsight }
import ./rounds { is_servable }
import ./routes { Link, Routes, is_chain, price_of }
import ./walks { cost_backward, cost_forward, is_walk, walk_is_bounded, way_round_backward }

pub type Policy {
  pub readonly hindsight: Hindsight,
  pub readonly mode: Size,
  pub readonly rounds: Int = 0,
  pub readonly switches: Int = 0,
  pub readonly spent_on_work: Total = 0,
  pub readonly spent_on_switching: Total = 0,
  // The starting mode, and then each round's. Only proofs see it.
  walk: ProofOnly<List<Size>>,
}
  claim @mode < @hindsight.routes.mode_count() and @rounds == @hindsight.seen.size
  claim @spent_on_work >= 0 and 0 <= @switches <= @rounds
  // The planner could have done what the policy did, so it never looks worse.
  claim @hindsight.ending_in[@mode] <= @spending()
  // The rest lead to the bounds on spending.
  claim is_walk(@hindsight.routes, @walk)
    and @walk[0] == @hindsight.start
    and @walk[@walk.size - 1] == @mode
  claim @spent_on_switching == cost_forward(@hindsight.routes, @walk)
  // The growth of the work function pays for the work, and for the way back from every switch. What
  // it started at pays for one more switch, from the starting mode to any other.
  claim every other in 0..@hindsight.routes.mode_count() {
    @spent_on_work
        + cost_backward(@hindsight.routes, @walk)
        + @hindsight.routes.cost(@hindsight.start, other)
      <= 2 * @hindsight.ending_in.sum() - @hindsight.ending_in[@mode]
  }
  claim every skew: Size {
    if is_skew_at_most(@hindsight.routes, skew) {
      @spending() <= skew * (@spent_on_work + cost_backward(@hindsight.routes, @walk))
    }
  }

// What to do in a round: run the chain's conversions, and then work in `mode`.
pub data Move { chain: List<Link>, mode: Size, work_cost: Cost }

pub fn Policy.new(take routes: Routes, start: Size) -> Policy {
  require start < routes.mode_count()
  claim result.mode == start and result.hindsight.start == start
  claim identical(result.hindsight.routes, old routes)
  claim result.rounds == 0 and result.switches == 0
  claim result.spent_on_work == 0 and result.spent_on_switching == 0

  Policy { hindsight: Hindsight.new(routes, start), mode: start, walk: proof_only([start]) }
}

pub fn Policy.spent(self) -> Total { @spent_on_work + @spent_on_switching }

// Plays a round, given its cost in each mode. If no mode can serve it, returns none and changes
// nothing.
pub fn Policy.play(edit self, round: [Cost?]) -> Move? {
  require round.size == @hindsight.routes.mode_count()

  // A round is refused only if no mode can serve it, and otherwise goes to one that can.
  claim (result is not none) == is_servable(round)
  claim if result is none { identical(self, old self) }
  claim if result is some(move) { move.mode == @mode and round[@mode] == move.work_cost }

  // The mode is chosen by the histories before this round, and the planner is then given it too.
  claim if result is not none { is_round_played(old self, round, self) }

  // The switch follows a chain at the routes' cost, which `no_chain_is_cheaper` shows is the least.
  claim if result is some(move) {
    is_chain(@hindsight.routes.direct, move.chain, old @mode, @mode)
      and price_of(move.chain) == @hindsight.routes.cost(old @mode, @mode)
  }

  // Nobody pays for a switch that doesn't make the round's work cheaper. So a round that costs the
  // same everywhere causes none.
  claim if result is some(move)
      and not move.chain.is_empty()
      and round[old @mode] is some(staying) {
    move.work_cost < staying
  }

  // The accounts grow by just what the move costs.
  claim if result is some(move) {
    @spent_on_work == old @spent_on_work + move.work_cost
      and @spent_on_switching == old @spent_on_switching + price_of(move.chain)
      and @switches == old @switches + if move.chain.is_empty() { 0 } else { 1 }
  }

  claim terminates

  mode = try choose(@hindsight, @mode, round)
  work_cost = round[mode] else panic("the chosen mode can serve the round")
  chain = @hindsight.routes.chain(@mode, mode)

  spec past = @hindsight
  @hindsight.record(round)
  proof sum_outgrows_item(past.ending_in, @hindsight.ending_in, @mode)
  proof sum_outgrows_item(past.ending_in, @hindsight.ending_in, mode)
  @walk = proof_only(@walk + [mode])

  @rounds += 1
  if mode != @mode { @switches += 1 }
  @spent_on_work += work_cost
  @spent_on_switching += @hindsight.routes.cost(@mode, mode)
  @mode = mode
  Move { chain, mode, work_cost }
}

// Looks at the cheapest history that ends in the current mode, and serves the round where it does.
// So it leaves only once going elsewhere and coming back would have been cheaper than staying.
//
// A common version adds the cost of the way there instead, which is the same only if prices are
// symmetric. The evidence for a mode never exceeds the cost of the way back from it, so that rule
// can wait for ever when the way there is dearer.
fn choose(hindsight: Hindsight, current: Size, round: [Cost?]) -> Size? {
  proved require round.size == hindsight.routes.mode_count() and current < round.size
  claim (result is not none) == is_servable(round)
  claim if result is some(chosen) {
    is_best_of_first(hindsight, current, round, round.size, chosen)
  }

  var best: Candidate? = none
  for mode, cost in round {
    invariant if best is some(leader) {
      leader.mode < mode
        and is_best_of_first(hindsight, current, round, mode, leader.mode)
        and hindsight.score(round, leader.mode, current) == leader.score
        and price_now(hindsight.routes, current, round, leader.mode) == leader.price
    } else {
      every done in 0..mode { round[done] is none }
    }

    work_cost = cost else continue
    candidate = Candidate {
      mode,
      score: hindsight.cost_via(mode, work_cost, current),
      price: hindsight.routes.cost(current, mode) + work_cost,
    }

    if best is some(rival) and not candidate.beats(rival, current) { continue }
    best = candidate
  }

  best?.mode
}

// A mode that can serve the round. `price` is what choosing it would cost right now.
pub data Candidate { mode: Size, score: Total, price: Total }

pub fn Candidate.beats(self, rival: Candidate, current: Size) -> Bool {
  if @score != rival.score { return @score < rival.score }
  if rival.mode == current { return false }
  @mode == current or @price < rival.price
}

// The rest of this file is for the claims, and is never compiled.

// Claims say `spending` where the code says `spent`. It's the same sum, but can't overflow.
pub spec fn Policy.spending(self) -> Int { @spent_on_work + @spent_on_switching }

// Whether `chosen` has the least score of the first `count` modes. A tie goes to `current`, then to
// the mode that costs least now, and then to the one that's listed first.
pub spec fn is_best_of_first(
  hindsight: Hindsight,
  current: Int,
  round: [Cost?],
  count: Int,
  chosen: Int,
) -> Bool {
  least = hindsight.score(round, chosen, current) else return false
  price = price_now(hindsight.routes, current, round, chosen) else return false
  every mode in 0..count {
    if mode != chosen
        and hindsight.score(round, mode, current) is some(score)
        and price_now(hindsight.routes, current, round, mode) is some(other_price) {
      (least, chosen != current, price, chosen) < (score, mode != current, other_price, mode)
    }
  }
}

// What it costs to switch to a mode and do the round's work there, if it can serve the round.
pub spec fn price_now(routes: Routes, current: Int, round: [Cost?], mode: Int) -> Int? {
  count = routes.mode_count()
  if not (round.size == count and 0 <= current < count and 0 <= mode < count) { return none }
  routes.cost(current, mode) + (try round[mode])
}

// Whether `after` is `before`, once the work function algorithm has played one more round.
pub spec fn is_round_played(before: Policy, round: [Cost?], after: Policy) -> Bool {
  price = price_now(before.hindsight.routes, before.mode, round, after.mode) else return false
  is_best_of_first(before.hindsight, before.mode, round, round.size, after.mode)
    and after.spending() == before.spending() + price
    and after.hindsight.seen == before.hindsight.seen + [round]
    and after.hindsight.start == before.hindsight.start
    and identical(after.hindsight.routes, before.hindsight.routes)
}

// Whether no switch costs more than `skew` times the switch back.
pub spec fn is_skew_at_most(routes: Routes, skew: Int) -> Bool {
  skew >= 1 and every from in 0..routes.mode_count() {
    every to in 0..routes.mode_count() { routes.cost(from, to) <= skew * routes.cost(to, from) }
  }
}

pub spec fn is_every_switch_within(routes: Routes, limit: Int) -> Bool {
  every from in 0..routes.mode_count() {
    every to in 0..routes.mode_count() { routes.cost(from, to) <= limit }
  }
}

// Whatever the prices and the rounds are, the spending stays within a fixed multiple of the
// planner's, plus a constant.
pub proof fn spending_is_bounded(policy: Policy, dearest_switch: Int) {
  spec count = policy.hindsight.routes.mode_count()

  require is_every_switch_within(policy.hindsight.routes, dearest_switch)

  claim policy.spending()
    <= max(count - 1, 1) * (2 * count - 1) * (policy.hindsight.best() + dearest_switch)

  walk_is_bounded(policy.hindsight.routes, policy.walk)
  work_and_way_back_are_bounded(policy, dearest_switch)
}

// The multiple is smaller if the prices aren't too lopsided.
pub proof fn spending_is_bounded_by_skew(policy: Policy, skew: Size, dearest_switch: Int) {
  require is_skew_at_most(policy.hindsight.routes, skew)
  require is_every_switch_within(policy.hindsight.routes, dearest_switch)
  claim policy.spending()
    <= skew * (2 * policy.hindsight.routes.mode_count() - 1)
      * (policy.hindsight.best() + dearest_switch)

  work_and_way_back_are_bounded(policy, dearest_switch)
}

proof fn work_and_way_back_are_bounded(policy: Policy, dearest_switch: Int) {
  require is_every_switch_within(policy.hindsight.routes, dearest_switch)
  claim policy.spent_on_work + way_round_backward(policy.hindsight.routes, policy.walk)
    <= (2 * policy.hindsight.routes.mode_count() - 1) * (policy.hindsight.best() + dearest_switch)

  // Policy's claims bound these by 2n - 1 of the totals, and each of those is under the ceiling.
  totals = policy.hindsight.ending_in
  ceiling = policy.hindsight.best() + dearest_switch
  others_are_bounded(totals, policy.mode, ceiling)
}

proof fn others_are_bounded(totals: [Total], at: Int, ceiling: Int) {
  require 0 <= at < totals.size, every total in totals { total <= ceiling }
  claim totals.sum() - totals[at] <= (totals.size - 1) * ceiling
}

proof fn sum_outgrows_item(before: [Total], after: [Total], at: Int) {
  require before.size == after.size, every i in 0..before.size { before[i] <= after[i] }
  claim before.sum() <= after.sum()
  claim if 0 <= at < before.size { after[at] - before[at] <= after.sum() - before.sum() }

  if before.size > 0 {
    sum_outgrows_item(before[..before.size - 1], after[..after.size - 1], at)
  }
}
