// The work function algorithm, which chooses each round's mode without knowing the later rounds.

import ./costs { Cost, Total }
import ./hindsight { Hindsight }
import ./routes { Link, Routes }

pub type Policy {
  pub readonly hindsight: Hindsight,
  pub readonly mode: Size,
  pub readonly rounds: Int = 0,
  pub readonly switches: Int = 0,
  pub readonly spent_on_work: Total = 0,
  pub readonly spent_on_switching: Total = 0,
}

// What to do in a round: run the chain's conversions, and then work in `mode`.
pub data Move { chain: List<Link>, mode: Size, work_cost: Cost }

pub fn Policy.new(take routes: Routes, start: Size) -> Policy {
  require start < routes.mode_count()

  Policy { hindsight: Hindsight.new(routes, start), mode: start }
}

// Plays a round, given its cost in each mode. If no mode can serve it, returns none and changes
// nothing.
pub fn Policy.play(edit self, round: [Cost?]) -> Move? {
  require round.size == @hindsight.routes.mode_count()

  mode = try choose(@hindsight, @mode, round)
  work_cost = round[mode] else panic("the chosen mode can serve the round")
  chain = @hindsight.routes.chain(@mode, mode)

  @hindsight.record(round)
  @rounds += 1
  if mode != @mode { @switches += 1 }
  @spent_on_work += work_cost
  @spent_on_switching += @hindsight.routes.cost(@mode, mode)
  @mode = mode
  Move { chain, mode, work_cost }
}

// Looks at the cheapest history that ends in the current mode, and serves the round where it does.
// So it leaves only once going elsewhere and coming back would have been cheaper than staying.
//
// The textbook rule adds the cost of the way there instead, which is the same only if prices are
// symmetric. The evidence for a mode never exceeds the cost of the way back from it, so that rule
// can wait for ever when the way there is dearer.
fn choose(hindsight: Hindsight, current: Size, round: [Cost?]) -> Size? {
  var best: Candidate? = none
  for mode, cost in round {
    work_cost = cost else continue
    candidate = Candidate {
      mode,
      score: hindsight.cost_via(mode, work_cost, current),
      price: hindsight.routes.cost(current, mode) + work_cost,
    }

    if best is some(rival) and not candidate.beats(rival, current) { continue }
    best = candidate
  }

  best?.mode
}

// A mode that can serve the round. `price` is what choosing it would cost right now.
data Candidate { mode: Size, score: Total, price: Total }

fn Candidate.beats(self, rival: Candidate, current: Size) -> Bool {
  if @score != rival.score { return @score < rival.score }
  if rival.mode == current { return false }
  @mode == current or @price < rival.price
}
