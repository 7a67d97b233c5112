// What the worked cases share: two modes, their prices, some rounds, and a way to play them.

import modeswitch { Cost, Decision, Report, Stay, Switcher, Total }

pub type Storage = sparse | dense

// A round's cost when sparse, and when dense.
pub type Round = (Cost?, Cost?)

pub const heavy: Round = (200, 50)
pub const light: Round = (10, 150)
pub const busy: Round = (90, 50)
pub const unservable: Round = (none, none)

// A cost function's own failure.
pub data NoEstimate {}

pub fn cost_in(storage: Storage, round: Round) -> Cost? {
  if storage is :sparse { round.0 } else { round.1 }
}

pub fn conversion_cost(_from: Storage, to: Storage) -> Cost? {
  if to is :dense { 60 } else { 40 }
}

pub fn new_switcher(allowance: Cost = 0, least_stay: Stay = 0) -> Switcher<Storage> {
  Switcher<Storage>.new(Storage.all, :sparse, conversion_cost, allowance, least_stay)
}

pub fn decide(
  edit switcher: Switcher<Storage>,
  round: Round,
  forecast: [Round] = [],
) -> Decision<Storage> {
  if forecast.is_empty() { return switcher.decide(storage => cost_in(storage, round)) }
  switcher.decide_with_forecast(
    storage => cost_in(storage, round),
    forecast.size,
    (index, storage) => cost_in(storage, forecast[index]),
  )
}

// Decides a round and describes it, as in "dense held overruled" or "sparse (cut short: limit)".
pub fn play(edit switcher: Switcher<Storage>, round: Round, forecast: [Round] = []) -> Text {
  decision = decide(edit switcher, round, forecast)
  var words = "{decision.mode}"
  if decision.is_held { words.add(" held") }
  if decision.forecast is not :no_forecast { words.add(" {decision.forecast}") }
  if decision.cut_short is not :no { words.add(" (cut short: {decision.cut_short})") }
  words
}

pub fn play_all(edit switcher: Switcher<Storage>, rounds: [Round]) -> Text {
  rounds.map(round => play(edit switcher, round)).join(", ")
}

// What was spent by the caller, the baseline and the planner.
pub fn totals(report: Report) -> (Total, Total, Total) {
  (report.spent(), report.baseline(), report.hindsight)
}
