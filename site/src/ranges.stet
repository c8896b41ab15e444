// The range around history's forecast, which shows how far off history has been.
import ./calendar { Snapshot }
import ./deals { Deal }
import ./forecast { Forecast }
import ./trials { Trial, trial_in }
import ./words { roughly }

// `worst` is the quarter that history missed by the most.
pub data Range { low: Int, high: Int, worst: Trial }

// As in "$3.91M to $4.48M".
pub fn Range.in_brief(self) -> Text { "{roughly(@low)} to {roughly(@high)}" }

pub fn range_around(made: Forecast, deals: [Deal]) -> Range? {
  worst = try worst_trial(deals, made.snapshot)
  margin = worst.miss().abs()
  if margin == 0 { return none }
  Range { low: max(made.by_history() - margin, made.won), high: made.by_history() + margin, worst }
}

fn worst_trial(deals: [Deal], now: Snapshot) -> Trial? {
  var worst: Trial? = none
  for quarter in 0..now.quarter {
    trial = trial_in(quarter, deals, now)
    if trial.had_little_history() { continue }
    if worst is some(older) and older.miss().abs() > trial.miss().abs() { continue }
    worst = trial
  }

  worst
}
