// Tries both forecasts on quarters that have ended.
import ./calendar { Quarter, Snapshot, end_of, same_week_in }
import ./deals { Deal, won_total }
import ./forecast { forecast }

const quarters_shown = 3

pub data Trial { key quarter: Quarter, by_team: Int, by_history: Int, won: Int }

// Quarters are counted from 0, so a quarter's number is how many its forecast could learn from.
pub fn Trial.had_little_history(self) -> Bool { @quarter < 2 }

// How far above the quarter's result history's forecast was. It's negative if that was too low.
pub fn Trial.miss(self) -> Int { @by_history - @won }

pub fn trials_before(deals: [Deal], now: Snapshot) -> List<Trial> {
  // They're the last three quarters that had ended by then, with the newest first.
  claim result.size == min(now.quarter, 3)
  claim every i, trial in result { trial.quarter == now.quarter - 1 - i }
  claim every trial in result { is_fair(trial, deals, now) }

  var trials = List<Trial>()
  for quarter in reverse max(now.quarter - quarters_shown, 0)..now.quarter {
    trials.push(trial_in(quarter, deals, now))
  }

  trials
}

pub fn trial_in(quarter: Quarter, deals: [Deal], now: Snapshot) -> Trial {
  claim result.quarter == quarter and is_fair(result, deals, now)

  made = forecast(deals, same_week_in(quarter, now))
  won = won_total(deals, end_of(quarter))
  Trial { quarter, by_team: made.by_team(), by_history: made.by_history(), won }
}

// A trial has the figures of its own day's forecast, and so has no hindsight either.
spec fn is_fair(trial: Trial, deals: [Deal], now: Snapshot) -> Bool {
  made = forecast(deals, same_week_in(trial.quarter, now))
  trial.by_team == made.by_team()
    and trial.by_history == made.by_history()
    and trial.won == deals.sum(deal => deal.won_amount(end_of(trial.quarter)))
}
