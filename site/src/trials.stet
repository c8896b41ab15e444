// Tries both forecasts on quarters that have ended.
import ./calendar { Quarter, Week, last_week, quarter_of, same_week_in }
import ./deals { Deal, won_total }
import ./forecast { forecast }

const quarters_shown = 3

pub data Trial { key quarter: Quarter, by_team: Int, by_history: Int, won: Int }

pub fn trials_before(deals: [Deal], week: Week) -> List<Trial> {
  // They're the last three quarters that had ended by then, with the newest first.
  claim result.size == min(quarter_of(week), 3)
  claim every i, trial in result { trial.quarter == quarter_of(week) - 1 - i }
  claim every trial in result { is_fair(trial, deals, week) }

  var trials = List<Trial>()
  for quarter in reverse max(quarter_of(week) - quarters_shown, 0)..quarter_of(week) {
    made = forecast(deals, same_week_in(quarter, week))
    won = won_total(deals, last_week(quarter))
    trials.push(Trial { quarter, by_team: made.by_team(), by_history: made.by_history(), won })
  }

  trials
}

// A trial has the figures of its own day's forecast, and so has no hindsight either.
spec fn is_fair(trial: Trial, deals: [Deal], week: Week) -> Bool {
  made = forecast(deals, same_week_in(trial.quarter, week))
  trial.by_team == made.by_team()
    and trial.by_history == made.by_history()
    and trial.won == deals.sum(deal => deal.won_amount(last_week(trial.quarter)))
}
