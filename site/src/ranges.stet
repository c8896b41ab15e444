// The range around history's forecast, which shows how far off history has been.
import ./calendar { Quarter, Snapshot, end_of, last_week, same_week_in }
import ./deals { Deal }
import ./forecast { Forecast, forecast }
import ./trials { Trial, trial_in }
import ./words { roughly }

// `worst` is the quarter that history missed by the most.
pub data Range { low: Int, high: Int, worst: Trial }

// As in "$3.91M to $4.48M".
pub fn Range.in_brief(self) -> Text { "{roughly(@low)} to {roughly(@high)}" }

// One Friday's forecast, with the range that's around it.
pub data RangedForecast { forecast: Forecast, range: Range? }

// A quarter's forecasts from week 0 to `newest`. Each is at its own week's number.
pub fn weekly_forecasts(deals: [Deal], newest: Snapshot) -> List<RangedForecast> {
  claim result.size == newest.number + 1
  claim every number, week in result {
    week.forecast == forecast(deals, Snapshot { quarter: newest.quarter, number })
      and week.range == range_around(week.forecast, deals)
  }

  List.filled_by(newest.number + 1, number => {
    made = forecast(deals, Snapshot { quarter: newest.quarter, number })
    RangedForecast { forecast: made, range: range_around(made, deals) }
  })
}

fn range_around(made: Forecast, deals: [Deal]) -> Range? {
  spec now = made.snapshot
  claim (result is none) == every quarter in 2..now.quarter { miss_in(quarter, deals, now) == 0 }
  claim if result is some(range) { is_worst(range.worst, now.quarter, deals, now) }
  claim if result is some(range) {
    range.high == made.by_history() + range.worst.miss().abs()
      and range.low == max(made.by_history() - range.worst.miss().abs(), made.won)
  }

  // It always contains history's forecast, and never puts money that's been won in doubt.
  claim if result is some(range) { made.won <= range.low <= made.by_history() <= range.high }

  // It never rests on a quarter whose end was still to come.
  claim if result is some(range) { last_week(range.worst.quarter) <= now.week() }

  worst = try worst_trial(deals, made.snapshot)
  margin = worst.miss().abs()
  if margin == 0 { return none }
  Range { low: max(made.by_history() - margin, made.won), high: made.by_history() + margin, worst }
}

fn worst_trial(deals: [Deal], now: Snapshot) -> Trial? {
  claim if result is some(trial) {
    is_worst(trial, now.quarter, deals, now)
  } else {
    now.quarter <= 2
  }

  var worst: Trial? = none
  for quarter in 0..now.quarter {
    invariant if worst is some(so_far) {
      is_worst(so_far, quarter, deals, now)
    } else {
      quarter <= 2
    }

    trial = trial_in(quarter, deals, now)
    if trial.had_little_history() { continue }
    if worst is some(older) and older.miss().abs() > trial.miss().abs() { continue }
    worst = trial
  }

  worst
}

// History's forecast in the same week of a quarter, less what that quarter won in the end.
spec fn miss_in(quarter: Quarter, deals: [Deal], now: Snapshot) -> Int {
  forecast(deals, same_week_in(quarter, now)).by_history()
    - deals.sum(deal => deal.won_amount(end_of(quarter)))
}

// Of the quarters before `limit`, no older one missed by more, and no newer one by as much. The
// first two had little history, and don't count.
spec fn is_worst(trial: Trial, limit: Int, deals: [Deal], now: Snapshot) -> Bool {
  size = trial.miss().abs()
  2 <= trial.quarter < limit
    and trial.miss() == miss_in(trial.quarter, deals, now)
    and every older in 2..trial.quarter { miss_in(older, deals, now).abs() <= size }
    and every newer in trial.quarter + 1..limit { miss_in(newer, deals, now).abs() < size }
}
