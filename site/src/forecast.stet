// Two forecasts of a quarter. Both add what's been won to a share of what's still expected, but one
// takes that share from the team's odds, and the other from history.
import fields
import ./calendar { Snapshot }
import ./close_rates { CloseRate, at_odds, close_rate, record_of }
import ./deals { Deal, Stage, won_total }
import ./hindsight { known_by, sums_ignore_the_future }
import ./latecomers { latecomer_money }

pub table Forecaster | label: Str {
  team               | "The team’s figure"
  history            | "History’s forecast"
}

// `open` is the money that's expected at this stage.
pub data StageForecast { key stage: Stage, open: Int, rate: CloseRate } where open >= 0

pub StageForecast is fields.Fields

pub fn StageForecast.by_team(self) -> Int {
  claim result == at_odds(@open, @stage.team_percent, 100)

  @open * @stage.team_percent / 100
}

pub fn StageForecast.by_history(self) -> Int {
  claim result == at_odds(@open, @rate.won, @rate.seen)

  @rate.applied_to(@open)
}

// `past_latecomers` is what unexpected deals went on to bring in, over all the earlier quarters.
pub data Forecast {
  key snapshot: Snapshot,
  won: Int,
  stages: List<StageForecast>,
  past_latecomers: Int,
} where past_latecomers >= 0

// History allows for as much from latecomers as the average quarter has had.
pub fn Forecast.latecomers(self) -> Int {
  spec quarters = @snapshot.quarter
  claim if quarters > 0 {
    result * quarters <= @past_latecomers < (result + 1) * quarters
  }

  claim 0 <= result <= @past_latecomers

  @past_latecomers / max(@snapshot.quarter, 1)
}

pub fn Forecast.by_team(self) -> Int {
  claim result == @won + @stages.sum(row => at_odds(row.open, row.stage.team_percent, 100))

  // It never forgets money that's been won, and never counts a deal for more than its size.
  claim @won <= result <= @won + @stages.sum(row => row.open)

  @won + @stages.sum(row => row.by_team())
}

pub fn Forecast.by_history(self) -> Int {
  claim result
    == @won + @stages.sum(row => at_odds(row.open, row.rate.won, row.rate.seen)) + @latecomers()

  // It has the same bounds as the team's figure, apart from its allowance.
  claim @won <= result <= @won + @stages.sum(row => row.open) + @latecomers()

  @won + @stages.sum(row => row.by_history()) + @latecomers()
}

pub fn Forecast.figure(self, forecaster: Forecaster) -> Int {
  match forecaster {
    :team => @by_team()
    :history => @by_history()
  }
}

pub fn forecast(deals: [Deal], now: Snapshot) -> Forecast {
  claim result.snapshot == now
  claim if now.number == 0 { result.won == 0 }

  // Each expected dollar is given the odds of just one stage.
  claim result.stages.sum(row => row.open) == deals.sum(deal => deal.expected_amount(now))

  // Every figure can be worked out from records that have had all of the later weeks erased.
  spec known = known_by(deals, now.week())
  claim result.won == known.sum(deal => deal.won_amount(now))
  claim result.past_latecomers == known.sum(deal => latecomer_money(deal, now))
  claim result.stages.map(row => row.stage) == Stage.all
  claim every row in result.stages { comes_from(row, known, now) }

  // Any stage would do here, since this only needs the sums of wins and latecomers, which have
  // none. `forecast_stage` sees to each stage's own sums.
  proof sums_ignore_the_future(deals, :discovery, now)
  proof stages_divide_what_is_expected(deals, now)
  Forecast {
    snapshot: now,
    won: won_total(deals, now),
    stages: Stage.all.map(stage => forecast_stage(deals, stage, now)),
    past_latecomers: deals.sum(deal => latecomer_money(deal, now)),
  }
}

spec fn comes_from(row: StageForecast, deals: [Deal], now: Snapshot) -> Bool {
  row.open == deals.sum(deal => deal.expected_in_stage(row.stage, now))
    and row.rate.seen == deals.sum(deal => record_of(deal, row.stage, now).seen)
    and row.rate.won == deals.sum(deal => record_of(deal, row.stage, now).won)
}

fn forecast_stage(deals: [Deal], stage: Stage, now: Snapshot) -> StageForecast {
  claim result.stage == stage and comes_from(result, known_by(deals, now.week()), now)

  proof sums_ignore_the_future(deals, stage, now)
  open = deals.sum(deal => deal.expected_in_stage(stage, now))
  StageForecast { stage, open, rate: close_rate(deals, stage, now) }
}

proof fn stages_divide_what_is_expected(deals: [Deal], now: Snapshot) {
  claim Stage.all.sum(stage => deals.sum(deal => deal.expected_in_stage(stage, now)))
    == deals.sum(deal => deal.expected_amount(now))

  if deals.size > 0 { stages_divide_what_is_expected(deals[..deals.size - 1], now) }
}
