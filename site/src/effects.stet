// What each deal did to a forecast between two snapshots, in steps that follow the flow chart.
import ./close_rates { CloseRate, at_odds }
import ./deals { Dollars, Stage }
import ./fates { Move }
import ./flow { Part }
import ./forecast { Forecast, Forecaster }

pub table Step  | label: Str {
  new           | "New deals"
  pulled_in     | "Pulled in"
  grew          | "Grew"
  shrank        | "Shrank"
  won           | "Won"
  changed_stage | "Changed stage"
  pushed        | "Pushed out"
  lost          | "Lost"
  other_deals   | "All other deals"
  close_rates   | "Close rates changed"
  latecomers    | "Usual latecomers"
}

// The steps that one deal can have. The rest are only in the waterfall.
pub const deal_steps: List<Step> = [
  :new, :pulled_in, :grew, :shrank, :won, :changed_stage, :pushed, :lost,
]

// The label in the flow chart that goes with a step.
pub table part_of(step: Step) -> Part? {
  :new           => Part { source: :new }
  :pulled_in     => Part { source: :pulled_in }
  :grew          => Part { source: :grew }
  :shrank        => Part { sink: :shrank }
  :won           => Part { sink: :won }
  :changed_stage => Part { sink: :open }
  :pushed        => Part { sink: :pushed }
  :lost          => Part { sink: :lost }
  else           => none
}

// One forecaster's odds on one Friday. History's are the close rates, in the order of the stages.
pub data Odds { forecaster: Forecaster, close_rates: List<CloseRate> }
  where close_rates.size == Stage.all.size

pub fn odds_of(forecaster: Forecaster, made: Forecast) -> Odds {
  require made.stages.map(row => row.stage) == Stage.all
  claim result.forecaster == forecaster
  claim every row in made.stages { result.close_rates[Int(row.stage)] == row.rate }

  Odds { forecaster, close_rates: made.stages.map(row => row.rate) }
}

pub spec fn worth_of(size: Int, stage: Stage, odds: Odds) -> Int {
  rate = odds.close_rates[Int(stage)]
  if odds.forecaster == :team {
    at_odds(size, stage.team_percent, 100)
  } else {
    at_odds(size, rate.won, rate.seen)
  }
}

// README.md's table of steps. Here a deal is under a step if it's under that label in the flow
// chart.
pub spec fn amount_of(step: Step, move: Move, odds: Odds) -> Int {
  part = part_of(step) else return 0
  if part.share(move) == 0 { return 0 }
  (start, end) = (worth_of(move.before, move.stage, odds), worth_of(move.after, move.stage, odds))
  match step {
    :new | :pulled_in => start
    :grew | :shrank => end - start
    :won => move.after - end
    :changed_stage => worth_of(move.after, move.final_stage, odds) - end
    else => -end
  }
}

// What the deal counts for in the second forecast, less what it counted for in the first.
pub spec fn effect_of(move: Move, odds: Odds) -> Int {
  start = if move.origin == :expected { worth_of(move.before, move.stage, odds) } else { 0 }
  match move.fate() {
    :won => move.after - start
    :open => worth_of(move.after, move.final_stage, odds) - start
    else => -start
  }
}

pub fn Odds.worth(self, size: Dollars, stage: Stage) -> Int {
  claim result == worth_of(size, stage, self) and 0 <= result <= size

  match @forecaster {
    :team => size * stage.team_percent / 100
    :history => @close_rates[Int(stage)].applied_to(size)
  }
}

// What the deal adds to one step.
pub fn Odds.amount(self, step: Step, move: Move) -> Int {
  claim result == amount_of(step, move, self)

  // Good news never lowers a forecast, and bad news never raises it.
  claim if step is :new | :pulled_in | :grew | :won { result >= 0 }
  claim if step is :shrank | :pushed | :lost { result <= 0 }

  (before, after) = (@worth(move.before, move.stage), @worth(move.after, move.stage))
  match step {
    :new if move.origin == :new => before
    :pulled_in if move.origin == :pulled_in => before
    :grew if move.after > move.before => after - before
    :shrank if move.after < move.before => after - before
    :won if move.fate() == :won => move.after - after
    :changed_stage if move.fate() == :open => @worth(move.after, move.final_stage) - after
    :pushed if move.fate() == :pushed => -after
    :lost if move.fate() == :lost => -after
    else => 0
  }
}

pub fn Odds.effect(self, move: Move) -> Int {
  claim result == deal_steps.sum(step => amount_of(step, move, self))
  claim result == effect_of(move, self)

  // No deal is blamed for more than it started with, or credited with more than it ended with.
  claim -move.before <= result <= move.after

  deal_steps.sum(step => @amount(step, move))
}

pub data Line { key step: Step, amount: Int }

// A deal's own steps, other than those of $0.
pub fn Odds.lines_of(self, move: Move) -> List<Line> {
  claim result.map(line => line.step) == deal_steps.filter(step => amount_of(step, move, self) != 0)
  claim every line in result { line.amount == amount_of(line.step, move, self) }
  claim result.sum(line => line.amount) == effect_of(move, self)

  deal_steps
    .map(step => Line { step, amount: @amount(step, move) })
    .filter(line => line.amount != 0)
}

// A deal adds nothing to any fate but the one that it has in the flow chart.
pub proof fn each_deal_has_one_fate(move: Move, odds: Odds) {
  claim move.fate() == :won or amount_of(:won, move, odds) == 0
  claim move.fate() == :open or amount_of(:changed_stage, move, odds) == 0
  claim move.fate() == :pushed or amount_of(:pushed, move, odds) == 0
  claim move.fate() == :lost or amount_of(:lost, move, odds) == 0
}
