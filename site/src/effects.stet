// What each deal did to a forecast between two snapshots, in steps that follow the flow chart.
import ./close_rates { CloseRate }
import ./deals { Dollars, Stage }
import ./fates { Move }
import ./flow { Part }
import ./forecast { Forecast, Forecaster }

pub table Step  | label: Str {
  new           | "New deals"
  pulled_in     | "Pulled in"
  grew          | "Grew"
  shrank        | "Shrank"
  won           | "Won"
  changed_stage | "Changed stage"
  pushed        | "Pushed out"
  lost          | "Lost"
  other_deals   | "All other deals"
  close_rates   | "Close rates changed"
  latecomers    | "Usual latecomers"
}

// The steps that one deal can have. The rest are only in the waterfall.
pub const deal_steps: List<Step> = [
  :new, :pulled_in, :grew, :shrank, :won, :changed_stage, :pushed, :lost,
]

// The label in the flow chart that goes with a step.
pub table part_of(step: Step) -> Part? {
  :new           => Part { source: :new }
  :pulled_in     => Part { source: :pulled_in }
  :grew          => Part { source: :grew }
  :shrank        => Part { sink: :shrank }
  :won           => Part { sink: :won }
  :changed_stage => Part { sink: :open }
  :pushed        => Part { sink: :pushed }
  :lost          => Part { sink: :lost }
  else           => none
}

// One forecaster's odds on one Friday. History's are the close rates, in the order of the stages.
pub data Odds { forecaster: Forecaster, close_rates: List<CloseRate> }
  where close_rates.size == Stage.all.size

pub fn odds_of(forecaster: Forecaster, made: Forecast) -> Odds {
  Odds { forecaster, close_rates: made.stages.map(row => row.rate) }
}

fn Odds.worth(self, size: Dollars, stage: Stage) -> Int {
  match @forecaster {
    :team => size * stage.team_percent / 100
    :history => @close_rates[Int(stage)].applied_to(size)
  }
}

// What the deal adds to one step.
pub fn Odds.amount(self, step: Step, move: Move) -> Int {
  (before, after) = (@worth(move.before, move.stage), @worth(move.after, move.stage))
  match step {
    :new if move.origin == :new => before
    :pulled_in if move.origin == :pulled_in => before
    :grew if move.after > move.before => after - before
    :shrank if move.after < move.before => after - before
    :won if move.fate() == :won => move.after - after
    :changed_stage if move.fate() == :open => @worth(move.after, move.final_stage) - after
    :pushed if move.fate() == :pushed => -after
    :lost if move.fate() == :lost => -after
    else => 0
  }
}

pub fn Odds.effect(self, move: Move) -> Int { deal_steps.sum(step => @amount(step, move)) }

pub data Line { key step: Step, amount: Int }

// A deal's own steps, other than those of $0.
pub fn Odds.lines_of(self, move: Move) -> List<Line> {
  deal_steps
    .map(step => Line { step, amount: @amount(step, move) })
    .filter(line => line.amount != 0)
}
