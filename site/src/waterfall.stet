// The steps from one Friday's forecast to another's, and whose they were.
import ./deals { Owner }
import ./effects { Line, Odds, deal_steps, odds_of }
import ./fates { Move }
import ./filters { Filter }
import ./forecast { Forecast, Forecaster }

// A forecast is rounded stage by stage, and a step deal by deal. `rounding` is what that leaves
// over.
pub data Waterfall { first: Int, lines: List<Line>, rounding: Int, second: Int }

pub fn waterfall(
  forecaster: Forecaster,
  then: Forecast,
  now: Forecast,
  moves: [Move],
  filter: Filter,
) -> Waterfall {
  var lines = deal_lines(odds_of(forecaster, then), moves, filter)
  if forecaster == :history {
    lines.push(Line { step: :close_rates, amount: change_in_rates(then, now) })
    lines.push(Line { step: :latecomers, amount: now.latecomers() - then.latecomers() })
  }

  (first, second) = (then.figure(forecaster), now.figure(forecaster))
  Waterfall { first, lines, rounding: second - first - lines.sum(line => line.amount), second }
}

fn deal_lines(odds: Odds, moves: [Move], filter: Filter) -> List<Line> {
  var lines = deal_steps.map(step => Line {
    step,
    amount: moves.sum(move => if filter.keeps(move) { odds.amount(step, move) } else { 0 }),
  })

  if not filter.groups().is_empty() {
    rest = moves.sum(move => if filter.keeps(move) { 0 } else { odds.effect(move) })
    lines.push(Line { step: :other_deals, amount: rest })
  }

  lines
}

fn change_in_rates(then: Forecast, now: Forecast) -> Int {
  now.stages.sum(row => row.by_history() - then.stages[Int(row.stage)].rate.applied_to(row.open))
}

pub data OwnerEffect { key owner: Owner, amount: Int }

pub fn effects_by_owner(odds: Odds, moves: [Move], filter: Filter) -> List<OwnerEffect> {
  totals = Owner.all.map(owner => OwnerEffect {
    owner,
    amount: moves.sum(move => if Filter { ..filter, owner }.keeps(move) {
      odds.effect(move)
    } else {
      0
    }),
  })

  totals.sorted_by(total => (total.amount, total.owner.label))
}
