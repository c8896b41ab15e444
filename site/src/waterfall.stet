// The steps from one Friday's forecast to another's, and whose they were.
import ./close_rates { at_odds }
import ./deals { Owner, Stage }
import ./effects { Line, Odds, Step, amount_of, deal_steps, effect_of, odds_of, worth_of }
import ./fates { Move }
import ./filters { Filter }
import ./forecast { Forecast, Forecaster }

// A forecast is rounded stage by stage, and a step deal by deal. `rounding` is what that leaves
// over.
pub data Waterfall { first: Int, lines: List<Line>, rounding: Int, second: Int }

// Says whether a salesperson, a stage or postponements are chosen. Part of the flow chart doesn't
// narrow the steps.
spec fn is_narrowed(filter: Filter) -> Bool {
  filter.owner is not none or filter.stage is not none or filter.delays is not none
}

// What the deals that pass the small charts add to one step.
spec fn step_total(step: Step, odds: Odds, moves: [Move], filter: Filter) -> Int {
  moves.sum(move => if filter.keeps(move) { amount_of(step, move, odds) } else { 0 })
}

spec fn others_total(odds: Odds, moves: [Move], filter: Filter) -> Int {
  moves.sum(move => if filter.keeps(move) { 0 } else { effect_of(move, odds) })
}

// What's been won, plus each stage's expected money at these odds.
pub spec fn valued_at(odds: Odds, made: Forecast) -> Int {
  made.won + made.stages.sum(row => worth_of(row.open, row.stage, odds))
}

pub fn waterfall(
  forecaster: Forecaster,
  then: Forecast,
  now: Forecast,
  moves: [Move],
  filter: Filter,
) -> Waterfall {
  require then.stages.map(row => row.stage) == Stage.all

  spec odds = odds_of(forecaster, then)
  claim result.first == if forecaster == :team { then.by_team() } else { then.by_history() }
  claim result.second == if forecaster == :team { now.by_team() } else { now.by_history() }
  claim result.first + result.lines.sum(line => line.amount) + result.rounding == result.second

  // Every step is there and in order, even at $0.
  claim result.lines.map(line => line.step) == Step.all.filter(step => match step {
    :other_deals => is_narrowed(filter)
    :close_rates | :latecomers => forecaster == :history
    else => true
  })

  claim every line in result.lines {
    line.amount == match line.step {
      :other_deals => others_total(odds, moves, filter)
      :close_rates => now.stages.sum(row => at_odds(row.open, row.rate.won, row.rate.seen))
        - now.stages.sum(row => worth_of(row.open, row.stage, odds))
      :latecomers => now.latecomers() - then.latecomers()
      else => step_total(line.step, odds, moves, filter)
    }
  }

  // No click changes Rounding, and rounding.stet proves that it's small.
  claim result.rounding
    == valued_at(odds, now) - valued_at(odds, then) - moves.sum(move => effect_of(move, odds))

  first_odds = odds_of(forecaster, then)
  var lines = deal_lines(first_odds, moves, filter)
  if forecaster == :history {
    lines.push(Line { step: :close_rates, amount: change_in_rates(first_odds, now) })
    lines.push(Line { step: :latecomers, amount: now.latecomers() - then.latecomers() })
  }

  (first, second) = (then.figure(forecaster), now.figure(forecaster))
  prove first == valued_at(odds, then) + if forecaster == :history { then.latecomers() } else { 0 }
  prove if forecaster == :team { second == valued_at(odds, now) }
  prove lines.sum(line => line.amount) - moves.sum(move => effect_of(move, odds))
    == if forecaster == :history { second - valued_at(odds, now) - then.latecomers() } else { 0 }
  Waterfall { first, lines, rounding: second - first - lines.sum(line => line.amount), second }
}

fn deal_lines(odds: Odds, moves: [Move], filter: Filter) -> List<Line> {
  claim result.map(line => line.step)
    == if is_narrowed(filter) { deal_steps + [Step.other_deals] } else { deal_steps }

  claim every line in result {
    line.amount
      == if line.step == :other_deals {
        others_total(odds, moves, filter)
      } else {
        step_total(line.step, odds, moves, filter)
      }
  }

  claim result.sum(line => line.amount) == moves.sum(move => effect_of(move, odds))

  proof steps_divide_the_effects(odds, moves, filter)
  var lines = deal_steps.map(step => Line { step, amount: add_up(step, odds, moves, filter) })
  if not filter.groups().is_empty() {
    rest = moves.sum(move => if filter.keeps(move) { 0 } else { odds.effect(move) })
    lines.push(Line { step: :other_deals, amount: rest })
  }

  lines
}

fn add_up(step: Step, odds: Odds, moves: [Move], filter: Filter) -> Int {
  claim result == step_total(step, odds, moves, filter)

  moves.sum(move => if filter.keeps(move) { odds.amount(step, move) } else { 0 })
}

proof fn steps_divide_the_effects(odds: Odds, moves: [Move], filter: Filter) {
  claim deal_steps.sum(step => step_total(step, odds, moves, filter))
      + others_total(odds, moves, filter)
    == moves.sum(move => effect_of(move, odds))
  claim if not is_narrowed(filter) { others_total(odds, moves, filter) == 0 }

  if moves.size > 0 {
    steps_divide_the_effects(odds, moves[..moves.size - 1], filter)
  }
}

fn change_in_rates(first_odds: Odds, now: Forecast) -> Int {
  claim result
    == now.stages.sum(row => at_odds(row.open, row.rate.won, row.rate.seen))
      - now.stages.sum(row => worth_of(row.open, row.stage, first_odds))

  now.stages.sum(row => row.by_history())
    - now.stages.sum(row => first_odds.worth(row.open, row.stage))
}

pub data OwnerEffect { key owner: Owner, amount: Int }

pub fn effects_by_owner(odds: Odds, moves: [Move], filter: Filter) -> List<OwnerEffect> {
  claim every owner: Owner { result.count(total => total.owner == owner) == 1 }

  // Nobody answers for another's deal, and only a stage or postponements leave out their own.
  spec narrowing = Filter { stage: filter.stage, delays: filter.delays }
  claim every total in result {
    total.amount == moves.sum(move => if move.owner == total.owner and narrowing.keeps(move) {
      effect_of(move, odds)
    } else {
      0
    })
  }

  claim every i in 1..result.size {
    (result[i - 1].amount, result[i - 1].owner.label) <= (result[i].amount, result[i].owner.label)
  }

  totals = Owner.all.map(owner => OwnerEffect {
    owner,
    amount: moves.sum(move => if Filter { ..filter, owner }.keeps(move) {
      odds.effect(move)
    } else {
      0
    }),
  })

  totals.sorted_by(total => (total.amount, total.owner.label))
}
