import ./examples

// Discovery has no history, and Contract has done worse than Proposal.
fn odds_by(forecaster: Forecaster) -> Odds {
  records = [(0, 0), (1, 3), (2, 3), (1, 2)]
  Odds { forecaster, close_rates: records.map(((won, seen)) => CloseRate { won, seen }) }
}

fn story(forecaster: Forecaster, move: Move) -> Text {
  odds = odds_by(forecaster)
  steps = deal_steps.filter(step => odds.amount(step, move) != 0)
  steps.map(step => "{step.name} {odds.amount(step, move)}, ").join("")
    + "effect {odds.effect(move)}"
}

test "a deal is resized at its starting stage, and meets its fate at its final size" {
  (move, ending) = each(
    (examples.move(200, :late, 100, final_stage: :contract), "won 65, effect 30"),
    (examples.move(200, :advanced, 100, final_stage: :contract), "changed_stage 50, effect 15"),
    (examples.move(200, :further, 100, final_stage: :contract), "pushed -35, effect -70"),
    (examples.move(200, :price, 100, final_stage: :contract), "lost -35, effect -70"),
  )
  expect story(:team, move) == "shrank -35, {ending}"
}

test "a deal that came and went has steps, and no effect" {
  expect story(:team, examples.move(100, :rival, 300, origin: :new))
    == "new 35, grew 70, lost -105, effect 0"
  expect story(:team, examples.move(100, :next_quarter, 100, origin: :pulled_in))
    == "pulled_in 35, pushed -35, effect 0"
}

test "each worth is rounded down before one is taken from another" {
  expect story(:history, examples.move(2, :stalled, 3)) == "grew 1, effect 1"
  expect story(:history, examples.move(5, :stalled, 3)) == "effect 0"
}

test "a change of stage can lower a forecast, whichever way the deal moved" {
  expect story(:team, examples.move(100, :stalled, 100, stage: :contract))
    == "changed_stage -50, effect -50"
  expect story(:history, examples.move(60, :advanced, 60, stage: :proposal, final_stage: :contract))
    == "changed_stage -10, effect -10"
}

test "with no history a deal is worth nothing, so all of a win is news" {
  expect story(:history, examples.move(50, :on_time, 80, origin: :new, stage: :discovery))
    == "won 80, effect 80"
}
