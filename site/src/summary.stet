// The headline, and the quarter's main figures.
import ./forecast { Forecast, Forecaster }
import ./ranges { Range, RangedForecast }
import ./words { percent, roughly }

pub view Summary(then: Forecast, latest: RangedForecast, target: Int) {
  live now = latest.forecast

  <div class="summary">
    <hgroup>
      <h2>{headline(then, @now)}</h2>
      <p>
        "On {then.snapshot.day_name()} the quarter looked {against_target(then, target)}."
        if @now.snapshot != then.snapshot {
          " By {@now.snapshot.day_name()} it was {against_target(@now, target)}."
        }
      </p>
    </hgroup>
    <dl>
      <Figure
        class="tone-won"
        label="Won by {@now.snapshot.day_name()}"
        data-tip="Everything signed since the quarter began"
        amount={@now.won}
      >
        "{percent(@now.won, target)} of the {roughly(target)} target"
      </Figure>
      <Figure
        class="tone-team"
        label={Forecaster.team.label}
        data-tip="What’s won, plus each expected deal at the team’s odds for its stage"
        amount={@now.by_team()}
      >
        "{roughly(then.by_team())} on {then.snapshot.day_name()}"
      </Figure>
      <Figure
        class="tone-history"
        label={Forecaster.history.label}
        data-tip="What’s won, plus each expected deal at its stage’s real close rate, plus the usual latecomers"
        amount={@now.by_history()}
        range={latest.range}
      >
        "{roughly(then.by_history())} on {then.snapshot.day_name()}"
      </Figure>
    </dl>
  </div>
}

view Figure(label: Str, amount: Int, range: Range? = none, children: view(), ...div) {
  <div tabindex="0" ...>
    <dt class="keyed">{label}</dt>
    <dd class="figure">{roughly(amount)}</dd>
    if range is some(shown) { <dd class="range">"Range {shown.in_brief()}"</dd> }
    <dd>children()</dd>
  </div>
}

fn headline(then: Forecast, now: Forecast) -> Text {
  if now.snapshot == then.snapshot { return "Pick two different weeks to see what changed" }
  weeks = (now.snapshot.number - then.snapshot.number).with_noun("week", "weeks")
  change = now.by_team() - then.by_team()
  figure = Forecaster.team.label
  if change == 0 { return "{figure} held for {weeks}" }
  "{figure} {if change < 0 { "fell" } else { "rose" }} {roughly(change.abs())} in {weeks}"
}

fn against_target(made: Forecast, target: Int) -> Text {
  spare = made.by_team() - target
  side = if spare < 0 { "short of" } else { "above" }
  "{roughly(spare.abs())} {side} target"
}
