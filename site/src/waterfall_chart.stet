// Draws what moved the forecast. The waterfall runs down the page, so that it fits a phone.
import ./clear_button { ClearButton }
import ./effects { Line, Odds, odds_of, part_of }
import ./fates { Move }
import ./filters { Filter }
import ./forecast { Forecast, Forecaster }
import ./lengths { percent_length }
import ./room { Room, fullest_filters }
import ./waterfall { Waterfall, effects_by_owner, waterfall }
import ./words { dollars, signed_dollars }

pub view WaterfallChart(
  edit forecaster: Forecaster,
  then: Forecast,
  now: Forecast,
  moves: List<Move>,
  filter: Filter,
  on.filter: Filter,
) {
  live made = waterfall(@forecaster, then, now, moves, filter)
  live levels = levels_of(@made)
  live scale = scale_around(@levels)

  <section class="panel" id="moved" tabindex="-1">
    <header>
      <hgroup>
        <h2 class="beside-clear">"What moved the forecast"</h2>
        <p>
          "Each deal counts at its stage’s odds, so a win adds only what wasn’t counted on. Click a step to list its deals."
        </p>
      </hgroup>
      <ClearButton class="clear" filter={filter} on.filter={on.filter(value)}/>
      <div class="segmented" role="group" aria-label="Forecast to explain">
        for choice in Forecaster.all {
          <button aria-pressed={choice == @forecaster} on.click={@forecaster = choice}>
            {choice.label}
          </button>
        }
      </div>
    </header>
    <div class="sides">
      <div class="waterfall">
        <Title name="Steps" filter={filter} fullest={fullest_filters}/>
        <ol aria-label="{@forecaster.label}, step by step">
          <FigureRow made={then} forecaster={@forecaster} amount={@made.first} scale={@scale}/>
          for i, line in @made.lines {
            <StepRow
              line={line}
              from={@levels[i]}
              scale={@scale}
              filter={filter}
              on.filter={on.filter(value)}
            />
          }
          <FigureRow made={now} forecaster={@forecaster} amount={@made.second} scale={@scale}/>
        </ol>
        <div class="notes muted">
          if @made.rounding != 0 {
            <p class="rounding">
              <span>"Rounding "</span><span>{signed_dollars(@made.rounding)}</span>
            </p>
          }
          <p aria-hidden="true">"The scale doesn’t start at $0."</p>
        </div>
      </div>
      <Salespeople
        odds={odds_of(@forecaster, then)}
        moves={moves}
        filter={filter}
        on.filter={on.filter(value)}
      />
    </div>
  </section>
}

view FigureRow(made: Forecast, forecaster: Forecaster, amount: Int, scale: Scale) {
  <li class="figure tone-{forecaster.name}">
    <span>"On {made.snapshot.day_name()} "</span>
    <b>{dollars(amount)}</b>
    <Lane from={amount} to={scale.low} scale={scale}/>
  </li>
}

view StepRow(line: Line, from: Int, scale: Scale, filter: Filter, on.filter: Filter) {
  <li class="tone-{line.step.name}">
    if part_of(line.step) is some(part) {
      <button
        class="plain chart-row"
        aria-pressed={part == filter.part}
        on.click={on.filter(filter.toggle_part(part))}
      >
        <Change label={line.step.label} from={from} amount={line.amount} scale={scale}/>
      </button>
    } else {
      <Change label={line.step.label} from={from} amount={line.amount} scale={scale}/>
    }
  </li>
}

view Salespeople(odds: Odds, moves: List<Move>, filter: Filter, on.filter: Filter) {
  live totals = effects_by_owner(odds, moves, filter)
  live scale = scale_with_zero(@totals.map(total => total.amount))

  <div class="salespeople">
    <Title
      name="Whose it was"
      filter={without_owner(filter)}
      fullest={fullest_filters.map(without_owner)}
    />
    <ol aria-label="{odds.forecaster.label}, by salesperson">
      for total in @totals {
        <li class="tone-{odds.forecaster.name}">
          <button
            class="plain chart-row"
            aria-pressed={filter.has(:owner(total.owner))}
            on.click={on.filter(filter.toggle_group(:owner(total.owner)))}
          >
            <Change label={total.owner.label} from={0} amount={total.amount} scale={@scale}/>
          </button>
        </li>
      }
    </ol>
  </div>
}

view Change(label: Str, from: Int, amount: Int, scale: Scale) {
  <span class="label">"{label} "</span>
  <b>{signed_dollars(amount)}</b>
  <Lane from={from} to={from + amount} scale={scale}/>
}

// The full width of the scale, with a bar between two amounts.
view Lane(from: Int, to: Int, scale: Scale) {
  <span class="lane">
    <span
      class="mark bar"
      style.left="{scale.across(min(from, to))}%"
      style.right="{(100.0 - scale.across(max(from, to))).round_to(2)}%"
    ></span>
    <span class="joint" style.left="{scale.across(from)}%"></span>
  </span>
}

// Names what a chart has been narrowed to, and keeps room to name any of `fullest`.
view Title(name: Str, filter: Filter, fullest: List<Filter>) {
  <h3 class="chart-title layers">
    <span>{filter.named_after(name)}</span>
    <Room texts={fullest.map(other => other.named_after(name))}/>
  </h3>
}

fn without_owner(filter: Filter) -> Filter { Filter { ..filter, owner: none } }

// The running total before each step and after the last, and then the second figure.
fn levels_of(made: Waterfall) -> List<Int> {
  var levels: List<Int> = [made.first]
  for i, line in made.lines { levels.push(levels[i] + line.amount) }
  levels + [made.second]
}

// The amounts at a chart's left and right edges.
data Scale { low: Int, high: Int } where low < high

// It starts a little below the lowest level, since from $0 most steps would be too thin to see.
fn scale_around(levels: [Int]) -> Scale {
  (low, high) = extremes(levels)
  Scale { low: low - (high - low) / 5 - 1, high }
}

fn scale_with_zero(amounts: [Int]) -> Scale {
  (low, high) = extremes(amounts)
  Scale { low: min(low, -1), high: max(high, 1) }
}

fn extremes(amounts: [Int]) -> (Int, Int) {
  (some(low), some(high)) = (amounts.min(), amounts.max()) else panic("there's nothing to draw")
  (low, high)
}

fn Scale.across(self, amount: Int) -> F64 {
  percent_length(amount - @low, @high - @low, decimals: 2)
}
