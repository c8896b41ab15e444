// Both forecasts, week by week, against the target.
import ./calendar { Snapshot, Span, weeks_in_quarter }
import ./forecast { Forecast }
import ./words { roughly }

const million = 1_000_000

table Series | label: Str {
  team       | "The team’s figure"
  history    | "History’s forecast"
  won        | "Won so far"
}

fn Series.amount(self, made: Forecast) -> Int {
  match self {
    :team => made.by_team()
    :history => made.by_history()
    :won => made.won
  }
}

pub view ForecastChart(forecasts: List<Forecast>, span: Span, target: Int) {
  live highest = forecasts.map(made => max(made.by_team(), made.by_history())).max() else 0
  live ceiling = max(@highest, target).ceil_div(million) * million

  <section class="panel" id="forecast">
    <header>
      <hgroup>
        <h2>"Could we have seen it coming?"</h2>
        <p>"Each point forecasts the whole quarter from what was known that Friday."</p>
      </hgroup>
      <ul class="legend">
        for series in Series.all { <li class="keyed tone-{series.name}">{series.label}</li> }
        <li class="keyed dashed">"Target, {roughly(target)}"</li>
      </ul>
    </header>
    <div class="plot">
      <div
        class="span"
        style.left="{across(span.earlier())}%"
        style.right="{100.0 - across(span.later())}%"
      ></div>
      for millions in 0..=@ceiling / million {
        <div class="level" style.top="{down(millions * million, @ceiling)}%">
          <span>
            if millions == 0 { "$0" } else { "${millions}M" }
          </span>
        </div>
      }
      <div class="target" style.top="{down(target, @ceiling)}%"></div>
      for number in 1..=weeks_in_quarter by 2 {
        tick = Snapshot { quarter: span.quarter, number }
        <span class="day" class.minor={number % 4 == 3} style.left="{across(tick)}%">
          {tick.day_name()}
        </span>
      }
      <svg viewBox="0 0 100 100" preserveAspectRatio="none" aria-hidden="true">
        for series in Series.all {
          <polyline class="tone-{series.name}" points={points(series, forecasts, @ceiling)}/>
        }
      </svg>
      for made in forecasts { <WeekMarks made={made} ceiling={@ceiling}/> }
    </div>
  </section>
}

view WeekMarks(made: Forecast, ceiling: Int) {
  figures = Series.all.map(series => "{series.name} {roughly(series.amount(made))}")
  label = "{made.snapshot.day_name()}: {figures.join(", ")}"

  <div
    class="week"
    style.left="{across(made.snapshot)}%"
    role="img"
    tabindex="0"
    aria-label={label}
    data-tip={label}
  >
    for series in Series.all {
      <span class="tone-{series.name}" style.top="{down(series.amount(made), ceiling)}%"></span>
    }
  </div>
}

fn points(series: Series, forecasts: [Forecast], ceiling: Int) -> Text {
  forecasts.map(made => "{across(made.snapshot)},{down(series.amount(made), ceiling)}").join(" ")
}

// These two give a place in the plot, as percentages from its top left corner.
fn across(snapshot: Snapshot) -> F64 {
  (100.0 * F64(snapshot.number) / F64(weeks_in_quarter)).round_to(1)
}

fn down(amount: Int, ceiling: Int) -> F64 {
  (100.0 - 100.0 * F64(amount) / F64(ceiling)).round_to(2)
}
