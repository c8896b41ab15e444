// Both forecasts, week by week, against the target, with a band for history's range.
import ./calendar { Snapshot, Span, weeks_in_quarter }
import ./forecast { Forecast }
import ./ranges { Range }
import ./words { roughly }

const million = 1_000_000

table Series | label: Str {
  team       | "The team’s figure"
  history    | "History’s forecast"
  won        | "Won so far"
}

fn Series.amount(self, made: Forecast) -> Int {
  match self {
    :team => made.by_team()
    :history => made.by_history()
    :won => made.won
  }
}

// `ranges` has a place for each of the forecasts.
pub view ForecastChart(forecasts: List<Forecast>, ranges: List<Range?>, span: Span, target: Int) {
  live ceiling = ceiling_over(forecasts, ranges, target)

  <section class="panel" id="forecast">
    <header>
      <hgroup>
        <h2>"Could we have seen it coming?"</h2>
        <p>"Each point forecasts the whole quarter from what was known that Friday."</p>
      </hgroup>
      <ul class="legend">
        for series in Series.all { <li class="keyed tone-{series.name}">{series.label}</li> }
        <li class="keyed band tone-history">"History’s range"</li>
        <li class="keyed dashed">"Target, {roughly(target)}"</li>
      </ul>
    </header>
    <div class="plot">
      <div
        class="span"
        style.left="{across(span.earlier())}%"
        style.right="{100.0 - across(span.later())}%"
      ></div>
      for millions in 0..=@ceiling / million {
        <div class="level" style.top="{down(millions * million, @ceiling)}%">
          <span>
            if millions == 0 { "$0" } else { "${millions}M" }
          </span>
        </div>
      }
      <div class="target" style.top="{down(target, @ceiling)}%"></div>
      for number in 1..=weeks_in_quarter by 2 {
        tick = Snapshot { quarter: span.quarter, number }
        <span class="day" class.minor={number % 4 == 3} style.left="{across(tick)}%">
          {tick.day_name()}
        </span>
      }
      <svg viewBox="0 0 100 100" preserveAspectRatio="none" aria-hidden="true">
        <polygon class="band tone-history" points={band_points(forecasts, ranges, @ceiling)}/>
        for series in Series.all {
          <polyline class="tone-{series.name}" points={points(series, forecasts, @ceiling)}/>
        }
      </svg>
      for i, made in forecasts {
        <WeekMarks made={made} range={ranges[i]} ceiling={@ceiling}/>
      }
    </div>
  </section>
}

view WeekMarks(made: Forecast, range: Range?, ceiling: Int) {
  figures = Series.all.map(series => "{series.name} {roughly(series.amount(made))}")
  ending = if range is some(shown) { ", range {shown.in_brief()}" } else { "" }
  label = "{made.snapshot.day_name()}: {figures.join(", ")}{ending}"

  <div
    class="week"
    style.left="{across(made.snapshot)}%"
    role="img"
    tabindex="0"
    aria-label={label}
    data-tip={label}
  >
    for series in Series.all {
      <span class="tone-{series.name}" style.top="{down(series.amount(made), ceiling)}%"></span>
    }
  </div>
}

// The top of the plot, which is the first whole million with room for all that's drawn.
fn ceiling_over(forecasts: [Forecast], ranges: [Range?], target: Int) -> Int {
  lines = forecasts.map(made => max(made.by_team(), made.by_history())).max() else 0
  band = ranges.filter_map(range => range?.high).max() else 0
  max(max(lines, band), target).ceil_div(million) * million
}

fn points(series: Series, forecasts: [Forecast], ceiling: Int) -> Text {
  forecasts.map(made => point(made.snapshot, series.amount(made), ceiling)).join(" ")
}

// Goes along the high ends and back along the low ones. With no range, both are on history's line.
fn band_points(forecasts: [Forecast], ranges: [Range?], ceiling: Int) -> Text {
  var highs = List<Text>(), lows = List<Text>()
  for i, made in forecasts {
    highs.push(point(made.snapshot, ranges[i]?.high else made.by_history(), ceiling))
    lows.push(point(made.snapshot, ranges[i]?.low else made.by_history(), ceiling))
  }

  (highs + lows.reversed()).join(" ")
}

fn point(snapshot: Snapshot, amount: Int, ceiling: Int) -> Text {
  "{across(snapshot)},{down(amount, ceiling)}"
}

// These two give a place in the plot, as percentages from its top left corner.
fn across(snapshot: Snapshot) -> F64 {
  (100.0 * F64(snapshot.number) / F64(weeks_in_quarter)).round_to(1)
}

fn down(amount: Int, ceiling: Int) -> F64 {
  (100.0 - 100.0 * F64(amount) / F64(ceiling)).round_to(2)
}
