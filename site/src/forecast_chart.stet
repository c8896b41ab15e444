// Both forecasts, week by week, against the target, with a band for history's range.
import ./calendar { Snapshot, Span, weeks_in_quarter }
import ./forecast { Forecast, Forecaster }
import ./lengths { percent_beyond, percent_length }
import ./ranges { RangedForecast }
import ./words { roughly }

const million = 1_000_000

// One of the chart's lines.
type Series = figure(Forecaster) | won

const all_series: List<Series> = [:figure(:team), :figure(:history), :won]

fn Series.name(self) -> Text {
  if self is :figure(forecaster) { forecaster.name } else { "won" }
}

fn Series.label(self) -> Text {
  if self is :figure(forecaster) { forecaster.label } else { "Won so far" }
}

fn Series.amount(self, made: Forecast) -> Int {
  if self is :figure(forecaster) { made.figure(forecaster) } else { made.won }
}

pub view ForecastChart(weeks: List<RangedForecast>, span: Span, target: Int) {
  live ceiling = ceiling_over(weeks, target)

  <section class="panel" id="forecast">
    <header>
      <hgroup>
        <h2>"Could we have seen it coming?"</h2>
        <p>"Each point forecasts the whole quarter from what was known that Friday."</p>
      </hgroup>
      <ul class="legend">
        for series in all_series key series {
          <li class="keyed tone-{series.name()}">{series.label()}</li>
        }
        <li class="keyed band tone-history">"History’s range"</li>
        <li class="keyed dashed">"Target, {roughly(target)}"</li>
      </ul>
    </header>
    <div class="plot">
      <div
        class="span"
        style.left="{across(span.earlier())}%"
        style.right="{100.0 - across(span.later())}%"
      ></div>
      for millions in 0..=@ceiling / million {
        <div class="level" style.top="{down(millions * million, @ceiling)}%">
          <span>
            if millions == 0 { "$0" } else { "${millions}M" }
          </span>
        </div>
      }
      <div class="target" style.top="{down(target, @ceiling)}%"></div>
      for number in 1..=weeks_in_quarter by 2 {
        tick = Snapshot { quarter: span.quarter, number }
        <span class="day" class.minor={number % 4 == 3} style.left="{across(tick)}%">
          {tick.day_name()}
        </span>
      }
      <svg viewBox="0 0 100 100" preserveAspectRatio="none" aria-hidden="true">
        <polygon class="band tone-history" points={band_points(weeks, @ceiling)}/>
        for series in all_series key series {
          <polyline class="tone-{series.name()}" points={points(series, weeks, @ceiling)}/>
        }
      </svg>
      for week in weeks key week.forecast.snapshot {
        <WeekMarks week={week} ceiling={@ceiling}/>
      }
    </div>
  </section>
}

view WeekMarks(week: RangedForecast, ceiling: Int) {
  made = week.forecast
  figures = all_series.map(series => "{series.name()} {roughly(series.amount(made))}")
  ending = if week.range is some(range) { ", range {range.in_brief()}" } else { "" }
  label = "{made.snapshot.day_name()}: {figures.join(", ")}{ending}"

  <div
    class="week"
    style.left="{across(made.snapshot)}%"
    role="img"
    tabindex="0"
    aria-label={label}
    data-tip={label}
  >
    for series in all_series key series {
      <span
        class="mark tone-{series.name()}"
        style.top="{down(series.amount(made), ceiling)}%"
      ></span>
    }
  </div>
}

// The top of the plot, which is the first whole million with room for all that's drawn.
fn ceiling_over(weeks: [RangedForecast], target: Int) -> Int {
  lines = weeks.map(week => max(week.forecast.by_team(), week.forecast.by_history())).max() else 0
  band = weeks.filter_map(week => week.range?.high).max() else 0
  max(max(lines, band), target).ceil_div(million) * million
}

fn points(series: Series, weeks: [RangedForecast], ceiling: Int) -> Text {
  weeks.map(week => point(week.forecast.snapshot, series.amount(week.forecast), ceiling)).join(" ")
}

// Goes along the high ends and back along the low ones. With no range, both are on history's line.
fn band_points(weeks: [RangedForecast], ceiling: Int) -> Text {
  var highs = List<Text>(), lows = List<Text>()
  for week in weeks {
    made = week.forecast
    highs.push(point(made.snapshot, week.range?.high else made.by_history(), ceiling))
    lows.push(point(made.snapshot, week.range?.low else made.by_history(), ceiling))
  }

  (highs + lows.reversed()).join(" ")
}

fn point(snapshot: Snapshot, amount: Int, ceiling: Int) -> Text {
  "{across(snapshot)},{down(amount, ceiling)}"
}

// These two give a place in the plot, as percentages from its top left corner.
fn across(snapshot: Snapshot) -> F64 { percent_length(snapshot.number, weeks_in_quarter) }

fn down(amount: Int, ceiling: Int) -> F64 { percent_beyond(amount, ceiling, decimals: 2) }
