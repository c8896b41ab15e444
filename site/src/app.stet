import widgets/floating { Placement }
import widgets/tooltips
import ./breakdown { Breakdown }
import ./calendar { Span, quarter_name }
import ./company { invent_deals }
import ./deal_table { DealTable }
import ./deals { Owner, Stage }
import ./effects { odds_of }
import ./fates { Detail, compare }
import ./filters { Delays, Filter }
import ./finding_cards { FindingCards }
import ./flow { Part, Sink, Source }
import ./flow_chart { FlowChart }
import ./forecast { Forecaster }
import ./forecast_chart { ForecastChart }
import ./other_losses { other_losses }
import ./periods { Period, newest_snapshot }
import ./picker { SnapshotPicker }
import ./ranges { weekly_forecasts }
import ./summary { Summary }
import ./track_record { TrackRecord }
import ./waterfall_chart { WaterfallChart }
import ./workings { Workings }

live deals = invent_deals()

// What's been chosen is kept in the address, so a link shows someone else the same thing.
view Page(
  edit quarter: Period = :q4,
  edit from: Int? = none,
  edit to: Int? = none,
  edit source: Source? = none,
  edit sink: Sink? = none,
  edit detail: Detail? = none,
  edit owner: Owner? = none,
  edit stage: Stage? = none,
  edit delays: Delays? = none,
  edit explain: Forecaster = :team,
) at "/" {
  live span = @quarter.span(@from, @to)
  live moves = compare(@deals, @span)
  live left_out = other_losses(@deals, @span)
  live part = Part { source: @source, sink: @sink, detail: @detail }
  live filter = Filter { part: @part, owner: @owner, stage: @stage, delays: @delays }
  live weeks = weekly_forecasts(@deals, newest_snapshot(@quarter.quarter))
  live then = @weeks[@span.earlier().number]
  live now = @weeks[@span.later().number]

  fn pick(picked: Span) {
    (@from, @to) = (picked.earlier().number, picked.later().number)
  }

  fn apply(chosen: Filter) {
    (@source, @sink, @detail) = (chosen.part.source, chosen.part.sink, chosen.part.detail)
    (@owner, @stage, @delays) = (chosen.owner, chosen.stage, chosen.delays)
  }

  <header class="masthead">
    <h1>"Where the Pipeline Went"</h1>
    <nav class="wide-only"><a href="#deals">"Deals"</a><a href="#forecast">"Forecast"</a></nav>
    <div class="segmented" role="group" aria-label="Quarter">
      for period in Period.all {
        <button aria-pressed={period == @quarter} on.click={@quarter = period}>
          {quarter_name(period.quarter)}
        </button>
      }
    </div>
  </header>
  <SnapshotPicker key={@quarter} span={@span} on.pick={pick(value)}/>
  <main>
    <Summary then={@then.forecast} latest={@now} target={@quarter.target}/>
    <div class="pair">
      <FlowChart
        moves={@moves}
        left_out={@left_out}
        span={@span}
        filter={@filter}
        on.pick={apply(@filter.toggle_part(value))}
      />
      <Breakdown moves={@moves} filter={@filter} on.filter={apply(value)}/>
    </div>
    <FindingCards moves={@moves} filter={@filter} on.filter={apply(value)}/>
    <WaterfallChart
      forecaster={edit @explain}
      then={@then.forecast}
      now={@now.forecast}
      moves={@moves}
      filter={@filter}
      on.filter={apply(value)}
    />
    <div class="below-bars">
      <DealTable
        deals={@deals}
        moves={@moves}
        span={@span}
        filter={@filter}
        odds={odds_of(@explain, @then.forecast)}
      />
      <div class="pair">
        <ForecastChart weeks={@weeks} span={@span} target={@quarter.target}/>
        <TrackRecord deals={@deals} now={@span.earlier()}/>
      </div>
      <Workings then={@then} now={@now}/>
      <footer>"The company, its people and its deals are all invented."</footer>
    </div>
  </main>
  <tooltips.Tooltips
    placement={Placement { side: :top, align: :center }}
    popup_class="tip"
    delay={120ms}
  />
}
