import ./calendar { Span, first_week, quarter_name, week_number }
import ./company { Period, invent_deals, newest_week }
import ./fates { compare }
import ./flow_chart { FlowChart }
import ./forecast { forecast }
import ./picker { SnapshotPicker }
import ./summary { Summary }

live deals = invent_deals()

// What's been chosen is kept in the address, so a link shows someone else the same thing.
view Page(edit quarter: Period = :q4, edit from: Int? = none, edit to: Int? = none) at "/" {
  live span = @quarter.span(@from, @to)
  live moves = compare(@deals, @span)
  live start = first_week(@quarter.quarter)
  live forecasts =
    List.filled_by(newest_week(@quarter.quarter) - @start + 1, i => forecast(@deals, @start + i))
  live then = @forecasts[@span.from - @start]
  live now = @forecasts[@span.to - @start]

  fn pick(picked: Span) {
    (@from, @to) = (week_number(picked.from), week_number(picked.to))
  }

  <header class="masthead">
    <h1>"Where the Pipeline Went"</h1>
    <div class="segmented" role="group" aria-label="Quarter">
      for period in Period.all {
        <button aria-pressed={period == @quarter} on.click={@quarter = period}>
          {quarter_name(period.quarter)}
        </button>
      }
    </div>
  </header>
  <SnapshotPicker key={@quarter} span={@span} on.pick={pick(value)}/>
  <main>
    <Summary then={@then} now={@now} target={@quarter.target}/>
    <section class="panel">
      <header>
        <hgroup>
          <h2>"Where the money went"</h2>
          <p>"Every deal that was due this quarter, at its full size."</p>
        </hgroup>
      </header>
      <FlowChart moves={@moves} span={@span}/>
    </section>
    <footer>"The company, its people and its deals are all invented."</footer>
  </main>
}
