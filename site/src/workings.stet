// The arithmetic behind both forecasts, stage by stage.
import fields
import extra/data_table { column }
import widgets/tabs
import ./calendar { Snapshot, quarter_name }
import ./close_rates { CloseRate }
import ./forecast { Forecast, StageForecast }
import ./ranges { Range, RangedForecast }
import ./words { dollars, percent }

// Which of the two Fridays the workings are for.
type Friday = earlier | later

fn Friday.pick(self, then: RangedForecast, now: RangedForecast) -> RangedForecast {
  if self == :earlier { then } else { now }
}

// A row is for one stage, for an amount that's added to the stages, or for the total of all those.
type RowKind = stage(StageForecast) | addition | total
data Row { name: Text, kind: RowKind, by_team: Int, by_history: Int }

RowKind is fields.Fields
Row is fields.Fields

fn rows_of(made: Forecast) -> List<Row> {
  stages = made.stages.map(row => Row {
    name: row.stage.label,
    kind: :stage(row),
    by_team: row.by_team(),
    by_history: row.by_history(),
  })

  stages + [
    Row { name: "Usual latecomers", kind: :addition, by_team: 0, by_history: made.latecomers() },
    Row { name: "Already won", kind: :addition, by_team: made.won, by_history: made.won },
    Row { name: "Forecast", kind: :total, by_team: made.by_team(), by_history: made.by_history() },
  ]
}

pub view Workings(then: RangedForecast, now: RangedForecast) {
  var shown = Friday.earlier
  live chosen = @shown.pick(then, now)
  live made = @chosen.forecast

  <section class="panel workings">
    <header>
      <hgroup>
        <h2>"Why the forecasts differ"</h2>
        <p>
          "The team gives each stage fixed odds. History looks at week {@made.snapshot.number} of "
          "the {@made.snapshot.quarter} earlier quarters, and counts the expected deals that were won "
          "by the quarter’s end. It adds the average that came in later from deals nobody expected."
        </p>
      </hgroup>
      <tabs.Tabs
        id="workings"
        aria-label="Date of the forecast"
        items={Friday.all}
        selected={@shown}
        on.select={@shown = value}
      >
        view label(friday) {
          "As of {friday.pick(then, now).forecast.snapshot.day_name()}"
        }
      </tabs.Tabs>
    </header>
    <tabs.Panel id="workings">
      <StageTable made={@made}/>
      if @chosen.range is some(range) { <p class="range">{describe(range, @made.snapshot)}</p> }
    </tabs.Panel>
  </section>
}

view StageTable(made: Forecast) {
  live columns = [
    column("name", "Stage", sortable: false),
    column("open", "Expected", numeric: true, has_data: false),
    column("odds", "Odds of closing this quarter", cell_class: "odds-cell", has_data: false),
    column("record", "Really won", numeric: true, has_data: false),
    column("by_history", "By history", sortable: false),
    column("by_team", "By the team", sortable: false),
  ]
  live table = data_table.table(rows_of(made), row => row.name, @columns)

  <data_table.Table table={@table} label="Forecast by stage">
    view cell(row, field) {
      match (field, row.kind) {
        ("name", _) => <span class.total={row.kind == :total}>{row.name}</span>
        ("open", :stage(part)) => "{dollars(part.open)}"
        ("odds", :stage(part)) => <OddsBars part={part}/>
        ("record", :stage(part)) => "{record(part.rate)}"
        ("by_history", _) => "{dollars(row.by_history)}"
        ("by_team", _) => "{dollars(row.by_team)}"
        else => {}
      }
    }
  </data_table.Table>
}

view OddsBars(part: StageForecast) {
  (team_percent, rate) = (part.stage.team_percent, part.rate)

  <div class="odds">
    <p class="tone-team">
      <span class="mark" style.width="{team_percent}%"></span>"Team {team_percent}%"
    </p>
    <p class="tone-history">
      <span class="mark" style.width="{rate.applied_to(100)}%"></span>
      if rate.seen == 0 { "History –" } else { "History {percent(rate.won, rate.seen)}" }
    </p>
  </div>
}

fn describe(range: Range, now: Snapshot) -> Text {
  miss = range.worst.miss()
  side = if miss > 0 { "high" } else { "low" }
  "Range {dollars(range.low)} to {dollars(range.high)}. History’s worst miss in week {now.number} "
    + "was {dollars(miss.abs())} {side}, in {quarter_name(range.worst.quarter)}."
}

fn record(rate: CloseRate) -> Text {
  if rate.seen == 0 { "No history" } else { "{rate.won} of {rate.seen}" }
}
