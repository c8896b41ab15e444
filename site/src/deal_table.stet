// The deals behind whatever has been clicked on.
import extra/data_table { Query, column }
import ./calendar { Span, day_name }
import ./deal_rows { rows_of }
import ./deal_sheet { DealSheet }
import ./deals { Deal }
import ./effects { Odds }
import ./fates { Move }
import ./filters { Filter }
import ./words { signed_dollars }

pub view DealTable(deals: List<Deal>, moves: List<Move>, span: Span, filter: Filter, odds: Odds) {
  var query = Query { page_size: 10 }
  var opened: Size? = none

  // deal_table.css goes by these classes to choose the columns that a screen has room for.
  live columns = [
    column("account", "Account", cell_class: "name"),
    column("owner", "Salesperson", cell_class: "name"),
    column("origin", "Came from", cell_class: "desktop-up"),
    column("stage", "Stage at the start", cell_class: "desktop-up"),
    column("fate", "By {day_name(span.to)}", cell_class: "card-top"),
    column("postponements", "Postponed", cell_class: "not-on-tablet"),
    column("before", "Size before", cell_class: "laptop-up", also_shows: ["written.before"]),
    column("change", "Change", also_shows: ["written.change"]),
    column("after", "Size after", also_shows: ["written.after"]),
    column("share", "In selection", also_shows: ["written.share"]),
    column("effect", "Effect", also_shows: ["written.effect"]),
  ]
  live rows = rows_of(deals, moves, filter, odds)
  live table =
    data_table.table(@rows, row => "{row.deal}", @columns, @query, on.query: @query = value)

  // The other forecast has the same deals, so the switch keeps the page.
  task start_over {
    restart on span, filter

    @query.page = 1
  }

  // Back and Forward can change the list even while a deal's history is open over it.
  task close_history {
    restart on span, filter, odds

    @opened = none
  }

  <section class="panel" id="deals">
    <header>
      <hgroup>
        <h2>"Deal by deal"</h2>
        <p>"{filter.part.label()}: {filter.describe(moves)}"</p>
        <p class="effect" aria-live="polite" aria-atomic="true">
          "Effect on {odds.forecaster.label.lower_ascii()}: "
          {signed_dollars(@rows.sum(row => row.effect))}
        </p>
      </hgroup>
      <data_table.Search table={@table} label="Search these deals"/>
    </header>
    <data_table.Table
      table={@table}
      label="Deals"
      empty="No deals fit. Clear the selection, or pick other weeks."
    >
      // The table puts a column's class on its cells, but not on its heading.
      view header(index, shown) {
        <data_table.Header table={@table} index={index} column={shown} class={shown.cell_class}/>
      }
      view cell(row, field) {
        match field {
          "account" => <button class="link row-link" on.click={@opened = row.deal}>
            {row.account}
          </button>
          "stage" => "{row.stage.label}"
          "fate" => <span class="keyed tone-{row.tone}">{row.fate}</span>
          "before" => "{row.written.before}"
          "change" => "{row.written.change}"
          "after" => "{row.written.after}"
          "share" => <b>{row.written.share}</b>
          "effect" => "{row.written.effect}"
          else => "{@table.cell_text(row, field)}"
        }
      }
    </data_table.Table>
    <data_table.Footer table={@table} class="paging"/>
  </section>
  if moves.first_where(other => other.deal == @opened) is some(move) {
    <DealSheet
      deal={deals[move.deal]}
      move={move}
      odds={odds}
      week={span.to}
      quarter={span.quarter}
      on.close={@opened = none}
    />
  }
}
