// The charts of salespeople, stages and postponements, for whatever has been clicked on.
import ./clear_button { ClearButton }
import ./fates { Move }
import ./filters { Filter, Group, delay_groups, owner_groups, stage_groups }
import ./lengths { percent_length }
import ./room { Room, fullest_filters, fullest_parts }
import ./words { deal_count, thousands }

pub view Breakdown(moves: List<Move>, filter: Filter, on.filter: Filter) {
  live whole = Filter {}.describe(moves)

  <section class="panel breakdown" tabindex="-1">
    <header class="layers">
      <hgroup role="status">
        <h2 class="beside-clear">{filter.part.label()}</h2>
        <p>{filter.describe(moves)}</p>
      </hgroup>
      <hgroup class="unseen">
        <h2 class="beside-clear"><Room texts={fullest_parts.map(part => part.label())}/></h2>
        <p><Room texts={fullest_filters.map(fullest => fullest.named_after(@whole))}/></p>
      </hgroup>
      <ClearButton class="clear" filter={filter} on.filter={on.filter(value)}/>
    </header>
    <div class="charts">
      <BarChart
        class="owners"
        title="Salesperson"
        groups={owner_groups}
        moves={moves}
        filter={filter}
        on.filter={on.filter(value)}
      />
      <BarChart
        class="stages"
        title="Stage at the start"
        groups={stage_groups}
        moves={moves}
        filter={filter}
        on.filter={on.filter(value)}
      />
      <BarChart
        class="delays"
        title="Times postponed"
        groups={delay_groups}
        moves={moves}
        filter={filter}
        on.filter={on.filter(value)}
      />
    </div>
  </section>
}

view BarChart(
  title: Str,
  groups: List<Group>,
  moves: List<Move>,
  filter: Filter,
  on.filter: Filter,
  ...div,
) {
  live tallies = groups.map(group => filter.tally(group, moves))
  live longest = @tallies.map(tally => tally.amount).max() else 0
  live has_choice = groups.any(group => filter.has(group))

  <div role="group" aria-label={title} class.has-choice={@has_choice} ...>
    <div class="titles">
      <h3 class="chart-title">{title}</h3>
      <span class="chart-title" aria-hidden="true">"Deals"</span>
    </div>
    for tally in @tallies {
      <button
        class="plain chart-row"
        aria-label="{tally.group.phrase()}: {thousands(tally.amount)} in {deal_count(tally.deals)}"
        aria-pressed={filter.has(tally.group)}
        on.click={on.filter(filter.toggle_group(tally.group))}
      >
        <span>"{tally.group.label()} "</span>
        <span class="track">
          for (sink, amount) in tally.by_sink if amount > 0 key sink {
            <span
              class="mark tone-{sink.name}"
              style.width="{percent_length(amount, @longest)}%"
            ></span>
          }
        </span>
        <b>"{thousands(tally.amount)} "</b>
        <span class="count">"{tally.deals}"</span>
      </button>
    }
  </div>
}
