// One deal's history, as far as the later snapshot.
import icons { Icon }
import widgets/dialog
import ./calendar { Quarter, Week, date_name, last_week }
import ./deals { Deal }
import ./diary { events_until, promises_until }
import ./effects { Odds }
import ./fates { Move }
import ./lengths { percent_length }
import ./words { signed_dollars }

pub view DealSheet(deal: Deal, move: Move, odds: Odds, week: Week, quarter: Quarter, on.close) {
  <dialog.Sheet side={:right} aria-label={deal.account} on.close={on.close()}>
    <div class="story">
      <header>
        <hgroup>
          <h2>{deal.account}</h2>
          <p>"{deal.owner.label}’s deal, as of {date_name(week, quarter)}"</p>
        </hgroup>
        <button class="icon ghost" aria-label="Close" on.click={on.close()}>
          <Icon name={icons.x}/>
        </button>
      </header>
      <h3>"How it moved {odds.forecaster.label.lower_ascii()}"</h3>
      <dl class="steps">
        for line in odds.lines_of(move) {
          <div>
            <dt class="keyed tone-{line.step.name}">"{line.step.label} "</dt>
            <dd>{signed_dollars(line.amount)}</dd>
          </div>
        }
        <div><dt>"Effect "</dt><dd>{signed_dollars(odds.effect(move))}</dd></div>
      </dl>
      <h3>"When it was promised for"</h3>
      <Promises deal={deal} week={week} quarter={quarter}/>
      <h3>"What happened"</h3>
      <ol class="diary">
        for i, entry in events_until(deal, week, quarter) key i {
          <li>
            <span class="muted">"{date_name(entry.week, quarter)} "</span>
            <span class="keyed tone-{entry.kind.name}">{entry.text}</span>
          </li>
        }
      </ol>
    </div>
  </dialog.Sheet>
}

// Each bar runs from the day that a close date was given to that date.
view Promises(deal: Deal, week: Week, quarter: Quarter) {
  promises = promises_until(deal, week)
  quarter_end = last_week(quarter)
  last_drawn = max(promises.map(promise => promise.due).max() else 0, quarter_end)
  length = max(last_drawn - deal.opened, 1)

  <div class="promises">
    <div class="quarter-end" style.left="{percent_length(quarter_end - deal.opened, length)}%">
      <span class="muted">"Quarter ends"</span>
    </div>
    for promise in promises {
      <p class={if promise.due > quarter_end { "tone-pushed" } else { "tone-open" }}>
        <span
          class="mark bar"
          style.margin-left="{percent_length(promise.made - deal.opened, length)}%"
          style.width="{percent_length(promise.due - promise.made, length)}%"
        ></span>
        <span class="date">{date_name(promise.due, quarter)}</span>
      </p>
    }
  </div>
}
