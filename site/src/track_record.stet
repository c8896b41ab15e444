// How both forecasts did in earlier quarters, when they were made just as far in.
import ./calendar { Snapshot, quarter_name }
import ./deals { Deal }
import ./lengths { percent_length }
import ./trials { trials_before }
import ./words { percent, roughly }

pub view TrackRecord(deals: List<Deal>, now: Snapshot) {
  live trials = trials_before(deals, now)
  live longest =
    @trials.map(trial => max(trial.won, max(trial.by_team, trial.by_history))).max() else 0

  <section class="panel track-record">
    <header>
      <hgroup>
        <h2>"Who was right before?"</h2>
        <p>
          "{now.day_name()} is week {now.number}. Here’s what each said in that week of earlier quarters, and what was won in the end."
        </p>
      </hgroup>
    </header>
    for trial in @trials {
      <div class="trial">
        <h3>
          {quarter_name(trial.quarter)}
          if trial.had_little_history() { " " <span class="badge">"little history"</span> }
        </h3>
        <AmountRow
          class="tone-team"
          label="Team"
          amount={trial.by_team}
          longest={@longest}
          note={miss(trial.by_team, trial.won)}
        />
        <AmountRow
          class="tone-history"
          label="History"
          amount={trial.by_history}
          longest={@longest}
          note={miss(trial.by_history, trial.won)}
        />
        <AmountRow class="tone-won" label="Won" amount={trial.won} longest={@longest}/>
      </div>
    }
  </section>
}

view AmountRow(label: Str, amount: Int, longest: Int, note: Str = "", ...p) {
  <p class="line" ...>
    <span>"{label} "</span>
    <span class="mark bar" style.width="{percent_length(amount, longest)}%"></span>
    <b>"{roughly(amount)} "</b>
    <span class="muted">{note}</span>
  </p>
}

fn miss(said: Int, won: Int) -> Text {
  if said == won { return "exact" }
  "{percent((said - won).abs(), won)} {if said > won { "high" } else { "low" }}"
}

expect miss(150, 100) == "50% high" and miss(90, 100) == "10% low" and miss(7, 7) == "exact"
