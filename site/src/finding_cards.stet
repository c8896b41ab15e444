import ./fates { Move }
import ./filters { Filter }
import ./findings { Finding, findings_in }
import ./room { Room }
import ./words { percent, thousands }

pub view FindingCards(moves: List<Move>, filter: Filter, on.filter: Filter) {
  live found = findings_in(moves)

  if @found.is_empty() { return }
  <div class="findings" role="group" aria-label="Places to start">
    for finding in @found {
      is_shown = finding.filter() == filter
      <button
        class="plain tone-{finding.sink.name}"
        aria-pressed={is_shown}
        on.click={on.filter(if is_shown { Filter {} } else { finding.filter() })}
      >
        <b>"{percent(finding.amount, finding.whole)} "</b>
        <span>
          "{sentence(finding)} "
          <u class="layers">
            <span>{offer(is_shown)}</span><Room texts={[true, false].map(offer)}/>
          </u>
        </span>
      </button>
    }
  </div>
}

fn offer(is_shown: Bool) -> Text {
  if is_shown { "Show all deals" } else { "Show these deals" }
}

fn sentence(finding: Finding) -> Text {
  whose = match finding.group {
    :owner(owner) => "was {owner.label}’s"
    :stage(stage) => "was at {stage.label} at the start"
    :delays(delays) => "has been {delays.phrase.lower_ascii()}"
  }

  "of the {thousands(finding.whole)} {finding.sink.label.lower_ascii()} {whose}."
}
