// Draws the flow chart. The ribbons are SVG that stretches, and the labels are HTML that doesn't.
import ./calendar { Span, day_name }
import ./fates { Move }
import ./filters { Filter }
import ./flow { Part, Sink, Source }
import ./flow_layout { Bar, Ribbon, lay_out }
import ./other_losses { OtherLosses }
import ./words { thousands }

pub view FlowChart(
  moves: List<Move>,
  left_out: OtherLosses,
  span: Span,
  filter: Filter,
  on.pick: Part,
) {
  live chart = lay_out(moves)

  <section class="panel">
    <header>
      <hgroup>
        <h2>"Where the money went"</h2>
        <p>
          "Every deal that was due this quarter, at its full size. Click a ribbon to see what’s in it."
        </p>
      </hgroup>
    </header>
    <div class="ends chart-title">
      <span>"From {day_name(span.from)}"</span><span>"By {day_name(span.to)}"</span>
    </div>
    <div class="flow-chart" class.filtered={filter != Filter {}}>
      <Column class="sources" bars={@chart.sources} chosen={filter.part} on.pick={on.pick(value)}/>
      <Ribbons
        class="into-sinks"
        ribbons={@chart.into_sinks}
        moves={moves}
        filter={filter}
        on.pick={on.pick(value)}
      />
      <Column class="sinks" bars={@chart.sinks} chosen={filter.part} on.pick={on.pick(value)}/>
      <Ribbons
        class="into-details"
        ribbons={@chart.into_details}
        moves={moves}
        filter={filter}
        on.pick={on.pick(value)}
      />
      <Column class="details" bars={@chart.details} chosen={filter.part} on.pick={on.pick(value)}/>
    </div>
    <Bridge moves={moves}/>
    if left_out.deals > 0 { <p class="left-out muted">{footnote(left_out)}</p> }
  </section>
}

view Column(bars: List<Bar>, chosen: Part, on.pick: Part, ...div) {
  <div class="column" ...>
    for bar in bars {
      <button
        class="plain mark node tone-{tone(bar.part)}"
        style.top="{bar.top.round_to(2)}%"
        style.height="{bar.height.round_to(2)}%"
        data-tip={meaning(bar.part)}
        aria-pressed={bar.part == chosen}
        on.click={on.pick(bar.part)}
      >
        <span class="tag"><span>"{bar.part.label()} "</span><b>{thousands(bar.amount)}</b></span>
      </button>
    }
  </div>
}

// Each ribbon is drawn faintly, and then as much of it as passes the filter is lit.
view Ribbons(ribbons: List<Ribbon>, moves: List<Move>, filter: Filter, on.pick: Part, ...div) {
  var pointed: Part? = none

  <div class="ribbons" ...>
    <svg viewBox="0 0 100 100" preserveAspectRatio="none" role="group" aria-label="Ribbons">
      // These make thin ribbons easier to hit, and lie underneath so as not to take a wide one's
      // clicks.
      for ribbon in ribbons {
        <Target
          class="margin"
          role="presentation"
          ribbon={ribbon}
          pointed={edit @pointed}
          on.click={on.pick(ribbon.part)}
        />
      }
      for ribbon in ribbons {
        lit = filter.total_in(ribbon.part, moves)
        <g class="tone-{tone(ribbon.part)}" class.pointed={@pointed == ribbon.part}>
          <Target
            class="ribbon"
            ribbon={ribbon}
            pointed={edit @pointed}
            role="button"
            tabindex="0"
            aria-label={caption(ribbon, moves)}
            aria-pressed={ribbon.part == filter.part}
            on.click={on.pick(ribbon.part)}
            on.focus={@pointed = ribbon.part}
            on.blur={@pointed = none}
            on.keydown.enter={on.pick(ribbon.part)}
            on.keydown.space.prevent={on.pick(ribbon.part)}
          />
          if lit > 0 { <path class="lit" d={ribbon.outline(lit)}/> }
        </g>
      }
    </svg>
    for ribbon in ribbons if @pointed == ribbon.part {
      <p
        class="caption"
        aria-hidden="true"
        style.--ribbon-middle="{(ribbon.left + ribbon.right + ribbon.height) / 2.0}%"
      >
        {caption(ribbon, moves)}
      </p>
    }
  </div>
}

view Target(ribbon: Ribbon, edit pointed: Part?, ...path) {
  <path
    d={ribbon.outline(ribbon.amount)}
    on.pointerenter={@pointed = ribbon.part}
    on.pointerleave={@pointed = none}
    ...
  />
}

fn caption(ribbon: Ribbon, moves: [Move]) -> Text {
  "{ribbon.part.label()}: {Filter { part: ribbon.part }.describe(moves)}"
}

// The chart again, as a sum that can be checked by hand.
view Bridge(moves: List<Move>) {
  <ol class="bridge" aria-label="How the totals agree">
    for source in Source.all {
      <Term
        sign={if source == :expected { "" } else { "+ " }}
        amount={source.total(moves)}
        label={source.label}
      />
    }
    for sink in Sink.all if sink != :open {
      <Term sign="− " amount={sink.total(moves)} label={sink.label}/>
    }
    <Term sign="= " amount={Sink.open.total(moves)} label={Sink.open.label}/>
  </ol>
}

view Term(sign: Str, amount: Int, label: Str) {
  <li><b>"{sign}{thousands(amount)} "</b><span>{label}</span></li>
}

fn footnote(losses: OtherLosses) -> Text {
  deals = losses.deals.with_noun("lost deal", "lost deals")
  verb = if losses.deals == 1 { "wasn't" } else { "weren't" }
  "Not in this chart: {deals}, worth {thousands(losses.amount)}, that {verb} expected in these weeks."
}

// Growth keeps its own color all the way, so that it's never mistaken for a deal.
fn tone(part: Part) -> Text {
  if part.source == :grew { "grew" } else if part.sink is some(sink) { sink.name } else { "source" }
}

fn meaning(part: Part) -> Text? {
  if part.detail is not none { return none }
  match (part.source, part.sink) {
    (some(:expected), _) => "Open in the earlier snapshot, and due this quarter"
    (some(:new), _) => "Opened after the earlier snapshot"
    (some(:pulled_in), _) => "Brought forward from a later quarter"
    (some(:grew), _) => "What was added to the deals that got larger"
    (_, some(:won)) => "Signed between the snapshots"
    (_, some(:open)) => "Open in the later snapshot, and still due this quarter"
    (_, some(:pushed)) => "Still open, but now due in a later quarter"
    (_, some(:lost)) => "Closed without a sale"
    (_, some(:shrank)) => "What was taken off the deals that got smaller"
    else => none
  }
}
