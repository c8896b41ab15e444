// Draws the flow chart. The ribbons are SVG that stretches, and the labels are HTML that doesn't.
import ./calendar { Span, day_name }
import ./fates { Move }
import ./flow { Part, Sink, Source }
import ./flow_layout { Bar, Ribbon, lay_out }
import ./words { thousands }

pub view FlowChart(moves: List<Move>, span: Span) {
  live chart = lay_out(moves)

  <div class="ends" aria-hidden="true">
    <span>"From {day_name(span.from)}"</span><span>"By {day_name(span.to)}"</span>
  </div>
  <div class="flow-chart" role="group" aria-label="Flow of money">
    <Column class="sources" bars={@chart.sources}/>
    <Ribbons class="into-sinks" ribbons={@chart.into_sinks}/>
    <Column class="sinks" bars={@chart.sinks}/>
    <Ribbons class="into-details" ribbons={@chart.into_details}/>
    <Column class="details" bars={@chart.details}/>
  </div>
  <Bridge moves={moves}/>
}

view Column(bars: List<Bar>, ...div) {
  <div class="column" ...>
    for bar in bars {
      <div class="node tone-{tone(bar.part)}" style.top="{bar.top}%" style.height="{bar.height}%">
        <span class="tag"><span>"{bar.part.label()} "</span><b>{thousands(bar.amount)}</b></span>
      </div>
    }
  </div>
}

view Ribbons(ribbons: List<Ribbon>, ...svg) {
  <svg viewBox="0 0 100 100" preserveAspectRatio="none" ...>
    for ribbon in ribbons {
      <path
        class="ribbon tone-{tone(ribbon.part)}"
        d={ribbon.outline(ribbon.amount)}
        aria-label={ribbon.part.label()}
      />
    }
  </svg>
}

// The chart again, as a sum that can be checked by hand.
view Bridge(moves: List<Move>) {
  <ol class="bridge" aria-label="How the totals agree">
    for source in Source.all {
      <Term
        sign={if source == :expected { "" } else { "+ " }}
        amount={source.total(moves)}
        label={source.label}
      />
    }
    for sink in Sink.all if sink != :open {
      <Term sign="− " amount={sink.total(moves)} label={sink.label}/>
    }
    <Term sign="= " amount={Sink.open.total(moves)} label={Sink.open.label}/>
  </ol>
}

view Term(sign: Str, amount: Int, label: Str) {
  <li><b>"{sign}{thousands(amount)} "</b><span>{label}</span></li>
}

// Growth keeps its own color all the way, so that it's never mistaken for a deal.
fn tone(part: Part) -> Text {
  if part.source == :grew { "grew" } else if part.sink is some(sink) { sink.name } else { "source" }
}
