// Places the flow chart's bars and ribbons. Lengths are percentages of the chart's height.
import ./fates { Detail, Move }
import ./flow { Part, Sink, Source, money, sink_of }

// The money takes up this much of a column, and the gaps leave room to label even an empty bar.
const money_height = 64.0

pub data Bar { key part: Part, amount: Int, top: F64, height: F64 }

// `left` and `right` are where the ribbon's upper edge is at each end.
pub data Ribbon { key part: Part, amount: Int, left: F64, right: F64, height: F64 }

pub data Layout {
  sources: List<Bar>,
  sinks: List<Bar>,
  details: List<Bar>,
  into_sinks: List<Ribbon>,
  into_details: List<Ribbon>,
}

pub fn lay_out(moves: [Move]) -> Layout {
  // Each place has one bar, and every bar and ribbon has the sum that balance.stet is about.
  claim result.sources.map(bar => bar.part) == Source.all.map(source => Part { source })
  claim result.sinks.map(bar => bar.part) == Sink.all.map(sink => Part { sink })
  claim result.details.map(bar => bar.part)
    == Detail.all.map(detail => Part { sink: sink_of(detail.fate), detail })
  claim every bar in result.sources + result.sinks + result.details {
    bar.amount == money(bar.part, moves)
  }

  claim every ribbon in result.into_sinks + result.into_details {
    ribbon.amount == money(ribbon.part, moves)
  }

  // No ribbon that has money is left out, however thin.
  claim joins_all(result.sources, result.sinks, result.into_sinks, moves)
  claim joins_all(result.sinks, result.details, result.into_details, moves)

  scale = money_height / F64(max(Part {}.total(moves), 1))
  sources = stack(Source.all.map(source => Part { source }), moves, scale)
  sinks = stack(Sink.all.map(sink => Part { sink }), moves, scale)
  details =
    stack(Detail.all.map(detail => Part { sink: sink_of(detail.fate), detail }), moves, scale)
  into_sinks = connect(sources, sinks, moves, scale)
  into_details = connect(sinks, details, moves, scale)
  Layout { sources, sinks, details, into_sinks, into_details }
}

spec fn joins_all(lefts: [Bar], rights: [Bar], ribbons: [Ribbon], moves: [Move]) -> Bool {
  every start in lefts {
    every end in rights {
      if start.part.overlap(end.part) is some(part) and money(part, moves) != 0 {
        any ribbon in ribbons { ribbon.part == part }
      }
    }
  }
}

fn stack(parts: [Part], moves: [Move], scale: F64) -> List<Bar> {
  amounts = parts.map(part => part.total(moves))
  gap = (100.0 - F64(amounts.sum()) * scale) / F64(parts.size)
  var bars = List<Bar>(), top = gap / 2.0
  for i, part in parts {
    height = F64(amounts[i]) * scale
    bars.push(Bar { part, amount: amounts[i], top, height })
    top += height + gap
  }

  bars
}

fn connect(lefts: [Bar], rights: [Bar], moves: [Move], scale: F64) -> List<Ribbon> {
  claim joins_all(lefts, rights, result, moves)

  var ribbons = List<Ribbon>()
  var right_edges = rights.map(bar => bar.top)
  for done, start in lefts {
    // Each bar that's done has all of its ribbons.
    invariant joins_all(lefts[..done], rights, ribbons, moves)

    var left = start.top
    for i, end in rights {
      invariant joins_all(lefts[..done], rights, ribbons, moves)
      invariant joins_all(lefts[done..done + 1], rights[..i], ribbons, moves)

      part = start.part.overlap(end.part) else continue
      amount = part.total(moves)
      if amount == 0 { continue }

      height = F64(amount) * scale
      ribbons.push(Ribbon { part, amount, left, right: right_edges[i], height })
      left += height
      right_edges[i] += height
    }
  }

  ribbons
}

// An SVG path that's 100 wide, around as much of the ribbon as `amount` fills.
pub fn Ribbon.outline(self, amount: Int) -> Text {
  height = @height * F64(amount) / F64(@amount)
  (left, right) = (@left.to_fixed(2), @right.to_fixed(2))
  (low_left, low_right) = ((@left + height).to_fixed(2), (@right + height).to_fixed(2))
  "M0 {left} C50 {left} 50 {right} 100 {right} "
    + "L100 {low_right} C50 {low_right} 50 {low_left} 0 {low_left} Z"
}
