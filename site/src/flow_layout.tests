import ./examples
import ./fates { Origin }

// Says whether the ribbons' ends, each a top and a height, cover the bar with no gap or overlap.
fn is_tiled(bar: Bar, ends: [(F64, F64)]) -> Bool {
  var edge = bar.top
  for (top, height) in ends {
    if (top - edge).abs() > 1e-9 { return false }
    edge += height
  }

  (bar.top + bar.height - edge).abs() <= 1e-9
}

fn are_joined(lefts: [Bar], ribbons: [Ribbon], rights: [Bar]) -> Bool {
  lefts.all(bar => is_tiled(bar, meeting(bar, ribbons).map(it => (it.left, it.height))))
    and rights.all(bar => is_tiled(bar, meeting(bar, ribbons).map(it => (it.right, it.height))))
}

fn meeting(bar: Bar, ribbons: [Ribbon]) -> List<Ribbon> {
  ribbons.filter(ribbon => ribbon.part.overlap(bar.part) == ribbon.part)
}

test "ribbons cover their bars exactly, and bars stay in the chart" (
  deals: List<(Origin, u16, Detail, u16)>,
) {
  chart = lay_out(
    deals.map(
      ((origin, before, detail, after)) => examples.move(before, detail, after, origin: origin)
    )
  )
  expect are_joined(chart.sources, chart.into_sinks, chart.sinks)
  expect are_joined(
    chart.sinks.filter(bar => bar.part.sink != :shrank),
    chart.into_details,
    chart.details,
  )
  for bar in chart.sources + chart.sinks + chart.details {
    expect bar.top > 0.0 and bar.top + bar.height < 100.0
  }
}
