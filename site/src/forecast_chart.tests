import test_tabs { BrowserTab, css, open_tab }
import ./ranges { Range }
import ./trials { Trial }

with test_tabs

fn tops_of(tab: BrowserTab, shape: Str) -> List<F64> {
  drawn = tab.attribute(css(shape), "points") else panic("there's no such shape")
  drawn.words().list().filter_map(point => (try point.cut(',').1).to_float())
}

// Reads a line back as millions of dollars, from a plot that goes up to $7M.
fn heights(tab: BrowserTab, series: Str) -> Text {
  tops = tops_of(tab, "polyline.tone-{series}")
  tops.map(top => ((100.0 - top) * 0.07).to_fixed(1)).join(" ")
}

test "each line is drawn from its own figures" {
  tab = open_tab("/")
  expect heights(tab, "team") == "5.6 5.7 6.0 6.6 6.6 6.4 6.4 6.1 5.7 5.3 4.9 4.3"
  expect heights(tab, "history") == "4.7 4.5 4.6 4.9 4.8 4.7 4.8 4.7 4.6 4.5 4.3 4.2"
  expect heights(tab, "won") == "0.0 0.1 0.6 1.2 1.5 1.9 2.4 2.8 3.2 3.3 3.5 3.7"
  expect tab.attribute(
    css("[aria-label='Nov 13: team $6.12M, history $4.71M, won $2.78M, range $4.16M to $5.25M']"),
    "style",
  ) == "left: 53.8%;"
  expect tab.attribute(css(".target"), "style") == "top: 31.43%;"
}

// The tops of the band's two edges on each Friday, as percentages.
fn band_edges(tab: BrowserTab) -> List<(F64, F64)> {
  tops = tops_of(tab, "polygon.band")
  List.filled_by(tops.size / 2, i => (tops[i], tops[tops.size - 1 - i]))
}

test "the target is inside the band until Nov 27, and above it afterward, whatever was clicked" {
  tab = open_tab(each("/", "/?explain=history&owner=marcus&sink=lost"))
  expect tab.texts(css(".legend .band")) == ["History’s range"]
  expect tab.attribute(css(".target"), "style") == "top: 31.43%;"
  edges = band_edges(tab)
  expect edges.size == 12
  expect edges[..10].all(((high, low)) => high < 31.43 < low)
  expect edges[10..].all(((high, _)) => 31.43 < high)

  // On Oct 30 it runs from $5,516,029 down to $3,887,765.
  expect edges[5] == (21.2, 44.46)
}

test "with no range, the band narrows to the line" {
  tab = open_tab("/?quarter=q2")
  line = tops_of(tab, "polyline.tone-history")
  expect band_edges(tab)[13] == (line[13], line[13])
}

// No band of the invented deals gets that high.
test "the plot grows to hold a band that's above the lines and the target" {
  snapshot = Snapshot { quarter: 3, number: 1 }
  made = Forecast { snapshot, won: 900_000, stages: [], past_latecomers: 0 }
  worst = Trial { quarter: 2, by_team: 0, by_history: 0, won: 100_001 }
  range = Range { low: 900_000, high: 1_000_001, worst }
  expect ceiling_over([RangedForecast { forecast: made, range: none }], 800_000) == 1_000_000
  expect ceiling_over([RangedForecast { forecast: made, range }], 800_000) == 2_000_000
}

test "the weeks between the snapshots are shaded" {
  tab = open_tab("/?from=4&to=7")
  expect tab.attribute(css(".plot .span"), "style") == "left: 30.8%; right: 46.2%;"
}

test "in a quarter's last week, both forecasts are what was won" {
  tab = open_tab("/")
  tab.click("Q2 2026")
  expect tab.count(css("[aria-label='Jun 26: team $3.62M, history $3.62M, won $3.62M']")) == 1
}

test "the axes and the dots are on the lines' scale" {
  tab = open_tab("/")
  expect tab.attribute(css(".level", text: "$5M"), "style") == "top: 28.57%;"
  expect tab.attribute(css(".day", text: "Nov 13"), "style") == "left: 53.8%;"
  expect tab.attribute(css("[aria-label^='Nov 13:'] .tone-team"), "style") == "top: 12.51%;"
}
