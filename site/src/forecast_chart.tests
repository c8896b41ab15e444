import test_tabs { BrowserTab, css, open_tab }

with test_tabs

// Reads a line back as millions of dollars, from a plot that goes up to $7M.
fn heights(tab: BrowserTab, series: Str) -> Text {
  drawn = tab.attribute(css("polyline.tone-{series}"), "points") else panic("there's no such line")
  tops = drawn.words().list().filter_map(point => (try point.cut(',').1).to_float())
  tops.map(top => ((100.0 - top) * 0.07).to_fixed(1)).join(" ")
}

test "each line is drawn from its own figures" {
  tab = open_tab("/")
  expect heights(tab, "team") == "5.6 5.7 6.0 6.6 6.6 6.4 6.4 6.1 5.7 5.3 4.9 4.3"
  expect heights(tab, "history") == "4.7 4.5 4.6 4.9 4.8 4.7 4.8 4.7 4.6 4.5 4.3 4.2"
  expect heights(tab, "won") == "0.0 0.1 0.6 1.2 1.5 1.9 2.4 2.8 3.2 3.3 3.5 3.7"
  expect tab.attribute(
    css("[aria-label='Nov 13: team $6.12M, history $4.71M, won $2.78M']"),
    "style",
  ) == "left: 53.8%;"
  expect tab.attribute(css(".target"), "style") == "top: 31.43%;"
}

test "the weeks between the snapshots are shaded" {
  tab = open_tab("/?from=4&to=7")
  expect tab.attribute(css(".plot .span"), "style") == "left: 30.8%; right: 46.2%;"
}

test "in a quarter's last week, both forecasts are what was won" {
  tab = open_tab("/")
  tab.click("Q2 2026")
  expect tab.count(css("[aria-label='Jun 26: team $3.62M, history $3.62M, won $3.62M']")) == 1
}

test "the axes and the dots are on the lines' scale" {
  tab = open_tab("/")
  expect tab.attribute(css(".level", text: "$5M"), "style") == "top: 28.57%;"
  expect tab.attribute(css(".day", text: "Nov 13"), "style") == "left: 53.8%;"
  expect tab.attribute(css("[aria-label^='Nov 13:'] .tone-team"), "style") == "top: 12.51%;"
}

// May's dates are the widest.
test "the dates under the chart stay apart, on a phone too" {
  tab = open_tab("/?quarter=q2")
  for width in [320, 390, 448, 1280] {
    tab.resize(width, 800)
    boxes = tab.texts(css(".day")).map(day => tab.bounding_box(css(".day", text: day)))
    expect boxes.size >= 4
    for i in 1..boxes.size {
      expect boxes[i - 1].x + boxes[i - 1].width + 4.0 <= boxes[i].x
    }
  }
}
