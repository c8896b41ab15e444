import test_tabs { css, open_tab }

with test_tabs

test "the slider and both lists offer week 0, and the address keeps it" {
  tab = open_tab("/")
  tab.press_in("Earlier snapshot, Oct 30", "home")
  expect tab.address() == "/?from=0&to=11"
  tab.visit("/")
  tab.type("From", "Sep 25")
  expect tab.address() == "/?from=0&to=11"
  tab.visit("/")
  tab.type("To", "Sep 25")
  expect tab.address() == "/?from=0&to=0"
  tab.click("Q1 2026")
  tab.reload()
  expect tab.texts(css(".ends span")) == ["From Dec 26", "By Dec 26"]
}

test "a link that doesn't ask for week 0 doesn't get it" {
  (query, from, to) = each(
    ("quarter=q1", "Feb 13", "Mar 27"),
    ("to=6", "Oct 2", "Nov 6"),
    ("to=1", "Oct 2", "Oct 2"),
    ("from=-1&to=-1", "Oct 2", "Oct 2"),
  )
  expect open_tab("/?{query}").texts(css(".ends span")) == ["From {from}", "By {to}"]
}

test "the chart of a whole quarter has all that it won" {
  tab = open_tab("/?quarter=q1&from=0")
  expect tab.texts(css(".bridge b")).join(" ")
    == "$8,838k + $2,221k + $205k + $541k − $4,071k − $3,196k − $3,746k − $792k = $0"
  expect tab.texts(css(".summary .tone-won .figure")) == ["$4.07M"]
}

test "a quarter's first week has a chart" {
  tab = open_tab("/?quarter=q1&from=0&to=1")
  expect tab.texts(css(".sinks :is(.tone-won, .tone-open, .tone-lost)"))
    == ["Won $382k", "Still expected $8,436k", "Lost $603k"]
}

test "September 25 starts Q4 with nothing won, and ends Q3 with nothing to come" {
  tab = open_tab("/?from=0")
  rows = tab.texts(css(".workings tbody tr > *")).chunks(6).map(cells => cells.join(" | "))
  expect rows[3].starts_with("Contract | $3,221,000 |") and rows[3].contains("| 128 of 253 |")
  expect rows[4..] == [
    "Usual latecomers |  |  |  | $872,000 | $0",
    "Already won |  |  |  | $0 | $0",
    "Forecast |  |  |  | $4,669,268 | $5,585,900",
  ]
  tab.visit("/?quarter=q3")
  expect tab.is_visible("Won by Sep 25")
  expect tab.texts(css(".summary .figure")) == ["$3.84M", "$3.84M", "$3.84M"]
}

test "in week 0, the target and a deal's history go by the chosen quarter" {
  tab = open_tab("/?quarter=q1&from=0&to=0")
  expect tab.texts(css(".summary .tone-won dd")) == ["$0", "0% of the $3.60M target"]
  tab.type("Search these deals", "Amberley Media")
  tab.click("Amberley Media")
  expect tab.is_visible("Marcus Bell’s deal, as of Dec 26, 2025")
  expect tab.texts(css(".promises .tone-open:last-child")) == ["Jan 23"]
  expect tab.attribute(css(".quarter-end"), "style") == "left: 100%;"
}
