import test_tabs { css, open_tab, wait }

with test_tabs

test "each bar has its total, and the sum under the chart works out" {
  tab = open_tab("/")
  expect tab.texts(css(".sources .node"))
    == ["Expected $7,038k", "New deals $378k", "Pulled in $114k", "Grew $275k"]
  expect tab.texts(css(".sinks .node"))
    == ["Won $1,835k", "Still expected $949k", "Pushed out $2,921k", "Lost $1,738k", "Shrank $362k"]
  expect tab.texts(css(".details .node")) == [
    "Won on time $767k",
    "Won after a delay $1,068k",
    "Moved up a stage $382k",
    "No progress $567k",
    "To next quarter $2,669k",
    "Even further out $252k",
    "Lost to a rival $411k",
    "Lost on price $223k",
    "Buyer went quiet $1,104k",
  ]
  expect tab.texts(css(".bridge b")).join(" ")
    == "$7,038k + $378k + $114k + $275k − $1,835k − $2,921k − $1,738k − $362k = $949k"
}

test "a ribbon is drawn to scale, and one with no money isn't drawn" {
  tab = open_tab("/")

  // It has $1,692k of $7,805k, so it's 13.87 of the 64 that the money takes up.
  expect tab.attribute(css("path[aria-label^='Expected → Won']"), "d")
    == "M0 4.50 C50 4.50 50 3.60 100 3.60 L100 17.47 C50 17.47 50 18.37 0 18.37 Z"
  expect tab.count(css(".into-sinks .ribbon")) == 17
  tab.type("From", "Dec 11")
  expect tab.count(css(".into-sinks .ribbon")) == 1
}

test "a ribbon says what it carries while it's pointed at, and takes a real click" {
  tab = open_tab("/")
  tab.point_at(css(".into-sinks svg"), 10.0, 52.0)
  expect tab.texts(css(".caption")) == ["Expected → Lost: $1,624k in 25 deals"]
  tab.pointer_down()
  tab.pointer_up()
  expect tab.address() == "/?source=expected&sink=lost"
  tab.hover(css("h1"))
  expect tab.count(css(".caption")) == 0
}

test "a fate's label takes the click, and not the ribbons behind it" {
  tab = open_tab("/")
  tab.point_at(css(".sinks .tone-lost .tag"), 20.0, 10.0)
  tab.pointer_down()
  tab.pointer_up()
  expect tab.address() == "/?sink=lost"
}

test "a bar is drawn to the same scale as its ribbons" {
  tab = open_tab("/")
  expect tab.attribute("Pushed out $2,921k", "style") == "top: 40.83%; height: 23.95%;"
}

test "a ribbon has the color of its fate, except that growth keeps its own" {
  tab = open_tab("/")
  for (ribbon, tone) in [
    ("Expected → Won", "won"),
    ("New deals → Pushed out", "pushed"),
    ("Expected → Shrank", "shrank"),
    ("Grew → Won", "grew"),
    ("Grew → Lost", "grew"),
    ("Lost on price", "lost"),
  ] {
    expect tab.count(css("g.tone-{tone} > [aria-label^='{ribbon}:']")) == 1
  }
}

test "a postponed deal that still met its first date was won on time" {
  tab = open_tab("/?quarter=q1&from=1&to=13")
  expect tab.texts(css(".details .tone-won"))
    == ["Won on time $2,085k", "Won after a delay $1,604k"]
  tab.visit("/?quarter=q2&sink=won&detail=on_time&delays=once")
  expect tab.is_visible("Osprey Energy")
}

test "a line under the chart gives the losses that it leaves out, whatever has been clicked" {
  line = "Not in this chart: 14 lost deals, worth $898k, that weren't expected in these weeks."
  tab = open_tab("/")
  expect tab.is_visible(line)
  for target in [css("[aria-label^='Marcus Bell:']"), css(".sinks .tone-won")] {
    tab.click(target)
    expect tab.is_visible(line)
  }

  tab.visit("/?quarter=q1&from=0")
  expect tab.has_text(css(".left-out"), ": 20 lost deals, worth $1,055k,")
  tab.type("To", "Jan 2")
  expect tab.count(css(".left-out")) == 0
}

test "the line is in the singular for one deal" {
  expect footnote(OtherLosses { deals: 1, amount: 40_000 })
    == "Not in this chart: 1 lost deal, worth $40k, that wasn't expected in these weeks."
}

test "a narrow chart has no third column" {
  tab = open_tab("/")
  tab.resize(704, 800)
  expect tab.texts(css(".node")).size == 18
  tab.resize(703, 800)
  expect tab.texts(css(".node")).size == 9 and tab.texts(css(".details .node")) == []
}

test "a label's tooltip says what it means, except in the third column" {
  tab = open_tab("/")
  for (label, meaning) in [
    ("Pulled in $114k", "Brought forward from a later quarter"),
    ("Pushed out $2,921k", "Still open, but now due in a later quarter"),
    ("Shrank $362k", "What was taken off the deals that got smaller"),
  ] {
    tab.hover(label)
    wait(1s)
    expect tab.texts(css(".tip")) == [meaning]
  }

  expect tab.count(css(".details .node")) == 9 and tab.count(css(".details [data-tip]")) == 0
}
