import test_tabs { BrowserTab, css, open_tab, role }

with test_tabs

const by_team: List<Text> = [
  "On Oct 30 $6,443,400", "New deals +$97,200", "Pulled in +$60,300", "Grew +$142,050",
  "Shrank −$199,500", "Won +$380,750", "Changed stage +$109,300", "Pushed out −$1,583,000",
  "Lost −$1,199,200", "On Dec 11 $4,251,300",
]

const by_history: List<Text> = [
  "On Oct 30 $4,701,897", "New deals +$30,556", "Pulled in +$25,789", "Grew +$64,794",
  "Shrank −$95,504", "Won +$1,073,273", "Changed stage +$76,726", "Pushed out −$726,164",
  "Lost −$603,889", "Close rates changed −$166,787", "Usual latecomers −$186,143",
  "On Dec 11 $4,194,500", "Rounding −$48",
]

const team_salespeople: List<Text> = [
  "Marcus Bell −$679,050",
  "Inês Duarte −$593,350",
  "Amara Obi −$391,200",
  "Tom Lindqvist −$212,450",
  "Hana Sato −$160,900",
  "Dev Raman −$155,150",
]

fn salespeople(tab: BrowserTab) -> List<Text> { tab.texts(css(".salespeople li")) }

fn lines(tab: BrowserTab) -> List<Text> { tab.texts(css(".waterfall li, .rounding")) }

test "the page opens on what moved the team's figure, and the switch shows history's" {
  tab = open_tab("/")
  expect lines(tab) == by_team and salespeople(tab) == team_salespeople
  expect tab.texts(css("#moved [aria-pressed=true]")) == ["The team’s figure"]
  tab.click(role(:button, "History’s forecast"))
  expect tab.address() == "/?explain=history" and lines(tab) == by_history
  expect salespeople(tab) is ["Marcus Bell −$233,549", .., "Amara Obi +$95,020"]
  expect tab.texts(css("#moved [aria-pressed=true]")) == ["History’s forecast"]
  tab.click(role(:button, "The team’s figure"))
  expect tab.address() == "/" and lines(tab) == by_team
}

test "history's own steps and Rounding stay the whole team's, and Clear leaves the switch alone" {
  tab = open_tab("/?explain=history&owner=marcus")
  expect lines(tab)[0] == by_history[0] and lines(tab)[5] == "Won +$86,069"
  expect lines(tab)[9] == "All other deals +$79,130" and lines(tab)[10..] == by_history[9..]
  tab.click(css(".breakdown button", text: "Clear"))
  expect lines(tab) == by_history
}

test "the panel's own Clear undoes every choice, leaves the switch alone, and then goes" {
  tab = open_tab("/?explain=history&owner=marcus&sink=lost")
  tab.click(css("#moved button", text: "Clear"))
  expect tab.address() == "/?explain=history" and lines(tab) == by_history
  expect not tab.is_visible("Clear") and tab.is_focused(css("#moved"))
  expect tab.texts(css("#deals hgroup p"))
    == ["All the money: $7,805k in 121 deals", "Effect on history’s forecast: −$154,419"]
}

test "any one choice brings Clear, including one that changes no amount in the panel" {
  choice = each("source=grew", "sink=won", "detail=rival", "owner=tom", "stage=demo", "delays=once")
  tab = open_tab("/?from=2&{choice}")
  tab.press_in(css("#moved button", text: "Clear"), "enter")
  expect tab.address() == "/?from=2"
}

test "a whole quarter is explained, and new dates leave the switch alone" {
  tab = open_tab("/?explain=history")
  tab.click("Q1 2026")
  tab.type("From", "Dec 26")
  tab.type("To", "Mar 27")
  expect lines(tab) == [
    "On Dec 26 $4,463,412", "New deals +$527,436", "Pulled in +$59,638", "Grew +$209,193",
    "Shrank −$234,583", "Won +$2,321,840", "Changed stage $0", "Pushed out −$854,004",
    "Lost −$1,503,386", "Close rates changed $0", "Usual latecomers −$918,500",
    "On Mar 27 $4,071,000", "Rounding −$46",
  ]
}

test "a Friday that's compared with itself has every step, at $0" {
  tab = open_tab("/?from=5&to=5&explain=history")
  expect tab.texts(css(".waterfall li b, .rounding")).join(" ")
    == "$4,701,897 {"$0 ".repeat(10)}$4,701,897"
  expect salespeople(tab) == [
    "Amara Obi $0", "Dev Raman $0", "Hana Sato $0", "Inês Duarte $0", "Marcus Bell $0",
    "Tom Lindqvist $0",
  ]
}

// The levels run from $4,251,300 to $7,033,500, so the scale starts at $3,694,859.
test "each bar starts where the one before it ended" {
  tab = open_tab("/")
  for (row, style) in [
    (1, "left: 0%; right: 17.67%;"),
    (2, "left: 82.33%; right: 14.76%;"),
    (8, "left: 52.59%; right: 0%;"),
    (9, "left: 16.67%; right: 47.41%;"),
    (10, "left: 0%; right: 83.33%;"),
  ] {
    expect tab.attribute(css(".waterfall li:nth-child({row}) .bar"), "style") == style
  }
}

test "a step and its label in the flow chart are the same choice, which changes no amount" {
  set_time_limit(2m)
  tab = open_tab("/")
  for (step, label) in [
    ("New deals +$97,200", "New deals $378k"),
    ("Pulled in +$60,300", "Pulled in $114k"),
    ("Grew +$142,050", "Grew $275k"),
    ("Shrank −$199,500", "Shrank $362k"),
    ("Won +$380,750", "Won $1,835k"),
    ("Changed stage +$109,300", "Still expected $949k"),
    ("Pushed out −$1,583,000", "Pushed out $2,921k"),
    ("Lost −$1,199,200", "Lost $1,738k"),
  ] {
    for clicked in [step, label] {
      tab.click(clicked)
      expect tab.texts(css(":is(.flow-chart, .waterfall) [aria-pressed=true]")) == [label, step]
      expect lines(tab) == by_team
      tab.click(step)
      expect tab.address() == "/"
    }
  }
}

test "the keys reach the switch and just the eight steps, and a chosen step keeps the focus" {
  tab = open_tab("/")
  tab.focus(role(:button, "The team’s figure"))
  tab.press("tab")
  tab.press("enter")
  for step in by_history[1..9] {
    tab.press("tab")
    tab.press("space")
    expect tab.is_focused(step) and tab.attribute(step, "aria-pressed") == "true"
  }

  expect tab.count(css(".waterfall button")) == 8
}

test "a salesperson narrows the steps, and a stage narrows the salespeople too" {
  tab = open_tab("/")
  tab.click(each("Marcus Bell −$679,050", "Marcus Bell: $2,221k in 26 deals"))
  expect tab.texts(css(":is(.charts, .salespeople) [aria-pressed=true]"))
    == ["Marcus Bell $2,221k 26", "Marcus Bell −$679,050"]
  expect lines(tab) == [
    "On Oct 30 $6,443,400", "New deals +$75,600", "Pulled in $0", "Grew +$28,500",
    "Shrank −$57,650", "Won +$29,000", "Changed stage +$20,200", "Pushed out −$445,800",
    "Lost −$328,900", "All other deals −$1,513,050", "On Dec 11 $4,251,300",
  ]
  expect salespeople(tab) == team_salespeople

  tab.click(css("[aria-label^='Contract:']"))
  expect lines(tab)[8..10] == ["Lost −$202,300", "All other deals −$1,913,200"]
  expect salespeople(tab)[..3]
    == ["Inês Duarte −$413,100", "Amara Obi −$370,300", "Marcus Bell −$278,900"]
  expect tab.texts(css("#moved h3"))
    == ["Steps · Marcus Bell · Contract", "Whose it was · Contract"]
  tab.press_in("Marcus Bell −$278,900", "enter")
  expect tab.address() == "/?stage=contract"
}
