import test_tabs { BrowserTab, css, open_tab, role }

with test_tabs

fn open_history(address: Str, account: Str) -> BrowserTab {
  tab = open_tab(address)
  tab.type("Search these deals", account)
  tab.click(account)
  tab
}

test "a deal opens its history, and Escape goes back to its row" {
  tab = open_tab("/")
  tab.click("Saltmarsh Press")
  expect tab.texts(css(".diary li")) == [
    "Oct 16 Opened at Proposal for $229k, due Nov 13",
    "Nov 6 Reached Contract",
    "Nov 13 Postponed from Nov 13 to Jan 22, 2027",
  ]

  // The second promise was made 4 weeks into the 14 that are drawn.
  expect tab.texts(css(".promises p")) == ["Nov 13", "Jan 22, 2027"]
  expect tab.attribute(css(".promises .tone-pushed .bar"), "style")
    == "margin-left: 28.6%; width: 71.4%;"
  tab.press("escape")
  expect tab.count(role(:dialog)) == 0 and tab.is_focused("Saltmarsh Press")
}

test "a deal's history stops at the later snapshot" {
  tab = open_tab("/?from=5&to=6")
  tab.click("Saltmarsh Press")
  expect tab.count(css(".diary li")) == 2
  tab.click("Close")
  tab.click("Bramble Health")
  expect tab.texts(css(".diary li:last-child")) == ["Nov 6 Won"]
}

test "a promise for the quarter's last day is inside it, and a later one isn't shown until it's made" {
  tab = open_tab("/")
  tab.type("Search these deals", "tamarack energy")
  tab.click("Tamarack Energy")
  expect tab.texts(css(".promises .tone-open")) == ["Jul 31", "Sep 4", "Dec 25"]
  expect tab.texts(css(".promises .tone-pushed")) == ["Mar 12, 2027"]

  // It was opened on June 12, so the quarter ends 28 weeks into the 39 that are drawn.
  expect tab.attribute(css(".quarter-end"), "style") == "left: 71.8%;"
  tab.click("Close")
  tab.type("To", "Nov 13")
  tab.click("Tamarack Energy")
  expect tab.texts(css(".promises p")) == ["Jul 31", "Sep 4", "Dec 25"]
}

test "going back to an earlier quarter doesn't leave an empty history open" {
  tab = open_tab("/?quarter=q1")
  tab.click(css("nav a", text: "Deals"))
  tab.click("Q4 2026")
  tab.click("Saltmarsh Press")
  tab.back()
  expect tab.texts(css(".story")) == []
}

// A jump within the page gives Back somewhere to go without a reload.
test "a deal's history closes whenever Back changes the list behind it" {
  tab = open_tab("/")
  tab.click(css("nav a", text: "Deals"))
  (control, key) = each(
    (css(".sinks .tone-won"), "enter"),
    (css("[aria-label^='Hana Sato:']"), "enter"),
    (role(:button, "Q3 2026"), "enter"),
    (role(:button, "History’s forecast"), "enter"),
    (css("[aria-label^='Earlier snapshot']"), "left"),
    (css("[aria-label^='Later snapshot']"), "left"),
  )
  tab.press_in(control, key)
  tab.click(css("#deals tr:first-child .row-link"))
  expect tab.count(role(:dialog)) == 1
  tab.back()
  expect tab.address() == "/" and tab.count(role(:dialog)) == 0
}

test "a date in an earlier year has its year" {
  tab = open_history("/?quarter=q2", "Amberley Media")
  [opening, ..] = tab.texts(css(".diary li")) else panic("the history is empty")
  expect opening.starts_with("May 16, 2025 Opened") and opening.ends_with("due Jul 11, 2025")
}

test "a date in a later year has its year" {
  tab = open_history("/", "Calloway Mills")
  expect tab.texts(css(".diary li:last-child")) == ["Dec 4 Postponed from Dec 18 to Apr 9, 2027"]
  expect tab.texts(css(".promises .tone-pushed")) == ["Apr 9, 2027"]
}

test "a deal's history gives its steps, other than those of $0, and its effect" {
  (address, account, steps) = each(
    ("/", "Elmstead Studios", "Shrank −$32,300, Lost −$96,900, Effect −$129,200"),
    ("/?sink=shrank", "Elmstead Studios", "Shrank −$32,300, Lost −$96,900, Effect −$129,200"),
    ("/?explain=history", "Elmstead Studios", "Shrank −$17,486, Lost −$52,460, Effect −$69,946"),
    (
      "/",
      "Birchline Packaging",
      "New deals +$32,400, Grew +$3,600, Changed stage +$15,000, Effect +$51,000",
    ),
    ("/", "Oakhurst Motors", "New deals +$17,400, Shrank −$6,750, Pushed out −$10,650, Effect $0"),
    ("/?from=5&to=5", "Elmstead Studios", "Effect $0"),
  )
  tab = open_history(address, account)
  expect tab.texts(css(".steps div")).join(", ") == steps
  forecast = if address.contains("history") { "history’s forecast" } else { "the team’s figure" }
  expect tab.is_visible("How it moved {forecast}")
}
