// Each test here checks that one part of the page fits, or is clear of another. To check that no
// text at all is hidden on some screen, add that screen to test/nothing_hidden.mjs. To check that a
// choice moves nothing, add it to second_click.tests.
import test_tabs { BoundingBox, BrowserTab, css, open_tab, wait }
import ./screens { Pointer, open_screen }

with test_tabs

// Says whether the target is there, and all of it is between the frame's left and right edges.
fn is_within(tab: BrowserTab, target: Str, frame: Str) -> Bool {
  (boxes, outer) = (tab.bounding_boxes(target), tab.bounding_box(css(frame)))
  not boxes.is_empty() and boxes.all(box => outer.x <= box.x and right_of(box) <= right_of(outer))
}

fn right_of(box: BoundingBox) -> F64 { box.x + box.width }

test "both forecasts can be read side by side on a tablet" {
  (width, pointer) = each((780, Pointer.finger), (820, :finger), (844, :finger), (800, :mouse))
  tab = open_screen("/", width, pointer)
  totals = css(".workings tr:has(.total) > :nth-last-child(-n + 2)")
  expect tab.texts(totals) == ["$4,701,897", "$6,443,400"]
  expect is_within(tab, totals, ".workings")
  expect not tab.overflows_horizontally(css("html, .workings .data-table"))
}

test "a deal's whole effect can be read on a tablet" {
  tab = open_screen("/", each(780, 1376), :finger)
  ends = css("#deals tbody tr:first-child > :is(:first-child, :last-child)")
  expect tab.texts(ends) == ["Cormorant Outfitters", "−$202,300"]
  expect is_within(tab, ends, "#deals")
  expect not tab.overflows_horizontally(css("html, #deals .data-table"))
}

test "the waterfall's Clear is clear of its sentence, and a tap on it undoes the choices" {
  tab = open_screen("/?explain=history&owner=marcus&sink=lost", each(320, 375, 600), :finger)
  clear = css("#moved button", text: "Clear")
  others = tab.bounding_boxes(css("#moved > header :is(p, .segmented)"))
  expect not others.any(box => box.overlaps(tab.bounding_box(clear)))
  tab.tap(clear)
  expect tab.address() == "/?explain=history"
  expect tab.texts(css("#moved [aria-pressed=true]")) == ["History’s forecast"]
}

test "the small charts' Clear is clear of the names of what's chosen" {
  tab = open_screen(
    "/?sink=lost&owner=marcus&stage=contract&delays=often",
    each(390, 1200),
    :finger,
  )
  names = css(".breakdown hgroup p")
  expect tab.texts(names)
    == ["$238k in 1 deal · Marcus Bell · Contract · Postponed 3 times or more"]
  expect is_within(tab, names, ".breakdown") and not tab.overflows_horizontally(names)
  clear = tab.bounding_box(css(".breakdown button", text: "Clear"))
  expect not clear.overlaps(tab.bounding_box(names))
}

test "the page fits a small phone, with its switches and its odds whole" {
  tab = open_screen("/", each(320, 344, 360), :finger)
  expect not tab.overflows_horizontally(css("html, .segmented button, .odds p, .data-table"))
  expect tab.texts(css(".masthead button")) == ["Q1 2026", "Q2 2026", "Q3 2026", "Q4 2026"]
  expect is_within(tab, css(".masthead button"), "html")
  expect is_within(tab, css("#moved .segmented button"), "#moved")
  expect is_within(tab, css(".odds p", text: "Team 85%"), ".workings .data-table")
}

// A tap leaves the focus on the ribbon, so its caption stays.
test "a tapped ribbon's caption fits the screen and covers no label" {
  tab = open_screen("/?from=5&to=5", each(320, 720), :finger)
  tab.tap("Expected → Still expected: $7,038k in 113 deals")
  expect is_within(tab, css(".caption"), "html")
  caption = tab.bounding_box(css(".caption"))
  expect not tab.bounding_boxes(css(".tag, .bridge li")).any(label => label.overlaps(caption))
}

fn table_fits(tab: BrowserTab) -> Bool {
  tab.bounding_box(css("#deals table")).width <= tab.bounding_box(css("#deals > header")).width
}

test "the last column isn't cut off on a small laptop" {
  tab = open_tab("/?sink=pushed")
  tab.resize(1160, 800)
  expect table_fits(tab)
}

// Columns come and go at whole numbers of rems, and the table is tightest just as one comes.
test "every column that's shown fits in the panel, at every width" {
  set_time_limit(5m)
  tab = open_tab("/?from=1")
  tab.type("Rows per page", "100")
  for rems in 20..=90 {
    tab.resize(16 * rems, 800)
    expect table_fits(tab)
  }
}

test "the waterfall fits with its Clear, and its largest amounts leave room for the bars" {
  set_time_limit(2m)
  tab = open_tab("/?from=0&sink=open{each("", "&explain=history&stage=contract&delays=often")}")
  expect tab.is_visible(css("#moved .clear"))
  for width in [320, 390, 480, 704, 896, 1280] {
    tab.resize(width, 800)
    expect not tab.overflows_horizontally(css("#moved"))
    for chart in [".waterfall", ".salespeople"] {
      expect tab.bounding_box(css("{chart} li:first-child .lane")).width >= 80.0
      expect not tab.overflows_horizontally(css("{chart} li b"))
      expect not tab.overflows_horizontally(css("{chart} li span:has(+ b)"))
    }
  }
}

test "a week's tooltip ends with its range, and fits a phone" {
  tab = open_tab("/")
  tab.resize(each(320, 1280), 800)
  tab.focus(css("[aria-label^='Nov 6:']"))
  tab.press("tab")
  wait(1s)
  expect tab.texts(css(".tip"))
    == ["Nov 13: team $6.12M, history $4.71M, won $2.78M, range $4.16M to $5.25M"]
  (tip, page) = (tab.bounding_box(css(".tip")), tab.bounding_box(css("html")))
  expect 0.0 <= tip.x and tip.x + tip.width <= page.width
  expect not tab.overflows_horizontally(css(".tip"))
}

// May's dates are the widest.
test "the dates under the chart stay apart, on a phone too" {
  tab = open_tab("/?quarter=q2")
  for width in [320, 390, 448, 1280] {
    tab.resize(width, 800)
    boxes = tab.texts(css(".day")).map(day => tab.bounding_box(css(".day", text: day)))
    expect boxes.size >= 4
    for i in 1..boxes.size {
      expect boxes[i - 1].x + boxes[i - 1].width + 4.0 <= boxes[i].x
    }
  }
}

test "the quarter's end doesn't strike through a date" {
  tab = open_tab("/")
  tab.type("Search these deals", "Calloway Mills")
  tab.click("Calloway Mills")
  tab.resize(each(1280, 390), 800)
  line = tab.bounding_box(css(".quarter-end"))
  for date in ["Nov 13", "Dec 18"] {
    expect not tab.bounding_box(css(".promises .date", text: date)).overlaps(line)
  }
}

// Each date in a deal's history is whole and inside the sheet, and nothing else is drawn in its
// place.
fn check_legible(tab: BrowserTab) {
  line = tab.bounding_box(css(".quarter-end"))
  expect is_within(tab, css(".quarter-end span"), "dialog")
  for (rows, date, neighbor) in [
    (".promises p", ".date", ".bar"), (".diary li", ".muted", ".keyed"),
  ] {
    dates = css("{rows} {date}")
    expect is_within(tab, dates, "dialog") and not tab.overflows_horizontally(dates)
    for number in 1..=tab.count(css(rows)) {
      row = "{rows}:nth-of-type({number})"
      box = tab.bounding_box(css("{row} {date}"))
      expect not box.overlaps(line) and not box.overlaps(tab.bounding_box(css("{row} {neighbor}")))
    }
  }
}

test "every date in a deal's history can be read, on a phone too" {
  set_time_limit(5m)
  tab = open_tab(each("/?quarter=q1&from=1&to=2&delays=often", "/?sink=pushed"))
  tab.resize(each(320, 1280), 800)
  accounts = tab.texts(css("#deals .row-link"))
  expect not accounts.is_empty()
  for account in accounts {
    tab.click(account)
    check_legible(tab)
    tab.click("Close")
  }
}
