// The screens on which text has been cut off or covered.
import test_tabs { BoundingBox, BrowserTab, css }
import ./screens { Pointer, open_screen }

with test_tabs

fn is_within(tab: BrowserTab, target: Str, frame: Str) -> Bool {
  outer = tab.bounding_box(css(frame))
  tab.bounding_boxes(target).all(box => outer.x <= box.x and right_of(box) <= right_of(outer))
}

fn right_of(box: BoundingBox) -> F64 { box.x + box.width }

test "both forecasts can be read side by side on a tablet" {
  (width, pointer) = each((780, Pointer.finger), (820, :finger), (844, :finger), (800, :mouse))
  tab = open_screen("/", width, pointer)
  totals = css(".workings tr:has(.total) > :nth-last-child(-n + 2)")
  expect tab.texts(totals) == ["$4,701,897", "$6,443,400"]
  expect is_within(tab, totals, ".workings")
  expect not tab.overflows_horizontally(css("html, .workings .data-table"))
}

test "a deal's whole effect can be read on a tablet" {
  tab = open_screen("/", each(780, 1376), :finger)
  ends = css("#deals tbody tr:first-child > :is(:first-child, :last-child)")
  expect tab.texts(ends) == ["Cormorant Outfitters", "−$202,300"]
  expect is_within(tab, ends, "#deals")
  expect not tab.overflows_horizontally(css("html, #deals .data-table"))
}

test "the waterfall's Clear is clear of its sentence, and a tap on it undoes the choices" {
  tab = open_screen("/?explain=history&owner=marcus&sink=lost", each(320, 375, 600), :finger)
  clear = css("#moved button", text: "Clear")
  others = tab.bounding_boxes(css("#moved > header :is(p, .segmented)"))
  expect not others.any(box => box.overlaps(tab.bounding_box(clear)))
  tab.tap(clear)
  expect tab.address() == "/?explain=history"
  expect tab.texts(css("#moved [aria-pressed=true]")) == ["History’s forecast"]
}

test "the small charts' Clear is clear of the names of what's chosen" {
  tab = open_screen(
    "/?sink=lost&owner=marcus&stage=contract&delays=often",
    each(390, 1200),
    :finger,
  )
  names = css(".breakdown hgroup p")
  expect tab.texts(names)
    == ["$238k in 1 deal · Marcus Bell · Contract · Postponed 3 times or more"]
  expect is_within(tab, names, ".breakdown") and not tab.overflows_horizontally(names)
  clear = tab.bounding_box(css(".breakdown button", text: "Clear"))
  expect not clear.overlaps(tab.bounding_box(names))
}

test "the page fits a small phone, with its switches and its odds whole" {
  tab = open_screen("/", each(320, 344, 360), :finger)
  expect not tab.overflows_horizontally(css("html, .segmented button, .odds p, .data-table"))
  expect tab.texts(css(".masthead button")) == ["Q1 2026", "Q2 2026", "Q3 2026", "Q4 2026"]
  expect is_within(tab, css(".masthead button"), "html")
  expect is_within(tab, css("#moved .segmented button"), "#moved")
  expect is_within(tab, css(".odds p", text: "Team 85%"), ".workings .data-table")
}

// A tap leaves the focus on the ribbon, so its caption stays.
test "a tapped ribbon's caption fits the screen and covers no label" {
  tab = open_screen("/?from=5&to=5", each(320, 720), :finger)
  tab.tap("Expected → Still expected: $7,038k in 113 deals")
  expect is_within(tab, css(".caption"), "html")
  caption = tab.bounding_box(css(".caption"))
  expect not tab.bounding_boxes(css(".tag, .bridge li")).any(label => label.overlaps(caption))
}
