// A second click in the same spot undoes the first.
import test_tabs { BrowserTab, css }
import ./company { Period }
import ./filters { Filter }
import ./forecast { Forecaster }
import ./screens { Pointer, open_screen, press_at }

with test_tabs

test "a second click undoes a salesperson, with postponements chosen" {
  tab = open_screen("/", 1400, :mouse)
  tab.click(css(".delays button", showing: "3 times or more"))
  spot = tab.bounding_box(css(".owners button", showing: "Marcus Bell"))
  press_at(tab, spot, :mouse)
  expect tab.address() == "/?delays=often&owner=marcus"
  press_at(tab, spot, :mouse)
  expect tab.address() == "/?delays=often"
  expect tab.texts(css("#deals h2 + p"))
    == ["All the money: $2,351k in 33 deals · Postponed 3 times or more"]
}

// With the heading out of view, Chromium would scroll to make up for anything that it gained.
test "a second tap undoes the postponements, with a salesperson chosen" {
  tab = open_screen("/", 390, :finger)
  tab.scroll_by(css("h1"), 0.0, tab.bounding_box(css(".breakdown")).y - 50.0)
  tab.tap(css(".owners button", showing: "Marcus Bell"))
  expect tab.bounding_box(css(".breakdown h2")).y > 0.0
  spot = tab.bounding_box(css(".delays button", showing: "3 times or more"))
  press_at(tab, spot, :finger)
  expect tab.address() == "/?owner=marcus&delays=often"
  press_at(tab, spot, :finger)
  expect tab.address() == "/?owner=marcus"
  expect tab.texts(css("#deals h2 + p")) == ["All the money: $2,221k in 26 deals · Marcus Bell"]
}

// The place on the page of all that can be chosen: bars, ribbons, findings, steps and the switch.
fn places(tab: BrowserTab) -> List<Text> {
  page = tab.bounding_box(css("html"))
  tab.bounding_boxes(css("main [aria-pressed]")).map(box => {
    [box.x - page.x, box.y - page.y, box.width, box.height].map(n => n.to_fixed(1)).join(" ")
  })
}

type Width = Int where 320 <= it <= 1500
type WeekNumber = Int where 0 <= it <= 13

test "nothing that can be chosen moves, whatever is chosen" (
  filter: Filter,
  period: Period,
  from: WeekNumber,
  explain: Forecaster,
  width: Width,
  pointer: Pointer,
) {
  set_time_limit(2m)
  var address = "/?quarter={period.name}&from={from}&explain={explain.name}"
  tab = open_screen(address, width, pointer)
  unchosen = places(tab)
  for (name, choice) in [
    ("source", filter.part.source?.name),
    ("sink", filter.part.sink?.name),
    ("detail", filter.part.detail?.name),
    ("owner", filter.owner?.name),
    ("stage", filter.stage?.name),
    ("delays", filter.delays?.name),
  ] {
    if choice is some(chosen) { address.add("&{name}={chosen}") }
  }

  tab.visit(address)
  expect places(tab) == unchosen
}

// A heading is about to wrap at only a few widths, which drawn cases would seldom hit.
test "the wordiest choices and the findings move nothing, at any width" {
  set_time_limit(5m)
  widths = List.filled_by(60, i => 320 + i * i / 3 + i)
  tab = open_screen("/", 320, each(Pointer.mouse, :finger))
  var unchosen = List<List<Text>>()
  for width in widths {
    tab.resize(width, 800)
    unchosen.push(places(tab))
  }

  for choice in [
    "source=expected&sink=open&owner=tom&stage=discovery&delays=often",
    "source=new&sink=open&detail=advanced&owner=marcus&stage=contract&delays=zero",
    "sink=pushed&owner=marcus",
    "sink=lost&stage=contract",
    "sink=open&delays=often",
  ] {
    tab.visit("/?{choice}")
    for i, width in widths {
      tab.resize(width, 800)
      expect (choice, width, places(tab)) == (choice, width, unchosen[i])
    }
  }
}

// A choice shortens the list of deals, and a page that gets shorter may have to scroll back.
test "a second click undoes a step in a tall window that's scrolled to the end" {
  tab = open_screen("/", 1440, :mouse, height: 2400)
  tab.scroll_by(css("h1"), 0.0, 5000.0)
  spot = tab.bounding_box("Pulled in +$60,300")
  press_at(tab, spot, :mouse)
  expect tab.address() == "/?source=pulled_in"
  expect tab.bounding_box("Pulled in +$60,300") == spot
  press_at(tab, spot, :mouse)
  expect tab.address() == "/"
}
