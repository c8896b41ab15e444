// A second click in the same spot undoes the first. Every check that a choice moves nothing is
// here.
import random
import test_tabs { BrowserTab, css }
import ./deals { Owner, Stage }
import ./fates { Detail }
import ./filters { Delays }
import ./flow { Sink, Source }
import ./screens { Pointer, open_screen, press_at }

with test_tabs

test "a second click undoes a salesperson, with postponements chosen" {
  tab = open_screen("/", 1400, :mouse)
  tab.click(css(".delays button", showing: "3 times or more"))
  spot = tab.bounding_box(css(".owners button", showing: "Marcus Bell"))
  press_at(tab, spot, :mouse)
  expect tab.address() == "/?delays=often&owner=marcus"
  press_at(tab, spot, :mouse)
  expect tab.address() == "/?delays=often"
  expect tab.texts(css("#deals h2 + p"))
    == ["All the money: $2,351k in 33 deals · Postponed 3 times or more"]
}

// With the heading out of view, Chromium would scroll to make up for anything that it gained.
test "a second tap undoes the postponements, with a salesperson chosen" {
  tab = open_screen("/", 390, :finger)
  tab.scroll_by(css("h1"), 0.0, tab.bounding_box(css(".breakdown")).y - 50.0)
  tab.tap(css(".owners button", showing: "Marcus Bell"))
  expect tab.bounding_box(css(".breakdown h2")).y > 0.0
  spot = tab.bounding_box(css(".delays button", showing: "3 times or more"))
  press_at(tab, spot, :finger)
  expect tab.address() == "/?owner=marcus&delays=often"
  press_at(tab, spot, :finger)
  expect tab.address() == "/?owner=marcus"
  expect tab.texts(css("#deals h2 + p")) == ["All the money: $2,221k in 26 deals · Marcus Bell"]
}

// The place on the page of all that can be chosen: bars, ribbons, findings, steps and the switch.
fn places(tab: BrowserTab) -> List<Text> {
  page = tab.bounding_box(css("html"))
  tab.bounding_boxes(css("main [aria-pressed]")).map(box => {
    [box.x - page.x, box.y - page.y, box.width, box.height].map(n => n.to_fixed(1)).join(" ")
  })
}

// As in "&stage=demo", or now and then nothing.
fn draw_choice(edit draws: random.Rng, name: Str, choices: List<Text>) -> Text {
  choice = choices.get(draws.below(choices.size + 1)) else return ""
  "&{name}={choice}"
}

// The cases are drawn in one tab, since opening one for each takes several seconds.
test "nothing that can be chosen moves, whatever is chosen" {
  set_time_limit(5m)
  pointer = each(Pointer.mouse, :finger)
  tab = open_screen("/", 320, pointer)
  var draws = random.new(Int(pointer))
  for _ in 0..20 {
    width = 320 + draws.below(1 + draws.below(1400))
    tab.resize(width, 800)
    var address = "/?quarter=q{1 + draws.below(4)}&from={draws.below(14)}"
    address += draw_choice(edit draws, "explain", ["history"])
    tab.visit(address)
    unchosen = places(tab)
    address += draw_choice(edit draws, "source", Source.all.map(source => source.name))
    address += draw_choice(edit draws, "sink", Sink.all.map(sink => sink.name))
    address += draw_choice(edit draws, "detail", Detail.all.map(detail => detail.name))
    address += draw_choice(edit draws, "owner", Owner.all.map(owner => owner.name))
    address += draw_choice(edit draws, "stage", Stage.all.map(stage => stage.name))
    address += draw_choice(edit draws, "delays", Delays.all.map(delays => delays.name))
    tab.visit(address)
    expect (address, width, places(tab)) == (address, width, unchosen)
  }
}

// A heading is about to wrap at only a few widths, which drawn cases would seldom hit.
test "the wordiest choices, a step, a salesperson and the findings move nothing, at any width" {
  set_time_limit(5m)
  widths = List.filled_by(30, i => 320 + i * (i + 10)) + [390, 704, 1280]
  tab = open_screen("/", 320, each(Pointer.mouse, :finger))
  var unchosen = List<List<Text>>()
  for width in widths {
    tab.resize(width, 800)
    unchosen.push(places(tab))
  }

  for choice in [
    "source=expected&sink=open&owner=tom&stage=discovery&delays=often",
    "source=new&sink=open&detail=advanced&owner=marcus&stage=contract&delays=zero",
    "sink=lost",
    "owner=marcus",
    "sink=pushed&owner=marcus",
    "sink=lost&stage=contract",
    "sink=open&delays=often",
  ] {
    tab.visit("/?{choice}")
    for i, width in widths {
      tab.resize(width, 800)
      expect (choice, width, places(tab)) == (choice, width, unchosen[i])
    }
  }
}

// A choice shortens the list of deals, and a page that gets shorter may have to scroll back.
test "a second click undoes a step in a tall window that's scrolled as far as it can be" {
  tab = open_screen("/", 1440, :mouse, height: 2400)
  tab.scroll_by(css("h1"), 0.0, tab.bounding_box("Pulled in +$60,300").y - 100.0)
  spot = tab.bounding_box("Pulled in +$60,300")
  press_at(tab, spot, :mouse)
  expect tab.address() == "/?source=pulled_in"
  expect tab.bounding_box("Pulled in +$60,300") == spot
  press_at(tab, spot, :mouse)
  expect tab.address() == "/"
}
