// A second click in the same spot undoes the first.
import test_tabs { css }
import ./screens { open_screen, press_at }

with test_tabs

test "a second click undoes a salesperson, with postponements chosen" {
  tab = open_screen("/", 1400, :mouse)
  tab.click(css(".delays button", showing: "3 times or more"))
  spot = tab.bounding_box(css(".owners button", showing: "Marcus Bell"))
  press_at(tab, spot, :mouse)
  expect tab.address() == "/?delays=often&owner=marcus"
  press_at(tab, spot, :mouse)
  expect tab.address() == "/?delays=often"
  expect tab.texts(css("#deals h2 + p"))
    == ["All the money: $2,351k in 33 deals · Postponed 3 times or more"]
}

// With the heading out of view, Chromium would scroll to make up for anything that it gained.
test "a second tap undoes the postponements, with a salesperson chosen" {
  tab = open_screen("/", 390, :finger)
  tab.scroll_by(css("h1"), 0.0, tab.bounding_box(css(".breakdown")).y - 50.0)
  tab.tap(css(".owners button", showing: "Marcus Bell"))
  expect tab.bounding_box(css(".breakdown h2")).y > 0.0
  spot = tab.bounding_box(css(".delays button", showing: "3 times or more"))
  press_at(tab, spot, :finger)
  expect tab.address() == "/?owner=marcus&delays=often"
  press_at(tab, spot, :finger)
  expect tab.address() == "/?owner=marcus"
  expect tab.texts(css("#deals h2 + p")) == ["All the money: $2,221k in 26 deals · Marcus Bell"]
}
