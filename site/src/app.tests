// The fixed figures in the page tests were worked out from the invented deals by a separate
// program, which shared no code with the page.
import test_tabs { css, open_tab }

with test_tabs

test "the page opens on the last six weeks" {
  tab = open_tab("/")
  expect tab.texts(css(".timeline .chosen")) == ["Oct 30", "Dec 11"]
  expect tab.texts(css(".summary h2, .summary p")) == [
    "The team’s figure fell $2.19M in 6 weeks",
    "On Oct 30 the quarter looked $1.64M above target. By Dec 11 it was $549k short of target.",
  ]
  expect tab.texts(css(".summary .tone-won dd")) == ["$3.73M", "78% of the $4.80M target"]
  expect tab.texts(css(".summary .tone-team dd")) == ["$4.25M", "$6.44M on Oct 30"]
  expect tab.texts(css(".summary .tone-history dd"))
    == ["$4.19M", "Range $3.91M to $4.48M", "$4.70M on Oct 30"]
}

test "the slider and the lists follow each other, and a reload keeps the choice" {
  tab = open_tab("/")
  tab.type("Earlier snapshot, Oct 30", "1")
  tab.type("To", "Oct 9")
  expect tab.value("From") == "91" and tab.value("Later snapshot, Oct 9") == "2"
  tab.reload()
  expect tab.is_visible("The team’s figure rose $323k in 1 week")
}

test "a date that's moved past the other takes it along" {
  tab = open_tab("/")
  tab.type("To", "Oct 9")
  expect tab.texts(css(".timeline .chosen")) == ["Oct 9"]
  tab.type("From", "Nov 6")
  expect tab.texts(css(".timeline .chosen")) == ["Nov 6"]
  expect tab.is_visible("Pick two different weeks to see what changed")
}

test "another quarter opens on the same weeks, as far as it has them" {
  tab = open_tab("/?quarter=q2&from=7&to=13")
  expect tab.texts(css(".timeline .chosen")) == ["May 15", "Jun 26"]
  expect tab.texts(css(".summary .tone-won dd")) == ["$3.62M", "95% of the $3.80M target"]
  tab.click("Q4 2026")
  expect tab.texts(css(".timeline .chosen")) == ["Nov 13", "Dec 11"]
  expect tab.value("Earlier snapshot, Nov 13") == "7"
    and tab.value("Later snapshot, Dec 11") == "11"
}

test "a link with impossible weeks shows the nearest real ones" {
  tab = open_tab("/?from=-4&to=9000")
  expect tab.texts(css(".timeline .chosen")) == ["Oct 2", "Dec 11"]
  tab.visit("/?quarter=q9&from=soon")
  expect tab.texts(css(".timeline .chosen")) == ["Oct 30", "Dec 11"]
}

test "a link's unknown values are ignored, and the rest are kept" {
  tab = open_tab("/?owner=nobody&stage=demo&explain=maybe")
  expect tab.texts(css(".breakdown hgroup p")) == ["$740k in 13 deals · Demo"]
  expect tab.texts(css("#moved .segmented [aria-pressed=true]")) == ["The team’s figure"]
}

test "a link whose weeks are out of order compares the second with itself" {
  tab = open_tab("/?from=9&to=3")
  expect tab.texts(css(".ends span")) == ["From Oct 16", "By Oct 16"]
  expect tab.texts(css("#deals hgroup p"))
    == ["All the money: $8,496k in 134 deals", "Effect on the team’s figure: $0"]
}

test "a link can name a detail without its fate, and has no deals if it names another fate" {
  tab = open_tab("/?detail=rival")
  expect tab.texts(css(".breakdown hgroup > *")) == ["Lost to a rival", "$411k in 10 deals"]
  expect tab.texts(css("#deals h2 + p")) == ["Lost to a rival: $411k in 10 deals"]
  tab.visit("/?sink=won&detail=rival")
  expect tab.texts(css(".breakdown hgroup > *")) == ["Lost to a rival", "No deals"]
  expect tab.texts(css("#deals hgroup p"))
    == ["Lost to a rival: No deals", "Effect on the team’s figure: $0"]
}

test "the page follows a thumb while it's dragged" {
  tab = open_tab("/")
  tab.point_at(css(".timeline"), tab.bounding_box(css(".timeline")).width - 8.0, 10.0)
  tab.pointer_down()
  tab.point_at(css(".timeline"), tab.bounding_box(css(".timeline")).width * 0.7, 10.0)
  expect tab.texts(css(".ends span")) == ["From Oct 30", "By Nov 20"]
  tab.point_at(css(".timeline"), 0.0, 10.0)
  tab.pointer_up()
  expect tab.address() == "/?from=5&to=5"
}

test "a jump to the forecast keeps what's been chosen" {
  tab = open_tab("/?sink=lost&from=2")
  tab.click(css("nav a", text: "Forecast"))
  expect tab.value("From") == "92" and tab.texts(css(".breakdown h2")) == ["Lost"]
}

test "Tab can reach everything that has a tooltip" {
  tab = open_tab("/")
  expect tab.count(css("[data-tip]")) > 0
  expect tab.texts(css("[data-tip]:not(button:not([tabindex]), [tabindex='0'])")) == []
}

test "no run of clicks and keys breaks the page" {
  set_time_limit(5m)
  tab = open_tab(each("/", "/?quarter=q1&from=13", "/?from=1&source=grew&detail=rival&sink=won"))
  tab.run_random_steps(60)
}
