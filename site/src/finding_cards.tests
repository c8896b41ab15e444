import test_tabs { css, open_tab }

with test_tabs

// The stage is the one at the start. More deals reached Contract along the way, so $1,365k of the
// money was there when it was lost.
test "each finding gives its share, and shows its deals in place of any others" {
  tab = open_tab("/?stage=demo")
  expect tab.texts(css(".findings button")) == [
    "39% of the $2,921k pushed out was Marcus Bell’s. Show these deals",
    "58% of the $1,738k lost was at Contract at the start. Show these deals",
    "18% of the $949k still expected has been postponed 3 times or more. Show these deals",
  ]
  tab.click(css(".findings .tone-pushed"))
  expect tab.is_visible("Pushed out: $1,150k in 13 deals · Marcus Bell")
  tab.click(css(".findings .tone-pushed"))
  expect tab.is_visible("All the money")
}

test "a card offers all the deals only while just its own are chosen" {
  tab = open_tab("/")
  offers = css(".findings u")
  tab.click(css(".findings .tone-lost"))
  expect tab.address() == "/?sink=lost&stage=contract"
  expect tab.texts(css("#deals h2 + p")) == ["Lost: $1,014k in 14 deals · Contract"]
  expect tab.texts(offers) == ["Show these deals", "Show all deals", "Show these deals"]
  tab.click(css(".owners button", showing: "Marcus Bell"))
  expect tab.texts(css("#deals h2 + p")) == ["Lost: $238k in 1 deal · Marcus Bell · Contract"]
  expect tab.texts(offers) == ["Show these deals", "Show these deals", "Show these deals"]
}

test "there's no finding about something that didn't happen" {
  tab = open_tab("/?from=5&to=5")
  expect tab.count(css(".findings button")) == 1
  tab.visit("/?quarter=q1&from=13")
  expect tab.count(css(".findings button")) == 0
}
