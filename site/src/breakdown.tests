import test_tabs { css, open_tab }

with test_tabs

const pushed_ribbon = "Expected → Pushed out: $2,647k in 42 deals"

test "with nothing clicked, the charts cover all the money" {
  tab = open_tab("/")
  expect tab.texts(css(".breakdown hgroup > *")) == ["All the money", "$7,805k in 121 deals"]
  expect tab.texts(css(".stages b")) == ["$1,194k", "$740k", "$2,334k", "$3,537k"]
}

test "clicking a ribbon filters all three charts, and clicking it again undoes that" {
  tab = open_tab("/")
  tab.click(pushed_ribbon)
  expect tab.texts(css(".owners button")) == [
    "Amara Obi $529k 9",
    "Dev Raman $94k 3",
    "Hana Sato $134k 3",
    "Inês Duarte $657k 10",
    "Marcus Bell $946k 11",
    "Tom Lindqvist $287k 6",
  ]
  expect tab.texts(css(".stages button"))
    == ["Discovery $425k 7", "Demo $389k 7", "Proposal $995k 16", "Contract $838k 12"]
  expect tab.texts(css(".delays button"))
    == ["Never $0 0", "Once $1,145k 20", "Twice $583k 8", "3 times or more $919k 14"]
  tab.click(pushed_ribbon)
  expect tab.is_visible("All the money")
}

test "clicking a bar filters the other charts, and lights its share of the ribbon" {
  tab = open_tab("/")
  tab.press_in(pushed_ribbon, "enter")
  tab.click("Marcus Bell: $946k in 11 deals")
  tab.reload()
  expect tab.texts(css(".breakdown hgroup p")) == ["$946k in 11 deals · Marcus Bell"]
  expect tab.texts(css(".stages b")) == ["$338k", "$81k", "$456k", "$71k"]
  expect tab.attribute(css("[aria-label^=Discovery] .tone-pushed"), "style") == "width: 74.1%;"

  // His $946k of $7,805k is 7.76 high.
  expect tab.attribute(css(".into-sinks .lit"), "d")
    == "M0 24.59 C50 24.59 50 40.83 100 40.83 L100 48.59 C50 48.59 50 32.35 0 32.35 Z"
  tab.click(css(".breakdown button", text: "Clear"))
  expect tab.address() == "/" and not tab.is_visible("Clear")
}

test "the charts of a change in size have only the change" {
  tab = open_tab("/")
  tab.click(css(".node.tone-shrank"))
  expect tab.texts(css(".owners b")) == ["$13k", "$45k", "$0", "$117k", "$130k", "$57k"]
}

test "a choice outlasts a change of dates, even if its ribbon goes" {
  tab = open_tab("/")
  tab.click(pushed_ribbon)
  tab.type("From", "Dec 11")
  expect tab.texts(css(".breakdown hgroup > *")) == ["Expected → Pushed out", "No deals"]
  tab.type("From", "Oct 30")
  expect tab.attribute(pushed_ribbon, "aria-pressed") == "true"
}
