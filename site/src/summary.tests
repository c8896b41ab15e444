import test_tabs { css, open_tab, wait }

test "a figure says what it means when Tab reaches it" with test_tabs {
  tab = open_tab("/")
  tab.press_in("To", "tab")
  wait(1s)
  expect tab.texts(css(".tip")) == ["Everything signed since the quarter began"]
}

test "only history has a range, which is the whole team's on the second Friday" with test_tabs {
  tab = open_tab(each("/", "/?explain=history&owner=marcus&sink=lost"))
  expect tab.texts(css(".summary .range")) == ["Range $3.91M to $4.48M"]
  tab.type("To", "Nov 13")
  expect tab.texts(css(".summary .tone-history .range")) == ["Range $4.16M to $5.25M"]
  tab.visit("/?quarter=q2&to=13")
  expect tab.is_visible("Won by Jun 26") and tab.count(css(".summary .range")) == 0
}
