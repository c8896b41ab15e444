import test_tabs { css, open_tab, wait }

test "a figure says what it means when Tab reaches it" with test_tabs {
  tab = open_tab("/")
  tab.press_in("To", "tab")
  wait(1s)
  expect tab.texts(css(".tip")) == ["Everything signed since the quarter began"]
}
