import test_tabs { BrowserTab, css, open_tab }

with test_tabs

pub fn earlier_thumb() -> Text { css("input[aria-label^='Earlier snapshot']") }

pub fn later_thumb() -> Text { css("input[aria-label^='Later snapshot']") }

fn check_names(tab: BrowserTab, from: Str, to: Str) {
  expect tab.attribute(earlier_thumb(), "aria-label") == "Earlier snapshot, {from}"
  expect tab.attribute(later_thumb(), "aria-label") == "Later snapshot, {to}"
}

test "the thumbs tell a screen reader their dates" {
  check_names(open_tab("/"), "Oct 30", "Dec 11")
}
