import test_tabs { BrowserTab, css, open_tab }
import ./model { day_of, week_of }

with test_tabs

fn earlier_thumb() -> Text { css("input[aria-label^='Earlier snapshot']") }

fn later_thumb() -> Text { css("input[aria-label^='Later snapshot']") }

fn check_names(tab: BrowserTab, from: Str, to: Str) {
  expect tab.attribute(earlier_thumb(), "aria-label") == "Earlier snapshot, {from}"
  expect tab.attribute(later_thumb(), "aria-label") == "Later snapshot, {to}"
}

test "the thumbs tell a screen reader their dates" {
  check_names(open_tab("/"), "Oct 30", "Dec 11")
}

// A thumb's value is read out too, so it should be the week's number, as the page gives that.
fn check_thumbs(tab: BrowserTab, quarter: Int, from: Int, to: Int) {
  check_names(tab, day_of(week_of(quarter, from)), day_of(week_of(quarter, to)))
  expect tab.value(earlier_thumb()) == "{from}" and tab.value(later_thumb()) == "{to}"
}

test "each thumb has its own date at every stop, however it got there" {
  set_time_limit(5m)
  quarter = each(1, 2, 3, 4)
  last = model.newest_number(quarter)
  tab = open_tab("/?from=0&to=0")
  tab.click("Q{quarter} 2026")
  check_thumbs(tab, quarter, 0, 0)
  for number in 1..=last {
    tab.press_in(later_thumb(), "right")
    check_thumbs(tab, quarter, number - 1, number)
    tab.press_in(earlier_thumb(), "right")
    check_thumbs(tab, quarter, number, number)
    expect tab.is_focused(earlier_thumb())
  }

  tab.type("From", day_of(week_of(quarter, 3)))
  tab.type("To", day_of(week_of(quarter, 7)))
  check_thumbs(tab, quarter, 3, 7)
}
