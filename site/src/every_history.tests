// Opens deals' histories in every quarter, and checks each date in them.
import test_tabs { BrowserTab, css, open_tab }
import ./company { invent_deals }
import ./deals { Deal }
import ./model { date_of, week_of }

with test_tabs

// The first has the oldest deals, and the second has those that are due furthest ahead.
const selections: List<Text> = ["delays=often", "sink=pushed"]

fn check_dates(tab: BrowserTab, deal: Deal, until: Int) {
  first = deal.entries[0]
  var days: List<Text> = [date_of(deal.opened)]
  var promised: List<Text> = [date_of(first.due)]
  var phrases: List<Text> = ["due {date_of(first.due)}"]
  for age in 1..min(deal.entries.size, until - deal.opened + 1) {
    (was, now) = (deal.entries[age - 1], deal.entries[age])
    has_closed = deal.outcome is not none and age == deal.entries.size - 1
    if now != was or has_closed { days.push(date_of(deal.opened + age)) }
    if now.due != was.due {
      promised.push(date_of(now.due))
      phrases.push("from {date_of(was.due)} to {date_of(now.due)}")
    }
  }

  expect tab.texts(css(".story hgroup p"))
    == ["{model.owners[Int(deal.owner)]}’s deal, as of {date_of(until)}"]
  expect tab.texts(css(".promises p")) == promised
  expect Set.of(tab.texts(css(".diary .muted"))) == Set.of(days)
  lines = tab.texts(css(".diary .keyed"))
  for phrase in phrases { expect lines.any(line => line.ends_with(phrase)) }
}

test "a date in a deal's history has its year just when that isn't the quarter's" {
  set_time_limit(5m)
  deals = invent_deals()
  quarter = each(1, 2, 3, 4)
  tab = open_tab("/")
  for selection in selections {
    tab.visit("/?quarter=q{quarter}&from=1&to=11&{selection}")
    accounts = tab.texts(css("#deals .row-link"))
    expect not accounts.is_empty()
    for deal in deals.filter(other => accounts.has(other.account)) {
      tab.click(deal.account)
      check_dates(tab, deal, week_of(quarter, 11))
      tab.click("Close")
    }
  }
}
