import ./calendar { last_week }
import ./deals { expected_total }
import ./forecast { forecast }

test "no record is dated after the newest snapshot, and no account has two deals" {
  deals = invent_deals()
  expect deals.all(deal => deal.opened + deal.entries.size - 1 <= latest_week)
  expect Set.of(deals.map(deal => deal.account)).size == deals.size
}

test "every size is a whole number of thousands" {
  for deal in invent_deals() {
    expect deal.entries.all(entry => entry.amount > 0 and entry.amount % 1000 == 0)
  }
}

test "a finished quarter expects nothing more" {
  deals = invent_deals()
  for quarter in 0..7 { expect expected_total(deals, last_week(quarter)) == 0 }
}

test "the quarter looked safe six weeks ago, though not to history, and now it doesn't" {
  deals = invent_deals()
  (then, now) = (forecast(deals, latest_week - 6), forecast(deals, latest_week))
  expect then.by_history() < Period.q4.target < then.by_team()
  expect now.by_team() < Period.q4.target
}
