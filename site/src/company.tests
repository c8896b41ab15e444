import ./calendar { Span, end_of, snapshot_of, week_zero }
import ./deals { won_total }
import ./examples { expected_total }
import ./fates { compare }
import ./flow { Sink, Source }
import ./forecast { forecast }
import ./periods { Period, newest_snapshot }

test "no record is dated after the newest snapshot, and no account has two deals" {
  deals = invent_deals()
  expect deals.all(deal => deal.opened + deal.entries.size - 1 <= latest_week)
  expect Set.of(deals.map(deal => deal.account)).size == deals.size
}

test "every size is a whole number of thousands" {
  for deal in invent_deals() {
    expect deal.entries.all(entry => entry.amount > 0 and entry.amount % 1000 == 0)
  }
}

test "a finished quarter expects nothing more" {
  deals = invent_deals()
  for quarter in 0..7 { expect expected_total(deals, end_of(quarter)) == 0 }
}

test "the quarter looked safe six weeks ago, though not to history, and now it doesn't" {
  deals = invent_deals()
  span = Span { quarter: Period.q4.quarter, from: latest_week - 6, to: latest_week }
  (then, now) = (forecast(deals, span.earlier()), forecast(deals, span.later()))
  expect then.by_history() < Period.q4.target < then.by_team()
  expect now.by_team() < Period.q4.target
}

test "every pair of snapshots that can be picked agrees with the forecasts beside it" {
  set_time_limit(120s)
  deals = invent_deals()
  for quarter in Period.all.map(period => period.quarter) {
    for to in week_zero(quarter)..=newest_snapshot(quarter).week() {
      now = forecast(deals, snapshot_of(quarter, to))
      for from in week_zero(quarter)..=to {
        span = Span { quarter, from, to }
        moves = compare(deals, span)
        expect Source.expected.total(moves) == expected_total(deals, span.earlier())
        expect Sink.open.total(moves) == now.stages.sum(row => row.open)
        expect Sink.won.total(moves) == now.won - won_total(deals, span.earlier())
      }
    }
  }
}
