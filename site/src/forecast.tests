import ./examples { deal, entry }

// These are weeks 14 and 15 of the records.
const second_week = Snapshot { quarter: 1, number: 2 }
const third_week = Snapshot { quarter: 1, number: 3 }

// In the second week of the first quarter, four deals were at Demo, and one was won in time.
fn first_quarter() -> List<Deal> {
  [
    deal(1, List.filled(12, entry(10, 12)), outcome: :won),
    deal(1, List.filled(13, entry(70, 12)), outcome: :won),
    deal(1, [entry(10, 5), entry(10, 5)], outcome: :lost(:rival)),
    deal(1, [entry(10, 5), entry(10, 40)]),
    // These weren't expected in that week, so they're latecomers, and not part of its close rate.
    deal(2, [entry(10, 5), entry(10, 5)], outcome: :won),
    deal(1, [entry(10, 20), entry(10, 20)], outcome: :won),
  ]
}

test "history's odds come from the same week of earlier quarters" {
  deals = first_quarter() + [deal(13, [entry(1000, 20)]), deal(13, [entry(9000, 26)])]
  made = forecast(deals, second_week)
  expect made.stages[1]
    == StageForecast { stage: :demo, open: 1000, rate: CloseRate { won: 1, seen: 4 } }
  expect (made.won, made.by_history(), made.by_team()) == (70, 340, 420)
}

test "a stage with no history adds nothing" {
  made = forecast(first_quarter() + [deal(13, [entry(1000, 20, stage: :contract)])], second_week)
  expect (made.by_history(), made.by_team()) == (90, 920)
  expect forecast([], Snapshot { quarter: 0, number: 1 }).by_history() == 0
}

test "latecomers are averaged over the earlier quarters, from the same week on" {
  deals = first_quarter()
    + [deal(14, [entry(500, 20)], outcome: :won), deal(15, [entry(100, 20)], outcome: :won)]
  expect forecast(deals, Snapshot { quarter: 2, number: 2 }).latecomers() == (20 + 100) / 2
  expect forecast(deals, Snapshot { quarter: 2, number: 13 }).latecomers() == 0
}

test "what happens the week after a forecast doesn't change it" {
  entries = [entry(1000, 20), entry(5, 20, stage: :contract)]
  won = first_quarter() + [deal(14, entries, outcome: :won), deal(15, [entry(7, 20)])]
  lost = first_quarter() + [deal(14, entries, outcome: :lost(:price))]
  expect forecast(won, second_week) == forecast(lost, second_week)
  expect forecast(won, third_week) != forecast(lost, third_week)
}

test "each stage gets its own odds, rounded down to a dollar" {
  (stage, by_team) = each((Stage.discovery, 149), (:demo, 349), (:proposal, 599), (:contract, 849))
  past = [entry(10, 5, stage: stage), entry(10, 5, stage: :contract)]
  made = forecast(
    [
      deal(1, past, outcome: :won),
      deal(1, past, outcome: :lost(:price)),
      deal(14, [entry(999, 20, stage: stage)]),
    ],
    second_week,
  )
  expect (made.by_team(), made.by_history()) == (by_team, 499)
}

test "the first quarter's week 0 has no deals, so all of its wins are latecomers" {
  deals = first_quarter() + [deal(0, [entry(500, 5)], outcome: :won), deal(0, [entry(9, 5)])]
  before_records = forecast(deals, Snapshot { quarter: 0, number: 0 })
  expect (before_records.by_team(), before_records.by_history()) == (0, 0)

  // One of the three wins of $10 came on this very Friday.
  made = forecast(deals, Snapshot { quarter: 1, number: 0 })
  expect made.stages.all(row => row.rate.seen == 0)
  expect (made.won, made.latecomers()) == (0, 530)
}

test "week 0 learns from a win on that Friday, and not from one a week later" {
  week_zero = Snapshot { quarter: 2, number: 0 }
  that_day = deal(12, List.filled(14, entry(10, 25)), outcome: :won)
  entries = List.filled(15, entry(1000, 25))
  made = forecast([that_day, deal(12, entries, outcome: :won)], week_zero)
  expect made.stages[1]
    == StageForecast { stage: :demo, open: 1000, rate: CloseRate { won: 1, seen: 2 } }
  expect made == forecast([that_day, deal(12, entries, outcome: :lost(:price))], week_zero)
}
