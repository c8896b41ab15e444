import ./examples { deal, entry, expected_total }

test "a snapshot shows a deal as it stood that week" {
  won = deal(2, [entry(100, 8), entry(120, 8), entry(90, 8)], outcome: :won)
  expect won.at(1) is none
  expect won.at(3) == Standing { stage: :demo, amount: 120, due: 8, status: :open }
  expect won.at(4) == Standing { stage: :demo, amount: 90, due: 8, status: :won(4) }
  expect won.at(5000) == won.at(4)
}

test "a snapshot has that week's stage and close date, and says why a deal was lost" {
  reason = each(LossReason.rival, :price, :no_decision)
  lost = deal(2, [entry(5, 8), entry(5, 30, stage: :contract)], outcome: :lost(reason))
  expect lost.at(2) == Standing { stage: :demo, amount: 5, due: 8, status: :open }
  expect lost.at(3) == Standing { stage: :contract, amount: 5, due: 30, status: :lost(reason) }
}

test "expected money is what's open and due by the quarter's last week, or overdue" {
  deals = [
    deal(14, [entry(1, 25)]),
    deal(14, [entry(20, 26)]),
    deal(10, [entry(300, 12)]),
    deal(14, [entry(4000, 20)], outcome: :won),
    deal(14, [entry(50_000, 20)], outcome: :lost(:price)),
    deal(16, [entry(600_000, 20)]),
  ]
  expect expected_total(deals, Snapshot { quarter: 1, number: 3 }) == 301
}

test "only a later close date is a postponement, and only once it has happened" {
  slipping = deal(3, [entry(1, 6), entry(1, 8), entry(1, 7), entry(1, 7), entry(1, 20)])
  expect [0, 3, 4, 6, 7, 90].map(week => slipping.postponements(week)) == [0, 0, 1, 1, 2, 2]
}

test "a quarter's last Friday is its week 13, and the next one's week 0" {
  deals = [
    deal(12, [entry(1, 12)], outcome: :won),
    deal(12, [entry(20, 25)]),
    deal(12, [entry(300, 26)]),
  ]
  (closing, opening) = (Snapshot { quarter: 0, number: 13 }, Snapshot { quarter: 1, number: 0 })
  expect (won_total(deals, closing), expected_total(deals, closing)) == (1, 0)
  expect (won_total(deals, opening), expected_total(deals, opening)) == (0, 20)
}
