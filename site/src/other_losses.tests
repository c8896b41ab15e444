import ./examples { deal, entry }

test "a loss between the snapshots counts at its final size, unless the chart has it" {
  deals = [
    // These were lost on the second Friday, and as soon as they were opened.
    deal(1, [entry(9, 9), entry(9, 20), entry(9, 20), entry(1, 20)], outcome: :lost(:price)),
    deal(3, [entry(20, 9)], outcome: :lost(:rival)),
    // These were lost on the first Friday, lost after the second, followed, and not lost.
    deal(2, [entry(300, 20)], outcome: :lost(:price)),
    deal(4, [entry(4000, 20), entry(4000, 20)], outcome: :lost(:price)),
    deal(2, [entry(5, 20), entry(5, 9), entry(50_000, 20)], outcome: :lost(:price)),
    deal(2, [entry(600_000, 20)]),
  ]
  span = Span { quarter: 0, from: 2, to: 4 }
  expect other_losses(deals, span) == OtherLosses { deals: 2, amount: 21 }
  expect other_losses([], span) == OtherLosses { deals: 0, amount: 0 }
}
