import ./calendar { Span }
import ./effects { odds_of }
import ./examples { deal, entry }
import ./fates { compare }
import ./flow { Part }
import ./forecast { forecast }

test "a deal is listed for even a dollar of what was clicked, and not for nothing" {
  deals = [
    deal(2, [entry(1, 9)]),
    deal(2, [entry(900, 40)]),
    deal(2, [entry(50, 9), entry(49, 9)]),
    deal(2, [entry(30, 9), entry(10, 9)], owner: :tom),
  ]
  span = Span { quarter: 0, from: 2, to: 3 }
  (moves, odds) = (compare(deals, span), odds_of(:team, forecast(deals, span.earlier())))
  (filter, expected) = each(
    (Filter {}, "2: $50, 3: $30, 0: $1"),
    (Filter { part: Part { sink: :shrank } }, "3: $20, 2: $1"),
    (Filter { part: Part { sink: :open }, owner: :tom }, "3: $10"),
    (Filter { part: Part { sink: :won } }, ""),
  )
  listed = rows_of(deals, moves, filter, odds).map(row => "{row.deal}: ${row.share}")
  expect listed.join(", ") == expected
}
