// Part of every quarter comes from deals that weren't expected until late in it. Close rates can't
// see those, so a forecast that left them out would nearly always be too low.
import ./calendar { Quarter, Week, last_week, quarter_of, same_week_in }
import ./deals { Deal, Dollars }

// What the deal brought to earlier quarters after this week of them, without having been expected.
pub fn latecomer_money(deal: Deal, week: Week) -> Int {
  claim result
    == range_list(0, quarter_of(week)).sum(quarter => unexpected_win(deal, week, quarter))

  var total = 0
  for quarter in 0..quarter_of(week) { total += unexpected_win(deal, week, quarter) }
  total
}

pub fn unexpected_win(deal: Deal, week: Week, quarter: Quarter) -> Dollars {
  (then, end) = (same_week_in(quarter, week), last_week(quarter))
  if deal.was_won(then + 1, end) and deal.expected_at(then) is none {
    deal.won_amount(end)
  } else {
    0
  }
}
