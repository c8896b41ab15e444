// Part of every quarter comes from deals that weren't expected until late in it. Close rates can't
// see those, so a forecast that left them out would nearly always be too low.
import ./calendar { Quarter, Snapshot, end_of, last_week, same_week_in }
import ./close_rates { closed_in }
import ./deals { Deal, Dollars, Stage }

// What the deal brought to earlier quarters after this week of them, without having been expected.
pub fn latecomer_money(deal: Deal, now: Snapshot) -> Int {
  claim result == range_list(0, now.quarter).sum(quarter => unexpected_win(deal, now, quarter))

  var total = 0
  for quarter in 0..now.quarter { total += unexpected_win(deal, now, quarter) }
  total
}

pub fn unexpected_win(deal: Deal, now: Snapshot, quarter: Quarter) -> Dollars {
  spec is_latecomer = deal.outcome == :won
    and same_week_in(quarter, now).week() < deal.last_entered() <= last_week(quarter)
    and deal.expected_at(same_week_in(quarter, now)) is none
  claim result == if is_latecomer { deal.entries[deal.entries.size - 1].amount } else { 0 }

  (then, end) = (same_week_in(quarter, now), end_of(quarter))
  if deal.was_won(then.week() + 1, end.week()) and deal.expected_at(then) is none {
    deal.won_amount(end)
  } else {
    0
  }
}

// History neither misses a past quarter's win nor counts it twice. By that week it had been won
// already, or it's in the close rate of one stage, or it's a latecomer.
pub proof fn each_win_counts_once(deal: Deal, now: Snapshot, quarter: Quarter) {
  require quarter < now.quarter

  spec won = deal.won_amount(end_of(quarter))
  spec in_close_rates =
    Stage.all.sum(stage => if closed_in(deal, stage, now, quarter) == true { won } else { 0 })
  claim won
    == deal.won_amount(same_week_in(quarter, now))
      + in_close_rates
      + unexpected_win(deal, now, quarter)
}
