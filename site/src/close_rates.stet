// How often deals at a stage had really closed, as far as anyone knew in a given week.
//
// A deal's chances depend on how much of the quarter is left. So a week is compared with the same
// week of each earlier quarter, and a deal has only closed if it was won before that quarter ended.
import fields
import ./calendar { Quarter, Snapshot, first_week, last_week, same_week_in }
import ./deals { Deal, Stage }

// Of `seen` deals that had been expected, `won` were won in time.
pub data CloseRate { won: Int, seen: Int } where 0 <= won <= seen

pub CloseRate is fields.Fields

pub fn close_rate(deals: [Deal], stage: Stage, now: Snapshot) -> CloseRate {
  claim result.seen == deals.sum(deal => record_of(deal, stage, now).seen)
  claim result.won == deals.sum(deal => record_of(deal, stage, now).won)

  var won = 0, seen = 0
  for deal in deals {
    record = record_of(deal, stage, now)
    won += record.won
    seen += record.seen
  }

  CloseRate { won, seen }
}

// A deal that slipped from one quarter to the next counts in each quarter that expected it.
pub fn record_of(deal: Deal, stage: Stage, now: Snapshot) -> CloseRate {
  spec earlier = range_list(0, now.quarter)
  claim result.seen == earlier.count(quarter => closed_in(deal, stage, now, quarter) is not none)
  claim result.won == earlier.count(quarter => closed_in(deal, stage, now, quarter) == true)

  var won = 0, seen = 0
  for quarter in 0..now.quarter {
    is_won = closed_in(deal, stage, now, quarter) else continue
    seen += 1
    if is_won { won += 1 }
  }

  CloseRate { won, seen }
}

// Returns none unless the deal was expected, at this stage, in the same week of that quarter.
pub fn closed_in(deal: Deal, stage: Stage, now: Snapshot, quarter: Quarter) -> Bool? {
  claim (result is not none) == (deal.expected_at(same_week_in(quarter, now))?.stage == stage)
  claim if result is some(is_won) {
    is_won == (deal.outcome == :won and deal.last_entered() <= last_week(quarter))
  }

  standing = try deal.expected_at(same_week_in(quarter, now))
  if standing.stage != stage { return none }
  deal.was_won(first_week(quarter), last_week(quarter))
}

// What an amount is worth if it comes in `wins` times out of `tries`, rounded down to a dollar.
pub spec fn at_odds(amount: Int, wins: Int, tries: Int) -> Int {
  claim if amount >= 0 and wins >= 0 and tries > 0 {
    result * tries <= amount * wins < (result + 1) * tries
  }

  if tries > 0 { amount * wins / tries } else { 0 }
}

// A stage that has no history adds nothing to a forecast.
pub fn CloseRate.applied_to(self, amount: Int) -> Int {
  require amount >= 0
  claim 0 <= result <= amount
  claim result == at_odds(amount, @won, @seen)

  if @seen == 0 { 0 } else { amount * @won / @seen }
}
