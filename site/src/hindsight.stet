// The proof that a forecast has no hindsight: erasing the future changes none of its sums.
import ./calendar { Snapshot }
import ./close_rates { closed_in, record_of }
import ./deals { Deal, Stage }
import ./latecomers { latecomer_money, unexpected_win }

// The records as they were in `week`, without the deals that were opened afterward.
pub spec fn known_by(deals: [Deal], week: Int) -> [Deal] {
  // If this erased too little, the proofs below would say nothing.
  claim every deal in result { deal.last_entered() <= week }

  if deals.is_empty() { return [] }
  last = deals.size - 1
  earlier = known_by(deals[..last], week)
  if deals[last].opened <= week { earlier + [cut_short(deals[last], week)] } else { earlier }
}

// Erases the deal's later entries, and its outcome if that was still to come.
fn cut_short(deal: Deal, week: Int) -> Deal {
  claim if deal.opened <= week < deal.last_entered() { result.outcome is none }

  kept = week - deal.opened + 1
  if not (0 < kept < deal.entries.size) { return deal }
  Deal { ..deal, entries: deal.entries[..kept], outcome: none }
}

pub proof fn sums_ignore_the_future(deals: [Deal], stage: Stage, now: Snapshot) {
  spec known = known_by(deals, now.week())
  claim known.sum(deal => deal.won_amount(now)) == deals.sum(deal => deal.won_amount(now))
  claim known.sum(deal => deal.expected_in_stage(stage, now))
    == deals.sum(deal => deal.expected_in_stage(stage, now))
  claim known.sum(deal => record_of(deal, stage, now).seen)
    == deals.sum(deal => record_of(deal, stage, now).seen)
  claim known.sum(deal => record_of(deal, stage, now).won)
    == deals.sum(deal => record_of(deal, stage, now).won)
  claim known.sum(deal => latecomer_money(deal, now))
    == deals.sum(deal => latecomer_money(deal, now))

  if deals.size > 0 {
    last = deals.size - 1
    sums_ignore_the_future(deals[..last], stage, now)
    deal_ignores_the_future(deals[last], stage, now)

    // Without this step, the last claim takes a long search.
    prove known.sum(deal => latecomer_money(deal, now))
      == known_by(deals[..last], now.week()).sum(deal => latecomer_money(deal, now))
        + latecomer_money(deals[last], now)
  }
}

proof fn deal_ignores_the_future(deal: Deal, stage: Stage, now: Snapshot) {
  spec known = cut_short(deal, now.week())
  claim known.won_amount(now) == deal.won_amount(now)
  claim known.expected_in_stage(stage, now) == deal.expected_in_stage(stage, now)
  claim record_of(known, stage, now) == record_of(deal, stage, now)
  claim latecomer_money(known, now) == latecomer_money(deal, now)
  claim if deal.opened > now.week() {
    record_of(deal, stage, now).seen == 0 and latecomer_money(deal, now) == 0
  }

  prove every quarter in 0..now.quarter {
    closed_in(known, stage, now, quarter) == closed_in(deal, stage, now, quarter)
  }

  prove every quarter in 0..now.quarter {
    unexpected_win(known, now, quarter) == unexpected_win(deal, now, quarter)
  }
}
