// The proof that a forecast has no hindsight: erasing the future changes none of its sums.
import ./calendar { Week, quarter_of }
import ./close_rates { closed_in, record_of }
import ./deals { Deal, Stage }
import ./latecomers { latecomer_money, unexpected_win }

// The records as they were in `week`, without the deals that were opened afterward.
pub spec fn known_by(deals: [Deal], week: Week) -> [Deal] {
  // If this erased too little, the proofs below would say nothing.
  claim every deal in result { deal.last_entered() <= week }

  if deals.is_empty() { return [] }
  last = deals.size - 1
  earlier = known_by(deals[..last], week)
  if deals[last].opened <= week { earlier + [cut_short(deals[last], week)] } else { earlier }
}

// Erases the deal's later entries, and its outcome if that was still to come.
fn cut_short(deal: Deal, week: Week) -> Deal {
  claim if deal.opened <= week < deal.last_entered() { result.outcome is none }

  kept = week - deal.opened + 1
  if not (0 < kept < deal.entries.size) { return deal }
  Deal { ..deal, entries: deal.entries[..kept], outcome: none }
}

pub proof fn sums_ignore_the_future(deals: [Deal], stage: Stage, week: Week) {
  spec known = known_by(deals, week)
  claim known.sum(deal => deal.won_amount(week)) == deals.sum(deal => deal.won_amount(week))
  claim known.sum(deal => deal.expected_in_stage(stage, week))
    == deals.sum(deal => deal.expected_in_stage(stage, week))
  claim known.sum(deal => record_of(deal, stage, week).seen)
    == deals.sum(deal => record_of(deal, stage, week).seen)
  claim known.sum(deal => record_of(deal, stage, week).won)
    == deals.sum(deal => record_of(deal, stage, week).won)
  claim known.sum(deal => latecomer_money(deal, week))
    == deals.sum(deal => latecomer_money(deal, week))

  if deals.size > 0 {
    last = deals.size - 1
    sums_ignore_the_future(deals[..last], stage, week)
    deal_ignores_the_future(deals[last], stage, week)

    // Without this step, the last claim takes a long search.
    prove known.sum(deal => latecomer_money(deal, week))
      == known_by(deals[..last], week).sum(deal => latecomer_money(deal, week))
        + latecomer_money(deals[last], week)
  }
}

proof fn deal_ignores_the_future(deal: Deal, stage: Stage, week: Week) {
  spec known = cut_short(deal, week)
  claim known.won_amount(week) == deal.won_amount(week)
  claim known.expected_in_stage(stage, week) == deal.expected_in_stage(stage, week)
  claim record_of(known, stage, week) == record_of(deal, stage, week)
  claim latecomer_money(known, week) == latecomer_money(deal, week)
  claim if deal.opened > week {
    record_of(deal, stage, week).seen == 0 and latecomer_money(deal, week) == 0
  }

  prove every quarter in 0..quarter_of(week) {
    closed_in(known, stage, week, quarter) == closed_in(deal, stage, week, quarter)
  }

  prove every quarter in 0..quarter_of(week) {
    unexpected_win(known, week, quarter) == unexpected_win(deal, week, quarter)
  }
}
