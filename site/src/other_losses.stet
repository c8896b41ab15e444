// The flow chart is of expected money, so it leaves out a lost deal that wasn't expected in its
// weeks.
import ./calendar { Span }
import ./deals { Deal }
import ./fates { follow, is_followed }

// `amount` adds up their final sizes.
pub data OtherLosses { deals: Int, amount: Int }

spec fn was_lost_in(span: Span, deal: Deal) -> Bool {
  deal.outcome is some(:lost(_)) and span.from < deal.last_entered() <= span.to
}

spec fn is_left_out(deal: Deal, span: Span) -> Bool {
  was_lost_in(span, deal) and not is_followed(deal, span)
}

spec fn final_size(deal: Deal) -> Int { deal.entries[deal.entries.size - 1].amount }

pub fn other_losses(deals: [Deal], span: Span) -> OtherLosses {
  claim result.deals == deals.count(deal => is_left_out(deal, span))
  claim result.amount
    == deals.sum(deal => if is_left_out(deal, span) { final_size(deal) } else { 0 })

  var count = 0, amount = 0
  for position, deal in deals {
    last = deal.at(span.to) else continue
    is_newly_lost = deal.is_lost_by(span.to) and not deal.is_lost_by(span.from)
    if is_newly_lost and follow(deal, position, span) is none {
      count += 1
      amount += last.amount
    }
  }

  OtherLosses { deals: count, amount }
}
