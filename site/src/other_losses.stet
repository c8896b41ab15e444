// The flow chart is of expected money, so it leaves out a lost deal that wasn't expected in its
// weeks.
import ./calendar { Span }
import ./deals { Deal }
import ./fates { Move, compare, follow, is_followed, moves_of }
import ./flow { Part, money }

// `amount` adds up their final sizes.
pub data OtherLosses { deals: Int, amount: Int }

spec fn was_lost_in(span: Span, deal: Deal) -> Bool {
  deal.outcome is some(:lost(_)) and span.from < deal.last_entered() <= span.to
}

spec fn is_left_out(deal: Deal, span: Span) -> Bool {
  was_lost_in(span, deal) and not is_followed(deal, span)
}

spec fn final_size(deal: Deal) -> Int { deal.entries[deal.entries.size - 1].amount }

pub fn other_losses(deals: [Deal], span: Span) -> OtherLosses {
  claim result.deals == deals.count(deal => is_left_out(deal, span))
  claim result.amount
    == deals.sum(deal => if is_left_out(deal, span) { final_size(deal) } else { 0 })

  var count = 0, amount = 0
  for position, deal in deals {
    last = deal.at(span.to) else continue
    is_newly_lost = deal.is_lost_by(span.to) and not deal.is_lost_by(span.from)
    if is_newly_lost and follow(deal, position, span) is none {
      count += 1
      amount += last.amount
    }
  }

  OtherLosses { deals: count, amount }
}

// A deal that was lost between the snapshots is under Lost or left out, and no other deal is
// either.
pub proof fn each_loss_counts_once(deal: Deal, position: Size, span: Span) {
  spec is_charted = follow(deal, position, span)?.fate() == :lost
  claim was_lost_in(span, deal) == (is_charted or is_left_out(deal, span))
  claim not (is_charted and is_left_out(deal, span))
}

// So Lost and the line under the chart add up to all that was lost, in deals and in money.
pub proof fn losses_add_up(deals: [Deal], span: Span) {
  spec moves = compare(deals, span)
  claim if other_losses(deals, span) returns others {
    moves.count(move => move.fate() == :lost) + others.deals
      == deals.count(deal => was_lost_in(span, deal))
  }

  claim if other_losses(deals, span) returns others {
    money(Part { sink: :lost }, moves) + others.amount
      == deals.sum(deal => if was_lost_in(span, deal) { final_size(deal) } else { 0 })
  }

  moves_have_the_rest(deals, span)
}

proof fn moves_have_the_rest(deals: [Deal], span: Span) {
  spec moves = moves_of(deals, span)
  claim moves.count(move => move.fate() == :lost) + deals.count(deal => is_left_out(deal, span))
    == deals.count(deal => was_lost_in(span, deal))
  claim money(Part { sink: :lost }, moves)
      + deals.sum(deal => if is_left_out(deal, span) { final_size(deal) } else { 0 })
    == deals.sum(deal => if was_lost_in(span, deal) { final_size(deal) } else { 0 })

  if deals.size > 0 {
    last = deals.size - 1
    moves_have_the_rest(deals[..last], span)
    each_loss_counts_once(deals[last], last, span)
  }
}
