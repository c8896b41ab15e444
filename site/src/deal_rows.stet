// The list of the deals behind whatever has been clicked on, with the largest share first.
import fields
import ./deals { Deal, Dollars, Stage }
import ./effects { Odds, effect_of }
import ./fates { Move }
import ./filters { Filter, chosen_deals, chosen_money }
import ./flow { sink_of, source_of }
import ./words { signed_dollars, signed_thousands_or_dash, thousands }

// A row's amounts as the list writes them, so that a search can find what's on the screen.
pub data Written { before: Text, change: Text, after: Text, share: Text, effect: Text }

pub Written is fields.Fields

// `share` is how much of the deal's money is in what was clicked, but `effect` is always the whole
// deal's.
pub data Row {
  deal: Size,
  account: Text,
  owner: Text,
  origin: Text,
  stage: Stage,
  fate: Text,
  tone: Text,
  postponements: Int,
  before: Int,
  change: Int,
  after: Int,
  share: Int,
  effect: Int,
  written: Written,
}

pub Row is fields.Fields

fn row_of(deal: Deal, move: Move, share: Dollars, effect: Int) -> Row {
  Row {
    deal: move.deal,
    account: deal.account,
    owner: move.owner.label,
    origin: source_of(move.origin).label,
    stage: move.stage,
    fate: sink_of(move.fate()).label,
    tone: move.fate().name,
    postponements: move.postponements,
    before: move.before,
    change: move.after - move.before,
    after: move.after,
    share,
    effect,
    written: write_amounts(move, share, effect),
  }
}

fn write_amounts(move: Move, share: Dollars, effect: Int) -> Written {
  Written {
    before: thousands(move.before),
    change: signed_thousands_or_dash(move.after - move.before),
    after: thousands(move.after),
    share: thousands(share),
    effect: signed_dollars(effect),
  }
}

pub fn rows_of(deals: [Deal], moves: [Move], filter: Filter, odds: Odds) -> List<Row> {
  // The list adds up to what was clicked, in money and in deals.
  claim result.sum(row => row.share) == chosen_money(filter, moves)
  claim result.size == chosen_deals(filter, moves)

  // The heading's total has each chosen deal's whole effect.
  claim result.sum(row => row.effect)
    == moves.sum(move => if filter.share(move) > 0 { effect_of(move, odds) } else { 0 })

  // A deal is listed if any of its money was chosen, however little, and none is repeated.
  claim every position: Size {
    result.count(row => row.deal == position)
      == moves.count(move => move.deal == position and filter.share(move) > 0)
  }

  claim every row in result {
    any move in moves {
      describes(row, move, deals)
        and row.share == filter.share(move)
        and row.effect == effect_of(move, odds)
    }
  }

  claim every i in 1..result.size { result[i - 1].share >= result[i].share }

  rows = moves.map(move => row_of(deals[move.deal], move, filter.share(move), odds.effect(move)))
  prove rows.count(row => row.share > 0) == chosen_deals(filter, moves)
  prove every position: Size {
    rows.count(row => row.deal == position and row.share > 0)
      == moves.count(move => move.deal == position and filter.share(move) > 0)
  }

  rows.filter(row => row.share > 0).sorted_by(row => -row.share)
}

spec fn describes(row: Row, move: Move, deals: [Deal]) -> Bool {
  row.deal == move.deal
    and deals.get(move.deal)?.account == row.account
    and row.owner == move.owner.label
    and row.origin == source_of(move.origin).label
    and row.stage == move.stage
    and row.fate == sink_of(move.fate()).label
    and row.tone == move.fate().name
    and row.postponements == move.postponements
    and row.before == move.before
    and row.before + row.change == row.after
    and row.after == move.after
}
