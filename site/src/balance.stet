// The proofs that the flow chart's totals agree, with each other and with the snapshots.
import ./calendar { Span }
import ./deals { Deal }
import ./fates { Detail, Fate, Move, compare, follow, moves_of }
import ./flow { Part, Sink, Source, money, sink_of, source_of }

// A deal arrives at its old size and ends at its new one, and the difference is shown by itself.
pub proof fn resizing_is_separate(move: Move, other: Fate) {
  claim Part { source: source_of(move.origin) }.share(move) == move.before
  claim Part { sink: sink_of(move.fate()) }.share(move) == move.after
  claim Part { source: :grew }.share(move) == max(move.after - move.before, 0)
  claim Part { sink: :shrank }.share(move) == max(move.before - move.after, 0)

  // None of its money shows under a fate that isn't its own.
  claim if other != move.fate() { Part { sink: sink_of(other) }.share(move) == 0 }
}

// What goes into the chart comes out of it.
pub proof fn no_money_is_made_or_lost(moves: [Move]) {
  claim by_source(none, moves) == by_sink(none, moves)

  ribbons_fill_their_source(moves, none)
  ribbons_fill_their_sink(moves, none)
}

// Each bar is exactly as large as the ribbons that meet it.
pub proof fn ribbons_fill_their_source(moves: [Move], source: Source?) {
  claim money(Part { source }, moves) == by_sink(source, moves)

  if moves.size > 0 { ribbons_fill_their_source(moves[..moves.size - 1], source) }
}

pub proof fn ribbons_fill_their_sink(moves: [Move], sink: Sink?) {
  claim money(Part { sink }, moves) == by_source(sink, moves)

  if moves.size > 0 { ribbons_fill_their_sink(moves[..moves.size - 1], sink) }
}

spec fn by_source(sink: Sink?, moves: [Move]) -> Int {
  money(Part { source: :expected, sink }, moves)
    + money(Part { source: :new, sink }, moves)
    + money(Part { source: :pulled_in, sink }, moves)
    + money(Part { source: :grew, sink }, moves)
}

spec fn by_sink(source: Source?, moves: [Move]) -> Int {
  money(Part { source, sink: :won }, moves)
    + money(Part { source, sink: :open }, moves)
    + money(Part { source, sink: :pushed }, moves)
    + money(Part { source, sink: :lost }, moves)
    + money(Part { source, sink: :shrank }, moves)
}

// The chart agrees with totals that are read straight from the snapshots, without following a deal.
pub proof fn chart_matches_snapshots(deals: [Deal], span: Span) {
  claim matches_snapshots(compare(deals, span), deals, span)

  moves_match_snapshots(deals, span)
}

spec fn matches_snapshots(moves: [Move], deals: [Deal], span: Span) -> Bool {
  money(Part { source: :expected }, moves) == deals.sum(deal => deal.expected_amount(span.from))
    and money(Part { sink: :open }, moves) == deals.sum(deal => deal.expected_amount(span.to))
    and money(Part { sink: :won }, moves)
      == deals.sum(deal => deal.won_amount(span.to)) - deals.sum(deal => deal.won_amount(span.from))
}

proof fn moves_match_snapshots(deals: [Deal], span: Span) {
  claim matches_snapshots(moves_of(deals, span), deals, span)

  if deals.size > 0 {
    last = deals.size - 1
    moves_match_snapshots(deals[..last], span)
    move_matches_snapshots(deals[last], last, span)
  }
}

proof fn move_matches_snapshots(deal: Deal, position: Size, span: Span) {
  spec won = deal.won_amount(span.to) - deal.won_amount(span.from)
  claim match follow(deal, position, span) {
    some(move) => Part { source: :expected }.share(move) == deal.expected_amount(span.from)
      and Part { sink: :open }.share(move) == deal.expected_amount(span.to)
      and Part { sink: :won }.share(move) == won
    none => deal.expected_amount(span.from) == 0 and deal.expected_amount(span.to) == 0 and won == 0
  }
}
