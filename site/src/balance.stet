// The proofs that the flow chart's totals agree, with each other and with the snapshots.
import ./calendar { Span, Week, quarter_of }
import ./deals { Deal }
import ./fates { Detail, Fate, Move, compare, follow, is_followed, moves_of }
import ./flow { Part, Sink, Source, money, sink_of, source_of }
import ./forecast { forecast }

// A deal arrives at its old size and ends at its new one, and the difference is shown by itself.
pub proof fn resizing_is_separate(move: Move, other: Fate) {
  claim Part { source: source_of(move.origin) }.share(move) == move.before
  claim Part { sink: sink_of(move.fate()) }.share(move) == move.after
  claim Part { source: :grew }.share(move) == max(move.after - move.before, 0)
  claim Part { sink: :shrank }.share(move) == max(move.before - move.after, 0)

  // None of its money shows under a fate that isn't its own.
  claim if other != move.fate() { Part { sink: sink_of(other) }.share(move) == 0 }
}

// No change in size goes missing. Whatever a followed deal gained or lost from week to week is
// under Grew or Shrank, even if it wasn't expected in those weeks.
pub proof fn no_resizing_is_hidden(deal: Deal, position: Size, span: Span) {
  claim if follow(deal, position, span) is some(move) {
    Part { source: :grew }.share(move) - Part { sink: :shrank }.share(move)
      == weekly_changes(deal, span.from, span.to)
  }
}

spec fn weekly_changes(deal: Deal, from: Week, to: Week) -> Int {
  claim if to >= max(from, deal.opened) {
    result == size_at(deal, to) - size_at(deal, max(from, deal.opened))
  }

  if to <= from or to <= deal.opened { return 0 }
  weekly_changes(deal, from, to - 1) + size_at(deal, to) - size_at(deal, to - 1)
}

// What goes into the chart comes out of it.
pub proof fn no_money_is_made_or_lost(moves: [Move]) {
  claim by_source(none, moves) == by_sink(none, moves)

  ribbons_fill_their_source(moves, none)
  ribbons_fill_their_sink(moves, none)
}

// Each bar is exactly as large as the ribbons that meet it.
pub proof fn ribbons_fill_their_source(moves: [Move], source: Source?) {
  claim money(Part { source }, moves) == by_sink(source, moves)

  if moves.size > 0 { ribbons_fill_their_source(moves[..moves.size - 1], source) }
}

pub proof fn ribbons_fill_their_sink(moves: [Move], sink: Sink?) {
  claim money(Part { sink }, moves) == by_source(sink, moves)

  if moves.size > 0 { ribbons_fill_their_sink(moves[..moves.size - 1], sink) }
}

// The third column divides each fate exactly.
pub proof fn details_fill_their_fate(moves: [Move], fate: Fate) {
  spec sink = sink_of(fate)
  claim money(Part { sink }, moves) == Detail.all.sum(detail => money(Part { sink, detail }, moves))

  if moves.size > 0 { details_fill_their_fate(moves[..moves.size - 1], fate) }
}

// A detail has the final sizes of just its own deals, and they all come by way of its own fate.
pub proof fn details_have_their_own_deals(moves: [Move], sink: Sink, detail: Detail) {
  spec own = moves.sum(move => if move.detail == detail { move.after } else { 0 })
  claim money(Part { sink, detail }, moves) == if sink == sink_of(detail.fate) { own } else { 0 }

  if moves.size > 0 {
    details_have_their_own_deals(moves[..moves.size - 1], sink, detail)
  }
}

spec fn by_source(sink: Sink?, moves: [Move]) -> Int {
  money(Part { source: :expected, sink }, moves)
    + money(Part { source: :new, sink }, moves)
    + money(Part { source: :pulled_in, sink }, moves)
    + money(Part { source: :grew, sink }, moves)
}

spec fn by_sink(source: Source?, moves: [Move]) -> Int {
  money(Part { source, sink: :won }, moves)
    + money(Part { source, sink: :open }, moves)
    + money(Part { source, sink: :pushed }, moves)
    + money(Part { source, sink: :lost }, moves)
    + money(Part { source, sink: :shrank }, moves)
}

// The chart agrees with totals that are read straight from the snapshots, without following a deal.
pub proof fn chart_matches_snapshots(deals: [Deal], span: Span) {
  claim matches_snapshots(compare(deals, span), deals, span)

  moves_match_snapshots(deals, span)
}

// From week 0, the chart's Won is all that the quarter had won, as the top of the page gives it.
pub proof fn week_zero_misses_no_win(deals: [Deal], span: Span) {
  require span.earlier().number == 0

  spec charted = money(Part { sink: :won }, compare(deals, span))
  claim charted == deals.sum(deal => deal.won_amount(span.later()))
  claim charted == forecast(deals, span.later()).won

  // Won is the difference between the two snapshots, and week 0 has won nothing.
  chart_matches_snapshots(deals, span)
}

spec fn matches_snapshots(moves: [Move], deals: [Deal], span: Span) -> Bool {
  money(Part { source: :expected }, moves)
      == deals.sum(deal => deal.expected_amount(span.earlier()))
    and money(Part { sink: :open }, moves) == deals.sum(deal => deal.expected_amount(span.later()))
    and money(Part { sink: :won }, moves)
      == deals.sum(deal => deal.won_amount(span.later()))
        - deals.sum(deal => deal.won_amount(span.earlier()))
}

proof fn moves_match_snapshots(deals: [Deal], span: Span) {
  claim matches_snapshots(moves_of(deals, span), deals, span)

  if deals.size > 0 {
    last = deals.size - 1
    moves_match_snapshots(deals[..last], span)
    move_matches_snapshots(deals[last], last, span)
  }
}

proof fn move_matches_snapshots(deal: Deal, position: Size, span: Span) {
  spec won = deal.won_amount(span.later()) - deal.won_amount(span.earlier())
  claim match follow(deal, position, span) {
    some(move) => Part { source: :expected }.share(move) == deal.expected_amount(span.earlier())
      and Part { sink: :open }.share(move) == deal.expected_amount(span.later())
      and Part { sink: :won }.share(move) == won
    none => deal.expected_amount(span.earlier()) == 0
      and deal.expected_amount(span.later()) == 0
      and won == 0
  }
}

// Totals that agree could still be wrong together. So each bar is also worked out here from the
// deals' own snapshots, without a Move or a Part.
pub proof fn bars_match_the_deals(deals: [Deal], span: Span, source: Source, sink: Sink) {
  claim money(Part { source }, compare(deals, span))
    == deals.sum(deal => coming_from(source, deal, span))
  claim money(Part { sink }, compare(deals, span)) == deals.sum(deal => going_to(sink, deal, span))

  moves_match_the_deals(deals, span, source, sink)
}

spec fn coming_from(source: Source, deal: Deal, span: Span) -> Int {
  if not is_followed(deal, span) { return 0 }
  start = starting_size(deal, span)
  is_new = deal.at(span.from) is none
  match source {
    :expected => deal.expected_amount(span.earlier())
    :new => if is_new { start } else { 0 }
    :pulled_in => if not is_new and deal.expected_at(span.earlier()) is none { start } else { 0 }
    :grew => max(size_at(deal, span.to) - start, 0)
  }
}

spec fn going_to(sink: Sink, deal: Deal, span: Span) -> Int {
  if not is_followed(deal, span) { return 0 }
  last = deal.at(span.to) else return 0
  is_due_later = quarter_of(last.due) > span.quarter
  match sink {
    :won => if last.status is :won(_) { last.amount } else { 0 }
    :open => if last.status is :open and not is_due_later { last.amount } else { 0 }
    :pushed => if last.status is :open and is_due_later { last.amount } else { 0 }
    :lost => if last.status is :lost(_) { last.amount } else { 0 }
    :shrank => max(starting_size(deal, span) - last.amount, 0)
  }
}

spec fn starting_size(deal: Deal, span: Span) -> Int {
  deal.at(span.from)?.amount else deal.entries[0].amount
}

spec fn size_at(deal: Deal, week: Week) -> Int { deal.at(week)?.amount else 0 }

proof fn moves_match_the_deals(deals: [Deal], span: Span, source: Source, sink: Sink) {
  claim money(Part { source }, moves_of(deals, span))
    == deals.sum(deal => coming_from(source, deal, span))
  claim money(Part { sink }, moves_of(deals, span)) == deals.sum(deal => going_to(sink, deal, span))

  if deals.size > 0 {
    last = deals.size - 1
    moves_match_the_deals(deals[..last], span, source, sink)
    move_matches_its_deal(deals[last], last, span, source, sink)
  }
}

proof fn move_matches_its_deal(deal: Deal, position: Size, span: Span, source: Source, sink: Sink) {
  claim match follow(deal, position, span) {
    some(move) => Part { source }.share(move) == coming_from(source, deal, span)
      and Part { sink }.share(move) == going_to(sink, deal, span)
    none => coming_from(source, deal, span) == 0 and going_to(sink, deal, span) == 0
  }
}
