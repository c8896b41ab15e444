// Follows each deal from one snapshot to another, and gives it exactly one fate.
import ./calendar { Span, Week, quarter_of, snapshot_of }
import ./deals { Deal, Dollars, Owner, Stage, Standing }

// How a deal came to be part of the quarter.
pub type Origin = expected | new | pulled_in

pub type Fate = won | open | pushed | lost

// Each fate is divided into details, which say more about how it came about.
pub table Detail | fate: Fate | label: Str {
  on_time        | :won       | "Won on time"
  late           | :won       | "Won after a delay"
  advanced       | :open      | "Moved up a stage"
  stalled        | :open      | "No progress"
  next_quarter   | :pushed    | "To next quarter"
  further        | :pushed    | "Even further out"
  rival          | :lost      | "Lost to a rival"
  price          | :lost      | "Lost on price"
  no_decision    | :lost      | "Buyer went quiet"
}

// What happened to one deal, which is named by its position in the list of deals. `stage` and
// `before` are from the first snapshot of the span that has the deal, and `final_stage` and `after`
// are from the last.
pub data Move {
  deal: Size,
  owner: Owner,
  origin: Origin,
  detail: Detail,
  stage: Stage,
  final_stage: Stage,
  before: Dollars,
  after: Dollars,
  postponements: Int,
}

pub fn Move.fate(self) -> Fate { @detail.fate }

// A deal is followed if any snapshot of the span expected it, or if it was won along the way.
pub spec fn is_followed(deal: Deal, span: Span) -> Bool {
  deal.was_won(span.from + 1, span.to) or any week in span.from..=span.to {
    deal.expected_at(snapshot_of(span.quarter, week)) is not none
  }
}

pub spec fn moves_of(deals: [Deal], span: Span) -> [Move] {
  if deals.is_empty() { return [] }
  last = deals.size - 1
  earlier = moves_of(deals[..last], span)
  if follow(deals[last], last, span) is some(move) { earlier + [move] } else { earlier }
}

pub fn compare(deals: [Deal], span: Span) -> List<Move> {
  // No deal is dropped, and none is counted twice.
  claim every i, deal in deals {
    result.count(move => move.deal == i) == if is_followed(deal, span) { 1 } else { 0 }
  }

  claim every move in result {
    move.deal < deals.size and follow(deals[move.deal], move.deal, span) == move
  }

  claim result == moves_of(deals, span)

  var moves = List<Move>()
  for position, deal in deals {
    invariant every i, other in deals {
      moves.count(move => move.deal == i)
        == if i < position and is_followed(other, span) { 1 } else { 0 }
    }

    if follow(deal, position, span) is some(move) { moves.push(move) }
  }

  moves
}

pub fn follow(deal: Deal, position: Size, span: Span) -> Move? {
  claim (result is not none) == is_followed(deal, span)

  // The fate, the final size and the final stage are those that the later snapshot shows.
  claim if result is some(move) {
    deal.at(span.to) is some(last)
      and move.deal == position
      and move.after == last.amount
      and move.final_stage == last.stage
      and match move.fate() {
        :won => deal.was_won(span.from + 1, span.to)
        :lost => last.status is :lost(_)
        :open => last.status is :open and quarter_of(last.due) <= span.quarter
        :pushed => last.status is :open and quarter_of(last.due) > span.quarter
      }
  }

  // A deal that the earlier snapshot expected starts at the size that it had there.
  claim if result is some(move) {
    match deal.expected_at(span.earlier()) {
      some(first) => move.origin == :expected and move.before == first.amount
      none => move.origin != :expected
    }
  }

  // Any other is new if the earlier snapshot didn't have it, and otherwise it was pulled in from a
  // later quarter.
  claim match result?.origin {
    some(:new) => deal.at(span.from) is none
    some(:pulled_in) => deal.at(span.from) is some(first)
      and first.status is :open
      and quarter_of(first.due) > span.quarter
    else => true
  }

  // Every deal starts with its size and stage in the earlier snapshot, or else with those that it
  // was opened with.
  claim if result is some(move) {
    match deal.at(span.from) {
      some(first) => move.before == first.amount and move.stage == first.stage
      none => move.before == deal.entries[0].amount and move.stage == deal.entries[0].stage
    }
  }

  claim if result is some(move) {
    move.owner == deal.owner and move.postponements == deal.postponements(span.to)
  }

  // Each detail means what its label says.
  claim if result is some(move) and deal.at(span.to) is some(last) {
    match move.detail {
      :on_time => last.status is :won(won_in) and won_in <= deal.entries[0].due
      :late => last.status is :won(won_in) and won_in > deal.entries[0].due
      :advanced => move.fate() == :open and Int(last.stage) > Int(move.stage)
      :stalled => move.fate() == :open and Int(last.stage) <= Int(move.stage)
      :next_quarter => last.status is :open and quarter_of(last.due) == span.quarter + 1
      :further => last.status is :open and quarter_of(last.due) >= span.quarter + 2
      :rival => last.status == :lost(:rival)
      :price => last.status == :lost(:price)
      :no_decision => last.status == :lost(:no_decision)
    }
  }

  joined = try first_counted(deal, span)
  (first, last) = (try deal.at(max(span.from, deal.opened)), try deal.at(span.to))
  origin: Origin = if joined == span.from {
    :expected
  } else if deal.opened > span.from {
    :new
  } else {
    :pulled_in
  }

  Move {
    deal: position,
    owner: deal.owner,
    origin,
    detail: detail_of(first, last, span, deal.entries[0].due),
    stage: first.stage,
    final_stage: last.stage,
    before: first.amount,
    after: last.amount,
    postponements: deal.postponements(span.to),
  }
}

fn first_counted(deal: Deal, span: Span) -> Week? {
  for week in span.from..=span.to {
    if deal.expected_at(snapshot_of(span.quarter, week)) is not none
        or deal.was_won(span.from + 1, week) {
      return week
    }
  }

  none
}

fn detail_of(first: Standing, last: Standing, span: Span, first_due: Week) -> Detail {
  quarters_late = quarter_of(last.due) - span.quarter
  match last.status {
    :won(won_in) => if won_in <= first_due { :on_time } else { :late }
    :lost(:rival) => :rival
    :lost(:price) => :price
    :lost(:no_decision) => :no_decision
    :open if quarters_late > 1 => :further
    :open if quarters_late == 1 => :next_quarter
    :open => if Int(last.stage) > Int(first.stage) { :advanced } else { :stalled }
  }
}
