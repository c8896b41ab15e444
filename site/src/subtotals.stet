// The proofs that the small charts add up to what was clicked.
import ./fates { Move }
import ./filters {
  Filter, Group, chosen_deals, chosen_money, chosen_money_in, delay_groups, owner_groups,
  stage_groups,
}
import ./flow { Part, Sink, money }

// Clicking a bar or a ribbon of the flow chart chooses just the money that it's labeled with.
pub proof fn a_click_chooses_its_part(part: Part, moves: [Move]) {
  claim chosen_money(Filter { part }, moves) == money(part, moves)
}

// Each chart adds up, in money and in deals, to all that's been chosen outside that chart.
pub proof fn small_charts_add_up(filter: Filter, moves: [Move]) {
  claim adds_up(owner_groups, filter, Filter { ..filter, owner: none }, moves)
  claim adds_up(stage_groups, filter, Filter { ..filter, stage: none }, moves)
  claim adds_up(delay_groups, filter, Filter { ..filter, delays: none }, moves)

  if moves.size > 0 { small_charts_add_up(filter, moves[..moves.size - 1]) }
}

spec fn adds_up(bars: [Group], filter: Filter, whole: Filter, moves: [Move]) -> Bool {
  bars.sum(bar => chosen_money(filter.narrowed_to(bar), moves)) == chosen_money(whole, moves)
    and bars.sum(bar => chosen_deals(filter.narrowed_to(bar), moves)) == chosen_deals(whole, moves)
}

// All of the chosen money went somewhere, and to only one place.
pub proof fn sinks_divide_the_choice(filter: Filter, moves: [Move]) {
  claim chosen_money(filter, moves)
    == Sink.all.sum(sink => chosen_money_in(filter, Part { sink }, moves))

  if moves.size > 0 { sinks_divide_the_choice(filter, moves[..moves.size - 1]) }
}
