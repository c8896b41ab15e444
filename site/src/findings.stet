// A few places to start looking. Each comes with the filter that shows its deals.
import ./fates { Move }
import ./filters { Filter, Group, owner_groups, stage_groups }
import ./flow { Part, Sink }

// Of the `whole` that went to the sink, `amount` was this group's.
pub data Finding { key sink: Sink, group: Group, amount: Int, whole: Int }

pub fn Finding.filter(self) -> Filter { Filter { part: Part { sink: @sink } }.narrowed_to(@group) }

pub fn findings_in(moves: [Move]) -> List<Finding> {
  [
    largest(:pushed, owner_groups, moves),
    largest(:lost, stage_groups, moves),
    largest(:open, [Group.delays(:often)], moves),
  ].filter_map(found => found)
}

fn largest(sink: Sink, groups: [Group], moves: [Move]) -> Finding? {
  filter = Filter { part: Part { sink } }
  tallies = groups.map(group => filter.tally(group, moves))
  top = try tallies.max_by(tally => tally.amount)
  if top.amount == 0 { return none }
  Finding { sink, group: top.group, amount: top.amount, whole: filter.total(moves) }
}
