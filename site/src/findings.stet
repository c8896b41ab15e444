// A few places to start looking. Each comes with the filter that shows its deals.
import ./fates { Move }
import ./filters { Filter, Group, chosen_money, owner_groups, stage_groups }
import ./flow { Part, Sink, money }

// Of the `whole` that went to the sink, `amount` was this group's.
pub data Finding { key sink: Sink, group: Group, amount: Int, whole: Int }

pub fn Finding.filter(self) -> Filter {
  claim result.part == Part { sink: @sink }
  claim every group: Group { result.has(group) == (group == @group) }

  Filter { part: Part { sink: @sink } }.narrowed_to(@group)
}

// The findings say whose money was pushed out, at what stage it was lost, and how much of what's
// still expected has been postponed again and again.
spec fn is_candidate(sink: Sink, group: Group) -> Bool {
  match sink {
    :pushed => group is :owner(_)
    :lost => group is :stage(_)
    :open => group is :delays(:often)
    else => false
  }
}

spec fn money_of(group: Group, sink: Sink, moves: [Move]) -> Int {
  chosen_money(Filter { part: Part { sink } }.narrowed_to(group), moves)
}

pub fn findings_in(moves: [Move]) -> List<Finding> {
  // There's one finding wherever a candidate has any money, however little.
  claim every sink: Sink {
    every group: Group {
      if is_candidate(sink, group) and money_of(group, sink, moves) > 0 {
        result.count(finding => finding.sink == sink) == 1
      }
    }
  }

  claim every finding in result {
    is_candidate(finding.sink, finding.group)
      and finding.amount == money_of(finding.group, finding.sink, moves)
      and finding.whole == money(Part { sink: finding.sink }, moves)
      and 0 < finding.amount <= finding.whole
  }

  // Nobody is singled out while someone else had more.
  claim every finding in result {
    every other: Group {
      if is_candidate(finding.sink, other) {
        money_of(other, finding.sink, moves) <= finding.amount
      }
    }
  }

  [
    largest(:pushed, owner_groups, moves),
    largest(:lost, stage_groups, moves),
    largest(:open, [Group.delays(:often)], moves),
  ].filter_map(found => found)
}

fn largest(sink: Sink, groups: [Group], moves: [Move]) -> Finding? {
  filter = Filter { part: Part { sink } }
  tallies = groups.map(group => filter.tally(group, moves))
  top = try tallies.max_by(tally => tally.amount)
  if top.amount == 0 { return none }
  Finding { sink, group: top.group, amount: top.amount, whole: filter.total(moves) }
}
