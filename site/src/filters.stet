// What's been clicked on, and the money that it picks out for each of the small charts.
import ./deals { Owner, Stage }
import ./fates { Move }
import ./flow { Part, Sink }
import ./subtotals { sinks_divide_the_choice }
import ./words

pub table Delays | label: Str        | phrase: Str {
  zero           | "Never"           | "Never postponed"
  once           | "Once"            | "Postponed once"
  twice          | "Twice"           | "Postponed twice"
  often          | "3 times or more" | "Postponed 3 times or more"
}

pub table delays_of(postponements: Int) -> Delays {
  0    => :zero
  1    => :once
  2    => :twice
  else => :often
}

claim every count: Size {
  match delays_of(count) {
    :zero => count == 0
    :once => count == 1
    :twice => count == 2
    :often => count >= 3
  }
}

// One bar of a small chart.
pub type Group = owner(Owner) | stage(Stage) | delays(Delays)

pub const owner_groups: List<Group> = Owner.all.map(owner => Group.owner(owner))
pub const stage_groups: List<Group> = Stage.all.map(stage => Group.stage(stage))
pub const delay_groups: List<Group> = Delays.all.map(delays => Group.delays(delays))

pub spec fn Group.includes(self, move: Move) -> Bool {
  match self {
    :owner(owner) => move.owner == owner
    :stage(stage) => move.stage == stage
    :delays(delays) => delays_of(move.postponements) == delays
  }
}

pub spec fn Group.shares_chart_with(self, other: Group) -> Bool {
  match self {
    :owner(_) => other is :owner(_)
    :stage(_) => other is :stage(_)
    :delays(_) => other is :delays(_)
  }
}

pub fn Group.label(self) -> Text {
  match self {
    :owner(owner) => owner.label
    :stage(stage) => stage.label
    :delays(delays) => delays.label
  }
}

// A label that makes sense away from its chart.
pub fn Group.phrase(self) -> Text {
  if self is :delays(delays) { delays.phrase } else { @label() }
}

pub data Filter {
  part: Part = Part {},
  owner: Owner? = none,
  stage: Stage? = none,
  delays: Delays? = none,
}

// Says whether the deal passes the small charts, whatever part of the flow chart is chosen.
pub fn Filter.keeps(self, move: Move) -> Bool {
  claim result == every group: Group {
    if @has(group) { group.includes(move) }
  }

  prove if @owner is some(owner) { @has(:owner(owner)) }
  prove if @stage is some(stage) { @has(:stage(stage)) }
  prove if @delays is some(delays) { @has(:delays(delays)) }
  (@owner is none or @owner == move.owner)
    and (@stage is none or @stage == move.stage)
    and (@delays is none or @delays == delays_of(move.postponements))
}

pub fn Filter.share(self, move: Move) -> Int {
  // A deal counts if it's in every bar that has been clicked.
  spec is_chosen = every group: Group {
    if @has(group) { group.includes(move) }
  }

  claim result == if is_chosen { @part.share(move) } else { 0 }

  if @keeps(move) { @part.share(move) } else { 0 }
}

// The claims about the small charts and the list of deals are in terms of these sums.
pub spec fn chosen_money(filter: Filter, moves: [Move]) -> Int {
  moves.sum(move => filter.share(move))
}

pub spec fn chosen_money_in(filter: Filter, part: Part, moves: [Move]) -> Int {
  both = filter.part.overlap(part) else return 0
  chosen_money(Filter { ..filter, part: both }, moves)
}

pub spec fn chosen_deals(filter: Filter, moves: [Move]) -> Int {
  moves.count(move => filter.share(move) > 0)
}

pub fn Filter.total(self, moves: [Move]) -> Int {
  claim result == chosen_money(self, moves)

  moves.sum(move => @share(move))
}

pub fn Filter.deal_count(self, moves: [Move]) -> Int {
  claim result == chosen_deals(self, moves)

  moves.count(move => @share(move) > 0)
}

// How much of the chosen money is in one part of the flow chart.
pub fn Filter.total_in(self, part: Part, moves: [Move]) -> Int {
  claim result == chosen_money_in(self, part, moves)

  both = @part.overlap(part) else return 0
  Filter { ..self, part: both }.total(moves)
}

// The group takes the place of any other from its chart, so a chart never filters itself.
pub fn Filter.narrowed_to(self, group: Group) -> Filter {
  claim result.part == @part
  claim every other: Group {
    result.has(other) == if other.shares_chart_with(group) { other == group } else { @has(other) }
  }

  match group {
    :owner(owner) => Filter { ..self, owner }
    :stage(stage) => Filter { ..self, stage }
    :delays(delays) => Filter { ..self, delays }
  }
}

pub fn Filter.has(self, group: Group) -> Bool {
  match group {
    :owner(owner) => @owner == owner
    :stage(stage) => @stage == stage
    :delays(delays) => @delays == delays
  }
}

// The bars that have been clicked.
pub fn Filter.groups(self) -> List<Group> {
  claim result.is_empty() == (@owner is none and @stage is none and @delays is none)

  (owner_groups + stage_groups + delay_groups).filter(group => @has(group))
}

pub fn Filter.toggle_group(self, group: Group) -> Filter {
  claim result.has(group) != @has(group) and result.part == @part
  claim every other: Group {
    other == group or result.has(other) == (@has(other) and not other.shares_chart_with(group))
  }

  if not @has(group) { return @narrowed_to(group) }
  match group {
    :owner(_) => Filter { ..self, owner: none }
    :stage(_) => Filter { ..self, stage: none }
    :delays(_) => Filter { ..self, delays: none }
  }
}

pub fn Filter.toggle_part(self, part: Part) -> Filter {
  claim result.part == if part == @part { Part {} } else { part }
  claim every group: Group { result.has(group) == @has(group) }

  Filter { ..self, part: if part == @part { Part {} } else { part } }
}

// As in "$946k in 11 deals · Marcus Bell".
pub fn Filter.describe(self, moves: [Move]) -> Text {
  count = @deal_count(moves)
  money = if count == 0 {
    "No deals"
  } else {
    "{words.thousands(@total(moves))} in {words.deal_count(count)}"
  }

  @named_after(money)
}

// Adds the bars that have been clicked to a text, as in "Steps · Marcus Bell".
pub fn Filter.named_after(self, text: Str) -> Text {
  text + @groups().map(group => " · {group.phrase()}").join("")
}

// `by_sink` divides the amount by where it went.
pub data Tally { key group: Group, amount: Int, deals: Int, by_sink: List<(Sink, Int)> }

pub fn Filter.tally(self, group: Group, moves: [Move]) -> Tally {
  claim result.group == group
  claim result.amount == chosen_money(@narrowed_to(group), moves)
  claim result.deals == chosen_deals(@narrowed_to(group), moves)

  // The bar's colored pieces fill it.
  claim result.by_sink.map(piece => piece.0) == Sink.all
  claim every piece in result.by_sink {
    piece.1 == chosen_money_in(@narrowed_to(group), Part { sink: piece.0 }, moves)
  }

  claim result.by_sink.sum(piece => piece.1) == result.amount

  narrowed = @narrowed_to(group)
  proof sinks_divide_the_choice(narrowed, moves)
  Tally {
    group,
    amount: narrowed.total(moves),
    deals: narrowed.deal_count(moves),
    by_sink: Sink.all.map(sink => (sink, narrowed.total_in(Part { sink }, moves))),
  }
}
