// What's been clicked on, and the money that it picks out for each of the small charts.
import ./deals { Owner, Stage }
import ./fates { Move }
import ./flow { Part, Sink }
import ./words

pub table Delays | label: Str        | phrase: Str {
  zero           | "Never"           | "Never postponed"
  once           | "Once"            | "Postponed once"
  twice          | "Twice"           | "Postponed twice"
  often          | "3 times or more" | "Postponed 3 times or more"
}

pub table delays_of(postponements: Int) -> Delays {
  0    => :zero
  1    => :once
  2    => :twice
  else => :often
}

// One bar of a small chart.
pub type Group = owner(Owner) | stage(Stage) | delays(Delays)

pub const owner_groups: List<Group> = Owner.all.map(owner => Group.owner(owner))
pub const stage_groups: List<Group> = Stage.all.map(stage => Group.stage(stage))
pub const delay_groups: List<Group> = Delays.all.map(delays => Group.delays(delays))

pub fn Group.label(self) -> Text {
  match self {
    :owner(owner) => owner.label
    :stage(stage) => stage.label
    :delays(delays) => delays.label
  }
}

// A label that makes sense away from its chart.
pub fn Group.phrase(self) -> Text {
  if self is :delays(delays) { delays.phrase } else { @label() }
}

pub data Filter {
  part: Part = Part {},
  owner: Owner? = none,
  stage: Stage? = none,
  delays: Delays? = none,
}

pub fn Filter.share(self, move: Move) -> Int {
  is_kept = (@owner is none or @owner == move.owner)
    and (@stage is none or @stage == move.stage)
    and (@delays is none or @delays == delays_of(move.postponements))
  if is_kept { @part.share(move) } else { 0 }
}

pub fn Filter.total(self, moves: [Move]) -> Int { moves.sum(move => @share(move)) }

pub fn Filter.deal_count(self, moves: [Move]) -> Int { moves.count(move => @share(move) > 0) }

// How much of the chosen money is in one part of the flow chart.
pub fn Filter.total_in(self, part: Part, moves: [Move]) -> Int {
  both = @part.overlap(part) else return 0
  Filter { ..self, part: both }.total(moves)
}

// The group takes the place of any other from its chart, so a chart never filters itself.
pub fn Filter.narrowed_to(self, group: Group) -> Filter {
  match group {
    :owner(owner) => Filter { ..self, owner }
    :stage(stage) => Filter { ..self, stage }
    :delays(delays) => Filter { ..self, delays }
  }
}

pub fn Filter.has(self, group: Group) -> Bool { @narrowed_to(group) == self }

pub fn Filter.toggle_group(self, group: Group) -> Filter {
  claim result.has(group) != @has(group) and result.part == @part

  if not @has(group) { return @narrowed_to(group) }
  match group {
    :owner(_) => Filter { ..self, owner: none }
    :stage(_) => Filter { ..self, stage: none }
    :delays(_) => Filter { ..self, delays: none }
  }
}

pub fn Filter.toggle_part(self, part: Part) -> Filter {
  Filter { ..self, part: if part == @part { Part {} } else { part } }
}

// As in "$946k in 11 deals · Marcus Bell".
pub fn Filter.describe(self, moves: [Move]) -> Text {
  count = @deal_count(moves)
  var text = if count == 0 {
    "No deals"
  } else {
    "{words.thousands(@total(moves))} in {words.deal_count(count)}"
  }

  for group in owner_groups + stage_groups + delay_groups {
    if @has(group) { text.add(" · {group.phrase()}") }
  }

  text
}

// `by_sink` divides the amount by where it went.
pub data Tally { key group: Group, amount: Int, deals: Int, by_sink: List<(Sink, Int)> }

pub fn Filter.tally(self, group: Group, moves: [Move]) -> Tally {
  narrowed = @narrowed_to(group)
  Tally {
    group,
    amount: narrowed.total(moves),
    deals: narrowed.deal_count(moves),
    by_sink: Sink.all.map(sink => (sink, narrowed.total_in(Part { sink }, moves))),
  }
}
