import ./examples

test "each small chart adds up to the part that was clicked" (
  part: Part,
  drawn: List<(Move, u16, u16)>,
) {
  moves = drawn.map(((move, before, after)) => Move { ..move, before, after })
  for groups in [owner_groups, stage_groups, delay_groups] {
    tallies = groups.map(group => Filter { part }.tally(group, moves))
    expect tallies.sum(tally => tally.amount) == part.total(moves)
    expect tallies.sum(tally => tally.deals) == Filter { part }.deal_count(moves)
    expect tallies.all(tally => tally.by_sink.sum(piece => piece.1) == tally.amount)
  }
}

test "a chart is filtered by the other charts, and not by itself" {
  moves = [
    examples.move(1, :rival, 1, owner: :tom, postponements: 3),
    examples.move(20, :rival, 20, owner: :hana, postponements: 7),
    examples.move(300, :rival, 300, owner: :hana, postponements: 2),
  ]
  filter = Filter { owner: :tom, delays: :often }
  expect filter.tally(:owner(:hana), moves).amount == 20
  expect filter.tally(:stage(:demo), moves).amount == 1
}
