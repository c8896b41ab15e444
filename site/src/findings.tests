import ./examples

test "a finding is made however small it is, and a tie gives just one" {
  moves = [
    examples.move(1, :further, 1, owner: :hana),
    examples.move(1, :next_quarter, 1, owner: :tom),
    examples.move(9, :price, 2, stage: :discovery),
    examples.move(3, :rival, 3, stage: :proposal),
    examples.move(1, :stalled, 1, postponements: 3),
    examples.move(7, :stalled, 7, postponements: 2),
  ]
  found = findings_in(moves)
  expect found.map(finding => (finding.sink, finding.amount, finding.whole))
    == [(:pushed, 1, 2), (:lost, 3, 5), (:open, 1, 8)]
  expect found[1].group == :stage(:proposal)
  expect findings_in([]).is_empty()
}
