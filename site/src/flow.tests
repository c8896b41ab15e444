import ./examples

test "a change of size is kept apart from the deal's fate" {
  moves = [
    examples.move(100, :on_time, 80),
    examples.move(200, :further, 250),
    examples.move(40, :late, 47, origin: :new),
    examples.move(9, :price, 9, origin: :pulled_in),
  ]
  expect Source.all.map(source => source.total(moves)) == [300, 40, 9, 57]
  expect Sink.all.map(sink => sink.total(moves)) == [127, 0, 250, 9, 20]
  expect Part { source: :expected, sink: :won }.total(moves) == 80
  expect Part { source: :grew, sink: :won }.total(moves) == 7
  expect Part { sink: :won, detail: :late }.total(moves) == 47
  expect Part {}.total(moves) == 406
}
