import ./examples { deal, entry }

const span = Span { quarter: 0, from: 2, to: 4 }

fn story(followed: Deal, over: Span = span) -> Text {
  move = follow(followed, 0, over) else return "left out"
  "{move.origin.name} {move.before} > {move.detail.name} {move.after}"
}

test "a deal that's resized still has just one fate" {
  expect story(deal(2, [entry(100, 9), entry(80, 9)], outcome: :won)) == "expected 100 > on_time 80"
  expect story(deal(2, [entry(100, 9), entry(130, 13)])) == "expected 100 > next_quarter 130"
}

test "the later snapshot decides the fate, whatever came between or afterward" {
  pushed_then_lost = deal(2, [entry(5, 9), entry(5, 20), entry(5, 20)], outcome: :lost(:rival))
  pushed_and_back = deal(2, [entry(5, 9), entry(5, 20), entry(5, 12)])
  won_afterward = deal(3, [entry(5, 9), entry(5, 9, stage: :contract), entry(5, 9)], outcome: :won)
  expect story(pushed_then_lost) == "expected 5 > rival 5"
  expect story(pushed_and_back) == "expected 5 > stalled 5"
  expect story(won_afterward) == "new 5 > advanced 5"
}

test "a deal that came and went between the snapshots is followed too" {
  expect story(deal(3, [entry(5, 9), entry(6, 26)])) == "new 5 > further 6"
  expect story(deal(3, [entry(5, 9), entry(5, 10)], outcome: :won)) == "new 5 > on_time 5"
}

test "a deal from a later quarter is pulled in by a new date, or by an early win" {
  expect story(deal(2, [entry(5, 20), entry(7, 12), entry(8, 12)])) == "pulled_in 5 > stalled 8"
  expect story(deal(2, [entry(5, 20), entry(7, 20)], outcome: :won)) == "pulled_in 5 > on_time 7"
}

test "a new deal starts at the size that it was opened with, even if it joins the quarter later" {
  expect story(deal(3, [entry(5, 20), entry(9, 12)])) == "new 5 > stalled 9"
}

test "deals that had already closed, or that belong to a later quarter, are left out" {
  expect story(deal(2, [entry(5, 9)], outcome: :won)) == "left out"
  expect story(deal(2, [entry(5, 13), entry(5, 13)], outcome: :lost(:price))) == "left out"
  expect story(deal(5, [entry(5, 9)])) == "left out"
}

test "a snapshot that's compared with itself leaves every deal where it was" {
  moves =
    compare([deal(0, [entry(1, 40)]), deal(0, [entry(5, 9)])], Span { quarter: 0, from: 3, to: 3 })
  expect moves.map(move => (move.deal, move.fate(), move.before, move.after)) == [(1, :open, 5, 5)]
}

test "postponements are counted from the deal's opening to the later snapshot" {
  slipping = deal(0, List.filled_by(7, age => entry(5, 6 + age)))
  expect follow(slipping, 0, span)?.postponements == 4
}

test "a deal has only moved up a stage if it ends at a later one than it started at" {
  (demo, contract) = (entry(5, 9), entry(5, 9, stage: :contract))
  expect story(deal(2, [demo, contract])) == "expected 5 > advanced 5"
  expect story(deal(2, [contract, demo])) == "expected 5 > stalled 5"
  expect story(deal(2, [demo, contract, demo])) == "expected 5 > stalled 5"
  expect story(deal(2, [contract, demo, contract])) == "expected 5 > stalled 5"
}

test "a deal that joins twice still starts with its size and stage in the earlier snapshot" {
  entries = [
    entry(5, 20, stage: :discovery),
    entry(6, 12, stage: :proposal),
    entry(7, 20),
    entry(8, 12),
  ]
  expect follow(deal(2, entries, owner: :tom), 3, Span { quarter: 0, from: 2, to: 5 }) == Move {
    deal: 3,
    owner: :tom,
    origin: :pulled_in,
    detail: :advanced,
    stage: :discovery,
    final_stage: :demo,
    before: 5,
    after: 8,
    postponements: 1,
  }
}

test "from week 0, deals are followed by the chosen quarter, and that day's outcomes aren't in it" {
  over = Span { quarter: 1, from: 12, to: 13 }
  expect story(deal(12, [entry(5, 25)]), over: over) == "expected 5 > stalled 5"
  expect story(deal(12, [entry(5, 25), entry(5, 26)]), over: over) == "expected 5 > next_quarter 5"
  expect story(deal(12, [entry(5, 26), entry(5, 25)]), over: over) == "pulled_in 5 > stalled 5"
  expect story(deal(12, [entry(5, 20)], outcome: :won), over: over) == "left out"
  expect story(deal(12, [entry(5, 20)], outcome: :lost(:price)), over: over) == "left out"
}

test "a win is on time if it came by the date that the deal was opened with" {
  // Each deal opens before the span, and is won in week 3.
  (first_due, last_due, detail) =
    each((3, 3, "on_time"), (3, 9, "on_time"), (9, 2, "on_time"), (2, 2, "late"), (2, 9, "late"))
  won = deal(1, [entry(5, first_due), entry(5, last_due), entry(5, last_due)], outcome: :won)
  expect story(won) == "expected 5 > {detail} 5"
}
