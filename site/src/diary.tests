import ./deals { LossReason }
import ./examples { deal, entry }

test "a diary has each change, and stops at the week that it's asked for" {
  busy = deal(
    0,
    [entry(5000, 4), entry(6000, 3, stage: :contract), entry(4000, 5, stage: :contract)],
    outcome: :won,
  )
  expect events_until(busy, 2, 0).map(event => "{event.week}: {event.text}") == [
    "0: Opened at Demo for $5k, due Jan 31",
    "1: Reached Contract",
    "1: Grew from $5k to $6k",
    "1: Brought forward from Jan 31 to Jan 24",
    "2: Shrank from $6k to $4k",
    "2: Postponed from Jan 24 to Feb 7",
    "2: Won",
  ]
  expect events_until(busy, 1, 0).size == 4
  expect promises_until(busy, 1) == [Promise { made: 0, due: 4 }, Promise { made: 1, due: 3 }]
}

test "a lost deal's diary ends with the reason" {
  (reason, text) = each(
    (LossReason.rival, "Lost to a rival"),
    (:price, "Lost on price"),
    (:no_decision, "Lost when the buyer went quiet"),
  )
  lost = deal(3, [entry(5000, 9), entry(5000, 9)], outcome: :lost(reason))
  expect events_until(lost, 50, 3).last() == Event { week: 4, kind: :lost, text }
}
