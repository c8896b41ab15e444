import ./calendar { Span }
import ./deals { Deal }
import ./examples { deal, entry }
import ./fates { compare }
import ./flow { Part }
import ./forecast { forecast }

const span = Span { quarter: 1, from: 15, to: 16 }

fn explain(forecaster: Forecaster, deals: [Deal], filter: Filter = Filter {}) -> Text {
  (then, now) = (forecast(deals, span.earlier()), forecast(deals, span.later()))
  made = waterfall(forecaster, then, now, compare(deals, span), filter)
  amounts = made.lines.map(line => "{line.amount}").join(" ")
  "{made.first} [{amounts}] {made.rounding} = {made.second}"
}

test "with no deals, every step is still there" {
  expect explain(:team, []) == "0 [0 0 0 0 0 0 0 0] 0 = 0"
  expect explain(:history, []) == "0 [0 0 0 0 0 0 0 0 0 0] 0 = 0"
  expect explain(:team, [], filter: Filter { delays: :zero }) == "0 [0 0 0 0 0 0 0 0 0] 0 = 0"
}

test "a salesperson narrows the steps, and part of the flow chart doesn't" {
  deals = [
    deal(15, [entry(100, 20), entry(100, 20)], outcome: :won),
    deal(15, [entry(1000, 20), entry(800, 30)], owner: :tom),
  ]
  part = each(Part {}, Part { sink: :won })
  expect explain(:team, deals, filter: Filter { part }) == "385 [0 0 0 -70 65 0 -280 0] 0 = 100"
  expect explain(:team, deals, filter: Filter { part, owner: :tom })
    == "385 [0 0 0 -70 0 0 -280 0 65] 0 = 100"
}

test "deals that are each worth under a dollar leave rounding, either way" {
  (coming, going) = (deal(16, [entry(2, 20)]), deal(15, [entry(2, 20), entry(2, 30)]))
  expect explain(:team, [coming, coming, coming]) == "0 [0 0 0 0 0 0 0 0] 2 = 2"
  expect explain(:team, [going, going, going]) == "2 [0 0 0 0 0 0 0 0] -2 = 0"
}

// In the quarter before, Demo closed 1 of 1 from the first week, and 2 of 3 from the second.
test "deals move at the first Friday's close rates, and the change in rates is its own step" {
  deals = [
    deal(2, [entry(10, 9), entry(10, 9), entry(10, 9)], outcome: :won),
    deal(3, [entry(40, 9), entry(40, 9)], outcome: :won),
    deal(3, [entry(10, 9), entry(10, 9)], outcome: :lost(:price)),
    deal(15, [entry(600, 20), entry(900, 20)]),
  ]
  expect explain(:history, deals) == "640 [0 0 300 0 0 0 0 0 -300 -40] 0 = 600"
}

test "salespeople are lowest first and then by name, and only a stage or postponements narrow them" {
  moves = [
    examples.move(100, :late, 100, owner: :amara),
    examples.move(100, :rival, 100, owner: :tom),
    examples.move(100, :further, 100, owner: :hana),
    examples.move(900, :rival, 900, owner: :dev, stage: :contract),
    examples.move(900, :rival, 900, owner: :ines, postponements: 1),
  ]
  filter = Filter { part: Part { sink: :lost }, owner: :tom, stage: :demo, delays: :zero }
  totals = effects_by_owner(odds_of(:team, forecast([], span.earlier())), moves, filter)
  expect totals.map(total => "{total.owner.name} {total.amount}").join(", ")
    == "hana -35, tom -35, dev 0, ines 0, marcus 0, amara 65"
}
