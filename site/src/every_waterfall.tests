// Reads what moved each forecast back in every quarter, and compares it with the plain model.
import test_tabs { BrowserTab, css, open_tab }
import ./company { invent_deals }
import ./deals { Deal }
import ./model { Story, day_of, end_of, outlook_in, stories_of, week_of, with_sign }
import ./tables { cells_under }

with test_tabs

// Each has its place in the address, and the labels that it chooses.
const selections: List<(Text, List<Text>)> = [
  ("", []),
  ("&source=grew&sink=won", ["Grew", "Won"]),
  ("&delays=once", ["Once"]),
  ("&sink=shrank&stage=proposal", ["Shrank", "Proposal"]),
  ("&owner=ines&stage=contract&delays=zero", ["Inês Duarte", "Contract", "Never"]),
]

fn having(labels: [Text], stories: [Story]) -> List<Story> {
  stories.filter(story => story.money(labels) > 0)
}

fn check_page(
  tab: BrowserTab,
  deals: [Deal],
  from: Int,
  to: Int,
  end: Int,
  is_history: Bool,
  chosen: [Text],
) {
  (then, now) = (outlook_in(deals, from, end), outlook_in(deals, to, end))
  (first, second) = if is_history { (then.history, now.history) } else { (then.team, now.team) }
  odds = if is_history { then.lines.map(line => (line.closed, line.seen)) } else { model.team_odds }
  stories = stories_of(deals, from, to, end)
  bars = chosen.filter(label => not (model.sources + model.sinks).has(label))

  var steps =
    model.steps.map(step => (step, having(bars, stories).sum(story => story.step(step, odds))))
  if not bars.is_empty() {
    rest = stories.sum(story => story.effect(odds)) - steps.sum(step => step.1)
    steps.push(("All other deals", rest))
  }

  if is_history {
    var change = now.lines.sum(line => line.history)
    for stage, (closed, seen) in odds {
      if seen > 0 { change -= now.lines[stage].open * closed / seen }
    }

    steps += [
      ("Close rates changed", change),
      ("Usual latecomers", now.latecomers - then.latecomers),
    ]
  }

  expect tab.texts(css(".waterfall li"))
    == ["On {day_of(from)} ${first.with_commas()}"]
      + steps.map(((label, amount)) => "{label} {with_sign(amount)}")
      + ["On {day_of(to)} ${second.with_commas()}"]

  rounding = second - first - steps.sum(step => step.1)
  expect rounding.abs() <= stories.size
  expect tab.texts(css(".rounding")).join("")
    == if rounding == 0 { "" } else { "Rounding {with_sign(rounding)}" }

  others = bars.filter(label => not model.owners.has(label))
  totals = model.owners.map(
    name => (having(others + [name], stories).sum(story => story.effect(odds)), name)
  )
  expect tab.texts(css(".salespeople li"))
    == totals.sorted().map(((amount, name)) => "{name} {with_sign(amount)}")

  listed = having(chosen, stories)
    .sorted_by(story => -story.money(chosen))
    .map(story => story.effect(odds))
  forecast = if is_history { "history’s forecast" } else { "the team’s figure" }
  expect tab.texts(css("#deals .effect")) == ["Effect on {forecast}: {with_sign(listed.sum())}"]
  expect tab.texts(css("#deals {cells_under("Effect")}"))
    == listed[..min(listed.size, 10)].map(with_sign)
}

test "the steps, the salespeople and the effects are right for both forecasts in each quarter" {
  set_time_limit(5m)
  deals = invent_deals()
  (quarter, explain) = (each(1, 2, 3, 4), each("team", "history"))
  newest = model.newest_number(quarter)
  tab = open_tab("/")
  for (query, chosen) in selections {
    tab.visit("/?quarter=q{quarter}&explain={explain}{query}")
    for (earlier, later) in [(0, newest), (3, 8), (newest - 1, newest)] {
      (from, to) = (week_of(quarter, earlier), week_of(quarter, later))
      tab.type("From", day_of(from))
      tab.type("To", day_of(to))
      check_page(tab, deals, from, to, end_of(quarter), explain == "history", chosen)
    }
  }
}
