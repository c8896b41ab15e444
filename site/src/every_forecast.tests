// Reads the forecasts back in every quarter, and compares them with the plain model.
import test_tabs { BrowserTab, css, open_tab }
import ./company { invent_deals }
import ./deals { Deal }
import ./model {
  Outlook, day_of, end_of, in_brief, in_percent, outlook_in, spread_in, week_of, won_by,
}
import ./tables { read_workings }

with test_tabs

// Each quarter of 2026, with its target.
const quarters = [(1, 3_600_000), (2, 3_800_000), (3, 4_000_000), (4, 4_800_000)]

fn style(tab: BrowserTab, selector: Str) -> Text? { tab.attribute(css(selector), "style") }

fn depth(amount: Int, ceiling: Int) -> F64 {
  (100.0 - 100.0 * F64(amount) / F64(ceiling)).round_to(2)
}

fn fraction(part: Int, whole: Int) -> F64 { (100.0 * F64(part) / F64(whole)).round_to(1) }

test "each quarter's chart has its own target, and each week's own forecasts and range" {
  (quarter, target) = quarters[each(0..4)]
  weeks = model.newest_number(quarter)
  deals = invent_deals()
  outlooks = List.filled_by(weeks + 1, i => outlook_in(deals, week_of(quarter, i), end_of(quarter)))
  spreads = List.filled_by(weeks + 1, i => spread_in(deals, week_of(quarter, i), end_of(quarter)))
  tab = open_tab("/?quarter=q{quarter % 4 + 1}")
  tab.click("Q{quarter} 2026")

  // The scale is read from the axis, and has to have room for everything.
  millions = tab.count(css(".level")) - 1
  ceiling = millions * 1_000_000
  expect tab.attribute(css(".level", text: "${millions}M"), "style") == "top: 0%;"
  expect target <= ceiling and outlooks.all(made => max(made.team, made.history) <= ceiling)

  expect tab.texts(css(".legend .dashed")) == ["Target, {in_brief(target)}"]
  expect style(tab, ".target") == "top: {depth(target, ceiling)}%;"

  expect tab.count(css(".plot .week")) == weeks + 1
  for column, series in ["team", "history", "won"] {
    var points = List<Text>()
    for i, made in outlooks {
      (left, top) = (fraction(i, 13), depth([made.team, made.history, made.won][column], ceiling))
      figures =
        "team {in_brief(made.team)}, history {in_brief(made.history)}, won {in_brief(made.won)}"
      ending = spreads[i].map(spread => ", range {in_brief(spread.low)} to {in_brief(spread.high)}")
        else ""
      marks = "[aria-label='{day_of(week_of(quarter, i))}: {figures}{ending}']"
      expect style(tab, marks) == "left: {left}%;"
      expect style(tab, "{marks} .tone-{series}") == "top: {top}%;"
      points.push("{left},{top}")
    }

    expect tab.attribute(css("polyline.tone-{series}"), "points") == points.join(" ")
  }

  var upper = List<Text>(), lower = List<Text>()
  for i, made in outlooks {
    (low, high) =
      spreads[i].map(spread => (spread.low, spread.high)) else (made.history, made.history)
    expect 0 <= low and high <= ceiling
    upper.push("{fraction(i, 13)},{depth(high, ceiling)}")
    lower.insert(0, "{fraction(i, 13)},{depth(low, ceiling)}")
  }

  expect tab.attribute(css("polygon.band"), "points") == (upper + lower).join(" ")
}

fn against(target: Int, team: Int) -> Text {
  if team < target {
    "{in_brief(target - team)} short of target"
  } else {
    "{in_brief(team - target)} above target"
  }
}

// Names the quarter that ends in this week.
fn quarter_ending(week: Int) -> Text { "Q{week % 52 / 13 + 1} {2025 + week / 52}" }

fn check_summary(tab: BrowserTab, deals: [Deal], from: Int, to: Int, end: Int, target: Int) {
  (then, now) = (outlook_in(deals, from, end), outlook_in(deals, to, end))
  moved = if now.team < then.team { "fell" } else { "rose" }
  weeks = (to - from).with_noun("week", "weeks")
  expect tab.texts(css(".summary h2, .summary p")) == [
    "The team’s figure {moved} {in_brief((now.team - then.team).abs())} in {weeks}",
    "On {day_of(from)} the quarter looked {against(target, then.team)}. "
      + "By {day_of(to)} it was {against(target, now.team)}.",
  ]
  var range = List<Text>()
  if spread_in(deals, to, end) is some(spread) {
    range.push("Range {in_brief(spread.low)} to {in_brief(spread.high)}")
  }

  expect tab.texts(css(".summary dt, .summary dd"))
    == [
      "Won by {day_of(to)}",
      in_brief(now.won),
      "{in_percent(now.won, target)} of the {in_brief(target)} target",
      "The team’s figure",
      in_brief(now.team),
      "{in_brief(then.team)} on {day_of(from)}",
      "History’s forecast",
      in_brief(now.history),
    ]
      + range
      + ["{in_brief(then.history)} on {day_of(from)}"]
}

fn in_dollars(amounts: [Int]) -> List<Text> { amounts.map(amount => "${amount.with_commas()}") }

fn check_workings(tab: BrowserTab, deals: [Deal], week: Int, end: Int) {
  made = outlook_in(deals, week, end)
  expect tab.has_text(css(".workings hgroup"), "week {week + 13 - end} of the {end / 13} earlier")
  expect read_workings(tab, "Expected") == in_dollars(made.lines.map(line => line.open))
  expect tab.texts(css(".odds .tone-history")) == made.lines.map(line => if line.seen > 0 {
    "History {in_percent(line.closed, line.seen)}"
  } else {
    "History –"
  })

  expect read_workings(tab, "Really won") == made.lines.map(line => if line.seen > 0 {
    "{line.closed} of {line.seen}"
  } else {
    "No history"
  })

  expect read_workings(tab, "By history")
    == in_dollars(made.lines.map(line => line.history) + [made.latecomers, made.won, made.history])
  expect read_workings(tab, "By the team")
    == in_dollars(made.lines.map(line => line.team) + [0, made.won, made.team])

  var range = List<Text>()
  if spread_in(deals, week, end) is some(spread) {
    amounts = in_dollars([spread.low, spread.high, spread.miss.abs()])
    range.push(
      "Range {amounts[0]} to {amounts[1]}. History’s worst miss in week {week + 13 - end} was "
        + "{amounts[2]} {if spread.miss < 0 { "low" } else { "high" }}, in {quarter_ending(spread.ended)}."
    )
  }

  expect tab.texts(css(".workings .range")) == range
}

fn verdict(said: Int, won: Int) -> Text {
  if said == won { return "{in_brief(said)} exact" }
  "{in_brief(said)} {in_percent((said - won).abs(), won)} {if said < won { "low" } else { "high" }}"
}

fn check_track_record(tab: BrowserTab, deals: [Deal], week: Int, end: Int) {
  var lines = List<Text>()
  for back in [13, 26, 39] {
    (then, ended) = (week - back, end - back)
    (made, won) = (outlook_in(deals, then, ended), won_by(deals, ended, ended))
    mark = if ended / 13 < 2 { " little history" } else { "" }
    lines += [
      "{quarter_ending(ended)}{mark}",
      "Team {verdict(made.team, won)}",
      "History {verdict(made.history, won)}",
      "Won {in_brief(won)}",
    ]
  }

  expect tab.texts(css(".trial > *")) == lines
  expect tab.has_text(css(".track-record hgroup"), "{day_of(week)} is week {week + 13 - end}.")
}

test "the headline, the track record and the workings follow the dates through each quarter" {
  set_time_limit(5m)
  (quarter, target) = quarters[each(0..4)]
  weeks = model.newest_number(quarter)
  deals = invent_deals()
  tab = open_tab("/?from=1&to=1")
  tab.click("Q{quarter} 2026")
  end = end_of(quarter)
  for number in 0..weeks {
    (from, to) = (week_of(quarter, number), week_of(quarter, min(number + 3, weeks)))
    tab.type("From", day_of(from))
    tab.type("To", day_of(to))
    check_summary(tab, deals, from, to, end, target)
    check_track_record(tab, deals, from, end)
    for week in [from, to] {
      tab.click("As of {day_of(week)}")
      check_workings(tab, deals, week, end)
    }
  }
}
