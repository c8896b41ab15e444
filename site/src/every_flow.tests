// Reads the flow chart, and all that it filters, back in every quarter, and compares them with the
// plain model.
import test_tabs { BrowserTab, css, open_tab }
import ./company { invent_deals }
import ./model { Story, end_of, in_percent, in_thousands, sizes_lost, stories_of, total, week_of }
import ./tables { read_every_page }

with test_tabs

fn caption(stories: [Story], labels: [Text]) -> Text {
  (amount, count) = total(stories, labels)
  if count == 0 {
    "No deals"
  } else {
    "{in_thousands(amount)} in {count.with_noun("deal", "deals")}"
  }
}

fn ribbons_in(stories: [Story]) -> List<List<Text>> {
  var ribbons = List<List<Text>>()
  for source in model.sources {
    for sink in model.sinks { ribbons.push([source, sink]) }
  }

  for detail in model.details { ribbons.push([detail]) }
  ribbons.filter(labels => total(stories, labels).0 > 0)
}

fn ribbon_name(stories: [Story], labels: [Text]) -> Text {
  "{labels.join(" → ")}: {caption(stories, labels)}"
}

fn check_flow_chart(tab: BrowserTab, stories: [Story]) {
  bars = model.sources + model.sinks + model.details
  expect tab.texts(css(".node")) == bars.map(bar => "{bar} {in_thousands(total(stories, [bar]).0)}")
  terms = [
    ("", "Expected"), ("+ ", "New deals"), ("+ ", "Pulled in"), ("+ ", "Grew"), ("− ", "Won"),
    ("− ", "Pushed out"), ("− ", "Lost"), ("− ", "Shrank"), ("= ", "Still expected"),
  ]
  expect tab.texts(css(".bridge li"))
    == terms.map(((sign, bar)) => "{sign}{in_thousands(total(stories, [bar]).0)} {bar}")

  ribbons = ribbons_in(stories)
  expect tab.count(css(".ribbon")) == ribbons.size
  for ribbon in ribbons {
    expect tab.count(css(".ribbon[aria-label='{ribbon_name(stories, ribbon)}']")) == 1
  }
}

// The line under the chart has whatever was lost and isn't under Lost.
fn check_other_losses(tab: BrowserTab, stories: [Story], lost: [Int]) {
  (charted_amount, charted_count) = total(stories, ["Lost"])
  (worth, count) = (in_thousands(lost.sum() - charted_amount), lost.size - charted_count)
  expect tab.count(css(".left-out")) == min(count, 1)
  if count == 0 { return }
  (deals, verb) = if count == 1 { ("deal", "wasn't") } else { ("deals", "weren't") }
  expect tab.texts(css(".left-out")) == [
    "Not in this chart: {count} lost {deals}, worth {worth}, that {verb} expected in these weeks.",
  ]
}

// The money takes up 64 of the chart's height, and each edge of a ribbon is drawn to 0.01.
fn check_lit_ribbons(tab: BrowserTab, stories: [Story], chosen: [Text]) {
  lit = ribbons_in(stories).filter(ribbon => total(stories, ribbon + chosen).0 > 0)
  expect tab.count(css(".lit")) == lit.size
  for ribbon in lit {
    path = tab.attribute(css("[aria-label='{ribbon_name(stories, ribbon)}'] + .lit"), "d") else ""
    [top, .., bottom] =
      path.words().list().filter_map(word => word.to_float()) else panic("the ribbon isn't lit")
    height = 64.0 * F64(total(stories, ribbon + chosen).0) / F64(total(stories, []).0)
    expect (bottom - top - height).abs() <= 0.01
  }
}

fn check_findings(tab: BrowserTab, stories: [Story]) {
  kinds: List<(Text, List<Text>, Text)> = [
    ("Pushed out", model.owners, "pushed out was _’s"),
    ("Lost", model.stages, "lost was at _ at the start"),
    ("Still expected", ["3 times or more"], "still expected has been postponed _"),
  ]
  var cards = List<Text>()
  for (sink, groups, sentence) in kinds {
    top = groups.max_by(group => total(stories, [sink, group]).0) else panic("there are no groups")
    (amount, whole) = (total(stories, [sink, top]).0, total(stories, [sink]).0)
    if amount == 0 { continue }
    share = "{in_percent(amount, whole)} of the {in_thousands(whole)}"
    cards.push("{share} {sentence.replace("_", top)}. Show these deals")
  }

  expect tab.texts(css(".findings button")) == cards
}

fn check_small_charts(tab: BrowserTab, stories: [Story], chosen: [Text]) {
  var bars = List<Text>()
  for chart in [model.owners, model.stages, model.delays] {
    others = chosen.filter(label => not chart.has(label))
    for bar in chart {
      (amount, count) = total(stories, others + [bar])
      bars.push("{bar} {in_thousands(amount)} {count}")
    }
  }

  expect tab.texts(css(".charts button")) == bars
}

fn row_of(story: Story, chosen: [Text]) -> Text {
  change = story.after - story.before
  sign = if change < 0 { "−" } else { "+" }
  cells: List<Text> = [
    story.account,
    story.owner,
    story.source,
    story.stage,
    story.sink,
    "{story.postponements}",
    in_thousands(story.before),
    if change == 0 { "–" } else { "{sign}{in_thousands(change.abs())}" },
    in_thousands(story.after),
    in_thousands(story.money(chosen)),
    model.with_sign(story.effect(model.team_odds)),
  ]
  cells.join(" | ")
}

// Goes through all of the table's pages.
fn check_deals(tab: BrowserTab, stories: [Story], chosen: [Text]) {
  rows = read_every_page(tab, "tr > *").chunks(11).map(cells => cells.join(" | "))
  listed = stories.filter(story => story.money(chosen) > 0).sorted_by(story => -story.money(chosen))
  expect rows == listed.map(story => row_of(story, chosen))
  effect = model.with_sign(listed.sum(story => story.effect(model.team_odds)))
  expect tab.texts(css("#deals .effect")) == ["Effect on the team’s figure: {effect}"]
}

// A single week has the smallest ribbons and findings, which are the easiest to lose.
test "the flow and the findings are right for each week, and for each quarter so far" {
  set_time_limit(5m)
  deals = invent_deals()
  quarter = each(1, 2, 3, 4)
  tab = open_tab("/")
  for to in 0..=model.newest_number(quarter) {
    for from in Set.of([0, min(to, 1), max(to - 1, 0)]) {
      tab.visit("/?quarter=q{quarter}&from={from}&to={to}")
      stories = stories_of(deals, week_of(quarter, from), week_of(quarter, to), end_of(quarter))
      lost = sizes_lost(deals, week_of(quarter, from), week_of(quarter, to))
      check_flow_chart(tab, stories)
      check_other_losses(tab, stories, lost)
      check_small_charts(tab, stories, [])
      check_findings(tab, stories)
    }
  }
}

test "each ribbon of each quarter filters the charts, and lists all of its deals" {
  set_time_limit(5m)
  quarter = each(1, 2, 3, 4)
  stories = stories_of(invent_deals(), week_of(quarter, 3), week_of(quarter, 8), end_of(quarter))
  tab = open_tab("/?from=3&to=8")
  tab.click("Q{quarter} 2026")
  for ribbon in ribbons_in(stories) {
    tab.press_in(ribbon_name(stories, ribbon), "enter")
    expect tab.texts(css("#deals h2 + p")) == [ribbon_name(stories, ribbon)]
    check_small_charts(tab, stories, ribbon)
    check_deals(tab, stories, ribbon)
  }
}

test "a bar from each small chart narrows the choice, and a second click widens it again" {
  set_time_limit(5m)
  quarter = each(1, 2, 3, 4)
  stories = stories_of(invent_deals(), week_of(quarter, 2), week_of(quarter, 10), end_of(quarter))
  tab = open_tab("/?quarter=q{quarter}&from=2&to=10")
  var chosen = List<Text>()
  if each(false, true) {
    tab.click(css(".sinks .tone-pushed"))
    chosen.push("Pushed out")
  }

  clicks: List<(Text, Text)> = [
    ("Marcus Bell", "Marcus Bell"), ("Proposal", "Proposal"), ("Twice", "Postponed twice"),
  ]
  for (label, name) in clicks + clicks {
    tab.click(css(".charts [aria-label^='{name}:']"))
    chosen = if chosen.has(label) {
      chosen.filter(other => other != label)
    } else {
      chosen + [label]
    }

    names = clicks.filter(click => chosen.has(click.0)).map(click => " · {click.1}")
    expect tab.texts(css(".breakdown hgroup p")) == [caption(stories, chosen) + names.join("")]
    check_lit_ribbons(tab, stories, chosen)
    check_small_charts(tab, stories, chosen)
    check_deals(tab, stories, chosen)
  }
}
