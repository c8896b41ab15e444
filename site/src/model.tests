// A slow, plain version of the rules in README.md, for the page tests to compare the page with. It
// reads the deals' own entries, and must never call the page's code, or a slip would be in both.
import ./deals { Deal, Entry }

pub const owners: List<Text> = [
  "Amara Obi", "Dev Raman", "Hana Sato", "Inês Duarte", "Marcus Bell", "Tom Lindqvist",
]

pub const stages: List<Text> = ["Discovery", "Demo", "Proposal", "Contract"]
pub const delays: List<Text> = ["Never", "Once", "Twice", "3 times or more"]
pub const sources: List<Text> = ["Expected", "New deals", "Pulled in", "Grew"]
pub const sinks: List<Text> = ["Won", "Still expected", "Pushed out", "Lost", "Shrank"]

pub const details: List<Text> = [
  "Won on time", "Won after a delay", "Moved up a stage", "No progress", "To next quarter",
  "Even further out", "Lost to a rival", "Lost on price", "Buyer went quiet",
]

// Week `number` of a quarter of 2026. They're numbered as they are in the page's address.
pub fn week_of(quarter: Int, number: Int) -> Int { 52 + 13 * (quarter - 1) + number - 1 }

// The 13th Friday of a quarter of 2026. Below, the chosen quarter is always given by this `end`.
pub fn end_of(quarter: Int) -> Int { week_of(quarter, 13) }

// The number of a quarter's newest week. The records stop on December 11.
pub fn newest_number(quarter: Int) -> Int {
  if quarter == 4 { 11 } else { 13 }
}

fn entries_by(deal: Deal, week: Int) -> [Entry] {
  deal.entries[..(week - deal.opened + 1).clamp(0, deal.entries.size)]
}

fn entry_in(deal: Deal, week: Int) -> Entry {
  entries_by(deal, week).last() else panic("the deal hadn't been opened")
}

fn is_closed(deal: Deal, week: Int) -> Bool {
  deal.outcome is not none and entries_by(deal, week).size == deal.entries.size
}

fn is_expected(deal: Deal, week: Int, end: Int) -> Bool {
  deal.opened <= week and not is_closed(deal, week) and entry_in(deal, week).due <= end
}

fn is_won_between(deal: Deal, earlier: Int, later: Int) -> Bool {
  deal.outcome == :won and is_closed(deal, later) and not is_closed(deal, earlier)
}

// What happened to one deal, in the words that the page should use.
pub data Story {
  account: Text,
  owner: Text,
  source: Text,
  stage: Text,
  final_stage: Text,
  sink: Text,
  detail: Text,
  postponements: Int,
  before: Int,
  after: Int,
}

pub fn stories_of(deals: [Deal], from: Int, to: Int, end: Int) -> List<Story> {
  deals.filter_map(deal => story_of(deal, from, to, end))
}

fn story_of(deal: Deal, from: Int, to: Int, end: Int) -> Story? {
  weeks = List.filled_by(to - from + 1, i => from + i)
  is_followed = is_won_between(deal, from, to) or weeks.any(week => is_expected(deal, week, end))
  if not is_followed { return none }
  (first, last) = (entries_by(deal, from).last() else deal.entries[0], entry_in(deal, to))

  var postponements = 0, promised = deal.entries[0].due
  for entry in entries_by(deal, to) {
    if entry.due > promised { postponements += 1 }
    promised = entry.due
  }

  outcome = if is_closed(deal, to) { deal.outcome } else { none }
  (sink, detail) = match outcome {
    some(:won) if is_closed(deal, deal.entries[0].due) => ("Won", "Won on time")
    some(:won) => ("Won", "Won after a delay")
    some(:lost(:rival)) => ("Lost", "Lost to a rival")
    some(:lost(:price)) => ("Lost", "Lost on price")
    some(:lost(:no_decision)) => ("Lost", "Buyer went quiet")
    none if last.due > end + 13 => ("Pushed out", "Even further out")
    none if last.due > end => ("Pushed out", "To next quarter")
    none if Int(first.stage) < Int(last.stage) => ("Still expected", "Moved up a stage")
    none => ("Still expected", "No progress")
  }

  source = if is_expected(deal, from, end) {
    "Expected"
  } else if deal.opened <= from {
    "Pulled in"
  } else {
    "New deals"
  }

  Story {
    account: deal.account,
    owner: owners[Int(deal.owner)],
    source,
    stage: stages[Int(first.stage)],
    final_stage: stages[Int(last.stage)],
    sink,
    detail,
    postponements,
    before: first.amount,
    after: last.amount,
  }
}

// The final size of each deal that was lost between the two weeks, whether or not it's followed.
pub fn sizes_lost(deals: [Deal], from: Int, to: Int) -> List<Int> {
  closed = deals.filter(deal => is_closed(deal, to) and not is_closed(deal, from))
  closed.filter(deal => deal.outcome != :won).map(deal => entry_in(deal, to).amount)
}

// How much of the deal's money has every one of these labels.
pub fn Story.money(self, labels: [Text]) -> Int {
  groups: List<Text> = [@owner, @stage, delays[min(@postponements, 3)]]
  routes: List<(List<Text>, Int)> = [
    ([@source, @sink, @detail], min(@before, @after)),
    (["Grew", @sink, @detail], max(@after - @before, 0)),
    ([@source, "Shrank"], max(@before - @after, 0)),
  ]
  routes.sum(((places, amount)) => if labels.all(label => groups.has(label) or places.has(label)) {
    amount
  } else {
    0
  })
}

// The money that has all of the labels, and the number of deals that it's in.
pub fn total(stories: [Story], labels: [Text]) -> (Int, Int) {
  amounts = stories.map(story => story.money(labels))
  (amounts.sum(), amounts.count(amount => amount != 0))
}

pub fn in_thousands(amount: Int) -> Text {
  if amount == 0 { "$0" } else { "${((amount + 500) / 1000).with_commas()}k" }
}

pub fn in_percent(part: Int, whole: Int) -> Text {
  "{if whole == 0 { 0 } else { (200 * part + whole) / (2 * whole) }}%"
}

// Of the `seen` deals that earlier quarters expected at this stage, `closed` were won in time.
pub data StageLine { open: Int, closed: Int, seen: Int, team: Int, history: Int }

pub data Outlook { lines: List<StageLine>, won: Int, latecomers: Int, team: Int, history: Int }

pub fn outlook_in(deals: [Deal], week: Int, end: Int) -> Outlook {
  // The same week of each earlier quarter, with that quarter's last week.
  past = List.filled_by(end / 13, i => (week - 13 * (i + 1), end - 13 * (i + 1)))

  var lines = List<StageLine>()
  for stage, percent in [15, 35, 60, 85] {
    var closed = 0, seen = 0
    for (then, ended) in past {
      seen += deals.count(deal => is_expected_at(stage, deal, then, ended))
      closed += deals.count(
        deal => is_expected_at(stage, deal, then, ended) and is_won_between(deal, then, ended)
      )
    }

    open = worth(deals, week, deal => is_expected_at(stage, deal, week, end))
    history = if seen == 0 { 0 } else { open * closed / seen }
    lines.push(StageLine { open, closed, seen, team: open * percent / 100, history })
  }

  unexpected = past.sum(
    ((then, ended)) => worth(
      deals,
      ended,
      deal => is_won_between(deal, then, ended) and not is_expected(deal, then, ended),
    )
  )
  latecomers = if past.is_empty() { 0 } else { unexpected / past.size }
  won = won_by(deals, week, end)
  Outlook {
    lines,
    won,
    latecomers,
    team: won + lines.sum(line => line.team),
    history: won + lines.sum(line => line.history) + latecomers,
  }
}

// `miss` is history's worst, which was in the quarter that `ended` in that week.
pub data Spread { low: Int, high: Int, miss: Int, ended: Int }

pub fn spread_in(deals: [Deal], week: Int, end: Int) -> Spread? {
  // It goes back a quarter at a time, and stops short of the first two.
  var worst = 0, worst_ended = 0, back = 13
  while end - back > 25 {
    ended = end - back
    miss = outlook_in(deals, week - back, ended).history - won_by(deals, ended, ended)
    if miss.abs() > worst.abs() { (worst, worst_ended) = (miss, ended) }
    back += 13
  }

  if worst == 0 { return none }
  made = outlook_in(deals, week, end)
  below = min(worst.abs(), made.history - made.won)
  Spread {
    low: made.history - below,
    high: made.history + worst.abs(),
    miss: worst,
    ended: worst_ended,
  }
}

// What the quarter had won by this week of it.
pub fn won_by(deals: [Deal], week: Int, end: Int) -> Int {
  worth(deals, week, deal => is_won_between(deal, end - 13, week))
}

fn is_expected_at(stage: Int, deal: Deal, week: Int, end: Int) -> Bool {
  is_expected(deal, week, end) and Int(entry_in(deal, week).stage) == stage
}

fn worth(deals: [Deal], week: Int, is_counted: fn(Deal) -> Bool) -> Int {
  deals.sum(deal => if is_counted(deal) { entry_in(deal, week).amount } else { 0 })
}

// Each stage's odds, as so many wins in so many tries.
pub const team_odds: List<(Int, Int)> = [(15, 100), (35, 100), (60, 100), (85, 100)]

fn weighed(size: Int, stage: Text, odds: [(Int, Int)]) -> Int {
  (wins, tries) = odds[stages.find(stage) else panic("that's not a stage")]
  if tries == 0 { 0 } else { size * wins / tries }
}

// What the deal counts for on the second Friday, less what it counted for on the first.
pub fn Story.effect(self, odds: [(Int, Int)]) -> Int {
  first = if @source == "Expected" { weighed(@before, @stage, odds) } else { 0 }
  match @sink {
    "Won" => @after - first
    "Still expected" => weighed(@after, @final_stage, odds) - first
    else => -first
  }
}

pub const steps: List<Text> = [
  "New deals", "Pulled in", "Grew", "Shrank", "Won", "Changed stage", "Pushed out", "Lost",
]

// A deal joins, is resized and meets its fate, and each of those changes what it counts for.
pub fn Story.step(self, step: Text, odds: [(Int, Int)]) -> Int {
  (joined, resized) = (weighed(@before, @stage, odds), weighed(@after, @stage, odds))
  (fate, ended) = match @sink {
    "Won" => ("Won", @after)
    "Still expected" => ("Changed stage", weighed(@after, @final_stage, odds))
    else => (@sink[..], 0)
  }

  if step == @source { return joined }
  if step == "Grew" { return max(resized - joined, 0) }
  if step == "Shrank" { return min(resized - joined, 0) }
  if step == fate { ended - resized } else { 0 }
}

pub fn with_sign(amount: Int) -> Text {
  if amount == 0 { return "$0" }
  if amount < 0 { "−${(-amount).with_commas()}" } else { "+${amount.with_commas()}" }
}

pub fn in_brief(amount: Int) -> Text {
  if amount < 1000 { return "${amount}" }
  if amount < 999_500 { return in_thousands(amount) }
  "${(F64((amount + 5000) / 10_000) / 100.0).to_fixed(2)}M"
}

// A Friday's name and year. The first is January 3, 2025, and none gets as far as a leap day.
fn friday_of(week: Int) -> (Text, Int) {
  days = 2 + 7 * week
  year = 2025 + days / 365
  var day = days % 365 + 1
  for (month, length) in [
    ("Jan", 31), ("Feb", 28), ("Mar", 31), ("Apr", 30), ("May", 31), ("Jun", 30),
    ("Jul", 31), ("Aug", 31), ("Sep", 30), ("Oct", 31), ("Nov", 30),
  ] {
    if day <= length { return ("{month} {day}", year) }
    day -= length
  }

  ("Dec {day}", year)
}

pub fn day_of(week: Int) -> Text { friday_of(week).0 }

// A date as a deal's history should give it, in any quarter of 2026.
pub fn date_of(week: Int) -> Text {
  (day, year) = friday_of(week)
  if year == 2026 { day } else { "{day}, {year}" }
}
