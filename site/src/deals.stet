// A deal, and what each weekly snapshot says about it.
import ./calendar { Snapshot, Week, first_week, quarter_of }

pub type Dollars = Size

// `team_percent` is the chance of closing this quarter that the team gives a deal at each stage.
pub table Stage | label: Str  | team_percent: Size {
  discovery     | "Discovery" | 15
  demo          | "Demo"      | 35
  proposal      | "Proposal"  | 60
  contract      | "Contract"  | 85
}

pub table Owner | label: Str {
  amara         | "Amara Obi"
  dev           | "Dev Raman"
  hana          | "Hana Sato"
  ines          | "Inês Duarte"
  marcus        | "Marcus Bell"
  tom           | "Tom Lindqvist"
}

pub type LossReason = rival | price | no_decision
pub type Outcome = won | lost(LossReason)

// What the salesperson had written down on one Friday. `due` is the week they promised to close in.
pub data Entry { stage: Stage, amount: Dollars, due: Week }

// There's an entry for each week from `opened` on. If the deal has an outcome, that came in the
// week of its last entry, so a deal can't close twice or change after it has closed.
pub data Deal {
  account: Text,
  owner: Owner,
  opened: Week,
  entries: List<Entry>,
  outcome: Outcome? = none,
} where entries.size > 0

// The week of the last entry, and so of any outcome.
pub spec fn Deal.last_entered(self) -> Int { @opened + @entries.size - 1 }

pub type Status = open | won(week: Int) | lost(LossReason)

// A deal as one snapshot shows it.
pub data Standing { stage: Stage, amount: Dollars, due: Week, status: Status }

// Returns none if the deal hadn't been opened yet. The other rules see deals through this.
pub fn Deal.at(self, week: Int) -> Standing? {
  claim (result is none) == (week < @opened)

  // An outcome shows from the week in which it came, and never before.
  claim if result is some(standing) {
    (standing.status is :open) == (@outcome is none or week < @last_entered())
  }

  // It's the deal's own outcome, and a win is dated by the last entry.
  claim match result?.status {
    some(:won(won_in)) => @outcome == :won and won_in == @last_entered()
    some(:lost(reason)) => @outcome == :lost(reason)
    else => true
  }

  // The stage, size and close date are that week's. The last entry stands for every later week.
  claim if result is some(standing) {
    Entry { stage: standing.stage, amount: standing.amount, due: standing.due }
      == @entries[if week <= @last_entered() { week - @opened } else { @entries.size - 1 }]
  }

  if week < @opened { return none }
  last = @entries.size - 1
  age = min(week - @opened, last)
  status: Status = match @outcome {
    some(:won) if age == last => :won(@opened + last)
    some(:lost(reason)) if age == last => :lost(reason)
    else => :open
  }

  entry = @entries[age]
  Standing { stage: entry.stage, amount: entry.amount, due: entry.due, status }
}

// Returns the deal's standing if it was expected that week: open, and due by the quarter's end.
pub fn Deal.expected_at(self, now: Snapshot) -> Standing? {
  claim result is none or result == @at(now.week())
  claim (result is not none)
    == (@at(now.week()) is some(shown)
      and shown.status is :open
      and quarter_of(shown.due) <= now.quarter)

  standing = try @at(now.week())
  if standing.status is :open and quarter_of(standing.due) <= now.quarter { standing } else { none }
}

pub fn Deal.expected_amount(self, now: Snapshot) -> Dollars {
  claim result == if @expected_at(now) is some(standing) { standing.amount } else { 0 }

  @expected_at(now)?.amount else 0
}

pub fn Deal.expected_in_stage(self, stage: Stage, now: Snapshot) -> Dollars {
  claim result == if @at(now.week())?.stage == stage { @expected_amount(now) } else { 0 }

  if @expected_at(now) is some(standing) and standing.stage == stage { standing.amount } else { 0 }
}

// Says whether the deal was won in a week from `since` to `week`, including both.
pub fn Deal.was_won(self, since: Int, week: Int) -> Bool {
  claim result == (@outcome == :won and since <= @last_entered() <= week)

  @at(week) is some(standing) and standing.status is :won(won_in) and won_in >= since
}

pub fn Deal.is_lost_by(self, week: Week) -> Bool {
  claim result == (@outcome is some(:lost(_)) and @last_entered() <= week)

  @at(week)?.status is some(:lost(_))
}

// What the deal had brought in for the snapshot's quarter, by that week.
pub fn Deal.won_amount(self, now: Snapshot) -> Dollars {
  spec is_banked = @outcome == :won and first_week(now.quarter) <= @last_entered() <= now.week()
  claim result == if is_banked { @entries[@entries.size - 1].amount } else { 0 }

  if @was_won(first_week(now.quarter), now.week()) { @at(now.week())?.amount else 0 } else { 0 }
}

pub fn won_total(deals: [Deal], now: Snapshot) -> Int { deals.sum(deal => deal.won_amount(now)) }

// Counts the times that the close date had been moved later by `week`, in the deal's whole life.
pub fn Deal.postponements(self, week: Week) -> Int {
  spec entered = min(week, @last_entered()) - @opened + 1
  claim result == range_list(1, entered).count(age => @entries[age].due > @entries[age - 1].due)

  var count = 0
  for age in 1..min(@entries.size, week - @opened + 1) {
    if @entries[age].due > @entries[age - 1].due { count += 1 }
  }

  count
}
