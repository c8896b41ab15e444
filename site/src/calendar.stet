// A snapshot is taken every Friday, and thirteen of them make a quarter.
import time

pub const weeks_in_quarter = 13

const first_year = 2025
const first_friday = time.Date { year: first_year, month: 1, day: 3 }

// Weeks and quarters are both counted from 0, which is when the records begin.
pub type Week = Size
pub type Quarter = Size

pub fn quarter_of(week: Week) -> Quarter {
  claim 13 * result <= week < 13 * (result + 1)

  week / weeks_in_quarter
}

pub fn first_week(quarter: Quarter) -> Int {
  claim result == 13 * quarter

  quarter * weeks_in_quarter
}

pub fn last_week(quarter: Quarter) -> Int {
  claim result == 13 * quarter + 12

  first_week(quarter) + weeks_in_quarter - 1
}

// The last week of the quarter before. For the first quarter that's -1, which is before the
// records.
pub fn week_zero(quarter: Quarter) -> Int { first_week(quarter) - 1 }

// A week's place in its quarter. Week 0 is the same Friday as week 13 of the quarter before.
pub type WeekNumber = Int where 0 <= it <= weeks_in_quarter

// One Friday's records, as one quarter sees them.
pub data Snapshot { quarter: Quarter, number: WeekNumber }

pub fn Snapshot.week(self) -> Int {
  claim result == 13 * @quarter + @number - 1

  week_zero(@quarter) + @number
}

pub fn snapshot_of(quarter: Quarter, week: Week) -> Snapshot {
  claim result.quarter == quarter and result.week() == week

  Snapshot { quarter, number: week - week_zero(quarter) }
}

pub fn end_of(quarter: Quarter) -> Snapshot {
  claim result.quarter == quarter and result.week() == last_week(quarter)

  Snapshot { quarter, number: weeks_in_quarter }
}

// The snapshot that's as far into `quarter` as `now` is into its own.
pub fn same_week_in(quarter: Quarter, now: Snapshot) -> Snapshot {
  claim result.quarter == quarter and result.week() == now.week() - 13 * (now.quarter - quarter)

  Snapshot { quarter, number: now.number }
}

// The weeks of the two snapshots that are compared. They're in order, and both are the quarter's.
pub data Span { quarter: Quarter, from: Week, to: Week }
  where week_zero(quarter) <= from <= to <= last_week(quarter)

pub fn Span.earlier(self) -> Snapshot { snapshot_of(@quarter, @from) }

pub fn Span.later(self) -> Snapshot { snapshot_of(@quarter, @to) }

// Moving one end past the other takes that end along.
pub fn Span.starting(self, week: Week) -> Span { Span { ..self, from: week, to: max(@to, week) } }

pub fn Span.ending(self, week: Week) -> Span { Span { ..self, from: min(@from, week), to: week } }

fn year_of(quarter: Quarter) -> Int { first_year + quarter / 4 }

pub fn quarter_name(quarter: Quarter) -> Text { "Q{quarter % 4 + 1} {year_of(quarter)}" }

fn friday_of(week: Week) -> time.Date {
  first_friday.plus_days(week * 7) else panic("the week is beyond the calendar")
}

// Names the Friday that ends a week, as in "Oct 30".
pub fn day_name(week: Week) -> Text {
  friday = friday_of(week)
  "{time.month_names[friday.month - 1].first_bytes(3)} {friday.day}"
}

pub fn Snapshot.day_name(self) -> Text { day_name(@week()) }

// Adds the year unless it's that of the chosen quarter, as in "May 16, 2025".
pub fn date_name(week: Week, chosen: Quarter) -> Text {
  year = friday_of(week).year
  if year == year_of(chosen) { day_name(week) } else { "{day_name(week)}, {year}" }
}

expect quarter_name(3) == "Q4 2025" and quarter_name(4) == "Q1 2026"
expect day_name(first_week(7)) == "Oct 2" and day_name(last_week(7)) == "Dec 25"
expect quarter_of(12) == 0 and quarter_of(13) == 1
expect date_name(51, 4) == "Dec 26, 2025" and date_name(52, 4) == "Jan 2"
expect date_name(103, 4) == "Dec 25" and date_name(104, 7) == "Jan 1, 2027"
