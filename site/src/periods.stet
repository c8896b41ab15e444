// The quarters that are on offer, and which of their weeks a link asks for.
import ./calendar { Quarter, Snapshot, Span, Week, first_week, last_week, snapshot_of, week_zero }
import ./deals { Dollars }

// The newest snapshot is that of December 11, 2026.
pub const latest_week: Week = 101

// The quarters that the page can show. The year before them gives the forecast its first history.
pub table Period | quarter: Quarter | target: Dollars {
  q1             | 4                | 3_600_000
  q2             | 5                | 3_800_000
  q3             | 6                | 4_000_000
  q4             | 7                | 4_800_000
}

pub fn newest_snapshot(quarter: Quarter) -> Snapshot {
  snapshot_of(quarter, min(last_week(quarter), latest_week))
}

// Finds the snapshots that are nearest to two week numbers, which may come from any link. Without
// them, it's the quarter's newest snapshot and the one from six weeks before.
pub fn Period.span(self, from: Int?, to: Int?) -> Span {
  claim result.quarter == @quarter and result.to <= latest_week

  // Two snapshots that exist, and are in order, are the ones that are shown.
  claim if from is some(first)
      and to is some(second)
      and 0 <= first <= second <= 13
      and first_week(@quarter) + second - 1 <= latest_week {
    result.earlier().number == first and result.later().number == second
  }

  // Week 0 is shown just when it's asked for, so a link such as `to=3` starts from week 1.
  claim (result.earlier().number == 0) == (from == 0 or to == 0)

  newest = newest_snapshot(@quarter).number
  later = if to == 0 { 0 } else { (to else newest).clamp(1, newest) }
  earlier = if from == 0 or to == 0 { 0 } else { (from else (later - 6)).clamp(1, later) }
  start = week_zero(@quarter)
  Span { quarter: @quarter, from: start + earlier, to: start + later }
}
