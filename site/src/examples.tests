// Short ways for tests to write deals by hand, and to add them up.
import ./calendar { Snapshot, Week }
import ./deals { Deal, Dollars, Entry, Outcome, Owner, Stage }
import ./fates { Detail, Move, Origin }

pub fn entry(amount: Dollars, due: Week, stage: Stage = :demo) -> Entry {
  Entry { stage, amount, due }
}

pub fn deal(
  opened: Week,
  entries: List<Entry>,
  outcome: Outcome? = none,
  owner: Owner = :amara,
) -> Deal {
  Deal { account: "Acme", owner, opened, entries, outcome }
}

pub fn move(
  before: Dollars,
  detail: Detail,
  after: Dollars,
  origin: Origin = :expected,
  owner: Owner = :amara,
  stage: Stage = :demo,
  final_stage: Stage = :demo,
  postponements: Int = 0,
) -> Move {
  Move { deal: 0, owner, origin, detail, stage, final_stage, before, after, postponements }
}

// The money that one snapshot expects its quarter still to bring in.
pub fn expected_total(deals: [Deal], now: Snapshot) -> Int {
  deals.sum(it => it.expected_amount(now))
}
