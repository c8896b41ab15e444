// Short ways for tests to write deals by hand.
import ./calendar { Week }
import ./deals { Deal, Dollars, Entry, Outcome, Owner, Stage }

pub fn entry(amount: Dollars, due: Week, stage: Stage = :demo) -> Entry {
  Entry { stage, amount, due }
}

pub fn deal(
  opened: Week,
  entries: List<Entry>,
  outcome: Outcome? = none,
  owner: Owner = :amara,
) -> Deal {
  Deal { account: "Acme", owner, opened, entries, outcome }
}
