// The proof that Rounding is only rounding. It's whatever the steps leave over, so without this a
// missing step could hide in it.
import ./calendar { Snapshot, Span }
import ./deals { Deal, Stage }
import ./effects { Odds, effect_of, odds_of, worth_of }
import ./fates { compare, follow, is_followed, moves_of }
import ./filters { Filter }
import ./forecast { Forecaster, forecast }
import ./hindsight { sums_ignore_the_future }
import ./waterfall { valued_at, waterfall }

pub proof fn rounding_is_small(forecaster: Forecaster, deals: [Deal], span: Span, filter: Filter) {
  spec then = forecast(deals, span.earlier())
  spec now = forecast(deals, span.later())
  claim if waterfall(forecaster, then, now, compare(deals, span), filter) returns made {
    made.rounding.abs() <= deals.count(deal => is_followed(deal, span))
  }

  odds = odds_of(forecaster, then)
  forecast_has_that_value(odds, deals, span.earlier())
  forecast_has_that_value(odds, deals, span.later())
  effects_explain_the_change(odds, deals, span)
}

spec fn stage_value(stage: Stage, deals: [Deal], now: Snapshot, odds: Odds) -> Int {
  worth_of(deals.sum(deal => deal.expected_in_stage(stage, now)), stage, odds)
}

spec fn value_of(deals: [Deal], now: Snapshot, odds: Odds) -> Int {
  deals.sum(deal => deal.won_amount(now))
    + Stage.all.sum(stage => stage_value(stage, deals, now, odds))
}

proof fn forecast_has_that_value(odds: Odds, deals: [Deal], now: Snapshot) {
  claim if forecast(deals, now) returns made { valued_at(odds, made) == value_of(deals, now, odds) }

  // A forecast's claims are about the deals that were known, whose sums are the same.
  sums_ignore_the_future(deals, :discovery, now)
  sums_ignore_the_future(deals, :demo, now)
  sums_ignore_the_future(deals, :proposal, now)
  sums_ignore_the_future(deals, :contract, now)
}

// What a forecast would be if this were its only deal.
spec fn value_alone(deal: Deal, now: Snapshot, odds: Odds) -> Int {
  standing = deal.expected_at(now) else return deal.won_amount(now)
  worth_of(standing.amount, standing.stage, odds)
}

proof fn effects_explain_the_change(odds: Odds, deals: [Deal], span: Span) {
  spec change = value_of(deals, span.later(), odds) - value_of(deals, span.earlier(), odds)
  claim (change - moves_of(deals, span).sum(move => effect_of(move, odds))).abs()
    <= deals.count(deal => is_followed(deal, span))

  if deals.size > 0 {
    last = deals.size - 1
    effects_explain_the_change(odds, deals[..last], span)
    effect_matches_snapshots(odds, deals[last], last, span)
    last_deal_adds_its_value(odds, deals, span.earlier())
    last_deal_adds_its_value(odds, deals, span.later())
  }
}

proof fn effect_matches_snapshots(odds: Odds, deal: Deal, position: Size, span: Span) {
  spec change = value_alone(deal, span.later(), odds) - value_alone(deal, span.earlier(), odds)
  claim match follow(deal, position, span) {
    some(move) => effect_of(move, odds) == change
    none => change == 0
      and deal.expected_at(span.earlier()) is none
      and deal.expected_at(span.later()) is none
  }
}

// An expected deal's cents can join the others' at its stage, to make one more dollar.
proof fn last_deal_adds_its_value(odds: Odds, deals: [Deal], now: Snapshot) {
  require deals.size > 0

  spec last = deals.size - 1
  spec extra = value_of(deals, now, odds)
    - value_of(deals[..last], now, odds)
    - value_alone(deals[last], now, odds)
  claim 0 <= extra <= if deals[last].expected_at(now) is none { 0 } else { 1 }

  // Of the four stages, only the deal's own changes.
  last_deal_adds_to_its_stage(:discovery, odds, deals, now)
  last_deal_adds_to_its_stage(:demo, odds, deals, now)
  last_deal_adds_to_its_stage(:proposal, odds, deals, now)
  last_deal_adds_to_its_stage(:contract, odds, deals, now)
}

proof fn last_deal_adds_to_its_stage(stage: Stage, odds: Odds, deals: [Deal], now: Snapshot) {
  require deals.size > 0

  spec last = deals.size - 1
  spec added = stage_value(stage, deals, now, odds) - stage_value(stage, deals[..last], now, odds)
  claim if deals[last].expected_at(now)?.stage == stage {
    0 <= added - value_alone(deals[last], now, odds) <= 1
  } else {
    added == 0
  }

  rounding_apart_loses_a_dollar_at_most(
    deals[..last].sum(deal => deal.expected_in_stage(stage, now)),
    deals[last].expected_in_stage(stage, now),
    stage,
    odds,
  )
}

proof fn rounding_apart_loses_a_dollar_at_most(a: Int, b: Int, stage: Stage, odds: Odds) {
  require a >= 0 and b >= 0
  claim 0 <= worth_of(a + b, stage, odds) - worth_of(a, stage, odds) - worth_of(b, stage, odds) <= 1
}
