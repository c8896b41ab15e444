// Invents two years of a company's deals. The seed is fixed, so everyone sees the same ones.
import random { Rng }
import ./calendar { Week }
import ./deals { Deal, Dollars, Entry, LossReason, Outcome, Owner, Stage }
import ./periods { latest_week }

const seed = 3

// Buyers start to put off large purchases in this week, which is what spoils the last quarter.
const budget_freeze: Week = 97
const large_deal = 70_000

// `pace` is the weekly chance of reaching the next stage, and `promise` is how many weeks the
// salesperson says that a stage will take. `discounts` is the share of resizes that are cuts.
data Habits { pace: F64, promise: Int, usual_size: Dollars, discounts: F64 }

table habits_of(owner: Owner) -> Habits {
  :amara  => Habits { pace: 0.33, promise: 4, usual_size: 60_000, discounts: 0.25 }
  :dev    => Habits { pace: 0.26, promise: 3, usual_size: 55_000, discounts: 0.9 }
  :hana   => Habits { pace: 0.29, promise: 4, usual_size: 45_000, discounts: 0.5 }
  :ines   => Habits { pace: 0.25, promise: 3, usual_size: 60_000, discounts: 0.5 }
  :marcus => Habits { pace: 0.20, promise: 2, usual_size: 85_000, discounts: 0.7 }
  :tom    => Habits { pace: 0.21, promise: 3, usual_size: 45_000, discounts: 0.6 }
}

const places = """
  Alder Amberley Ashgrove Bellwether Birchline Bluefin Bramble Cairn Calloway Cinder Copperfield
  Cormorant Dunmore Eastlake Elmstead Fairhaven Fennel Foxglove Garnet Greywater Halcyon Harrow
  Heron Ironwood Juniper Kestrel Kingsmere Lantern Larkspur Linden Marlow Meridian Northgate
  Oakhurst Orchard Osprey Pemberton Quarry Redfern Rookery Saltmarsh Sequoia Silverbirch Tamarack
  Thistle Tidewater Umber Valemont Westerly Wren
  """

const trades = """
  Aerospace Analytics Bank Biotech Brewing Capital Ceramics Clinics Dairy Energy Farms Foods
  Freight Games Health Hotels Insurance Labs Legal Logistics Marine Media Mills Motors Optics
  Outfitters Packaging Press Rail Robotics Studios Telecom Textiles Timber Travel Water
  """

pub fn invent_deals() -> List<Deal> {
  var rng = random.new(seed)
  var accounts = account_names()
  rng.shuffle(edit accounts)

  var deals = List<Deal>()
  for week in 0..=latest_week {
    for _ in 0..rng.between(10, 14) {
      deals.push(invent_deal(edit rng, accounts[deals.size], week))
    }
  }

  deals
}

fn account_names() -> List<Text> {
  var names = List<Text>()
  for place in places.words() {
    for trade in trades.words() { names.push("{place} {trade}") }
  }

  names
}

fn invent_deal(edit rng: Rng, account: Str, opened: Week) -> Deal {
  owner = Owner.all[rng.below(Owner.all.size)]
  habits = habits_of(owner)
  percent = if rng.chance(0.12) { rng.between(150, 320) } else { rng.between(35, 140) }

  // Some buyers already know the product, and go straight to a proposal.
  stage: Stage = if rng.chance(0.1) { :proposal } else { :discovery }
  var entry = Entry {
    stage,
    amount: scaled(habits.usual_size, percent),
    due: promised_week(habits, stage, opened) + rng.between(-2, 2),
  }

  var deal = Deal { account, owner, opened, entries: [entry] }
  for week in opened + 1..=latest_week {
    outcome = play_week(edit rng, edit entry, habits, week, deal.postponements(week))
    deal.entries.push(entry)
    deal.outcome = outcome
    if outcome is not none { break }
  }

  deal
}

// Each postponement makes a deal likelier to be lost, and slower to move on.
fn play_week(
  edit rng: Rng,
  edit entry: Entry,
  habits: Habits,
  week: Week,
  postponements: Int,
) -> Outcome? {
  if rng.chance(0.025 + 0.02 * F64(postponements)) {
    return :lost(loss_reason(edit rng, postponements))
  }

  if rng.chance(0.08) { resize(edit rng, edit entry, habits) }

  is_frozen = week >= budget_freeze and entry.amount >= large_deal
  if is_frozen and entry.due < week + 6 and rng.chance(0.12) {
    entry.due += rng.between(7, 16)
  } else if rng.chance(habits.pace / (1.0 + 0.5 * F64(postponements))) {
    if entry.stage != :contract {
      advance(edit rng, edit entry, habits, week)
    } else if entry.due <= week + 3 {
      return :won
    }
  }

  if entry.due <= week or (entry.due <= week + 3 and rng.chance(0.1)) {
    entry.due += if rng.chance(0.1) { rng.between(10, 20) } else { rng.between(2, 5) }
  }

  none
}

fn advance(edit rng: Rng, edit entry: Entry, habits: Habits, week: Week) {
  entry.stage = Stage.all[Int(entry.stage) + 1]
  if rng.chance(0.3) {
    entry.due = min(entry.due, promised_week(habits, entry.stage, week))
  }
}

fn resize(edit rng: Rng, edit entry: Entry, habits: Habits) {
  percent = if rng.chance(habits.discounts) { rng.between(60, 90) } else { rng.between(110, 145) }
  entry.amount = scaled(entry.amount, percent)
}

fn loss_reason(edit rng: Rng, postponements: Int) -> LossReason {
  if rng.chance(0.15 + 0.15 * F64(postponements)) { return :no_decision }
  if rng.chance(0.6) { :rival } else { :price }
}

fn promised_week(habits: Habits, stage: Stage, week: Week) -> Week {
  week + (Stage.all.size - Int(stage)) * habits.promise
}

// Sizes are whole thousands, so a total in thousands is exact.
fn scaled(amount: Dollars, percent: Int) -> Dollars { max(amount * percent / 100_000, 1) * 1000 }
