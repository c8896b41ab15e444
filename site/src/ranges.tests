import ./examples { deal, entry }
import ./forecast { forecast }

// Each quarter wins one deal that nobody expected, in its week 6. So until that week, history's
// forecast is the average of the earlier quarters.
fn quarters_winning(amounts: [Size]) -> List<Deal> {
  List.filled_by(
    amounts.size,
    i => deal(13 * i + 5, [entry(amounts[i], 13 * i + 5)], outcome: :won),
  )
}

// Returns the range's ends, the quarter with the worst miss, and that miss.
fn range_in(deals: [Deal], quarter: Size, number: Int = 2) -> (Int, Int, Int, Int)? {
  range = try range_around(forecast(deals, Snapshot { quarter, number }), deals)
  (range.low, range.high, range.worst.quarter, range.worst.miss())
}

test "the range is the forecast, give or take the worst miss, whether that was high or low" {
  expect range_in(quarters_winning([600, 600, 300, 700]), 4) == some((250, 850, 2, 300))
  expect range_in(quarters_winning([600, 600, 900, 500]), 4) == some((350, 950, 2, -300))
  expect range_in(quarters_winning([600, 600, 300, 900]), 4) == some((200, 1000, 3, -400))
}

test "a tie goes to the newer quarter" {
  expect range_in(quarters_winning([600, 600, 300, 800]), 4) == some((275, 875, 3, -300))
  expect range_in(quarters_winning([600, 600, 900, 400]), 4) == some((325, 925, 3, 300))
}

test "a quarter that's too old for the track record counts, and one with little history doesn't" {
  deals = quarters_winning([1100, 100, 900, 700, 700, 700, 700])
  expect range_in(deals, 7) == some((400, 1000, 2, -300))
}

test "the low end stops at what's been won, and the high end stays where it is" {
  deals = quarters_winning([100, 100, 1000])
  expect range_in(deals, 3) == some((0, 1300, 2, -900))
  expect range_in(deals + [deal(39, [entry(70, 39)], outcome: :won)], 3)
    == some((70, 1370, 2, -900))
}

test "there's no range without a quarter to go by, or if history never missed" {
  expect range_in(quarters_winning([600, 100, 900]), each(0..=2)) is none
  expect range_in(quarters_winning([900, 300, 600, 600]), 4) is none
  expect range_in(quarters_winning([600, 600, 300, 700]), 4, number: 13) is none
  expect range_in([], 7) is none
}

test "a range knows nothing of its own quarter's end, or of later quarters" {
  deals = quarters_winning([600, 600, 300, 9000, 50_000])
  expect range_in(deals, 3) == some((200, 800, 2, 300))
}

test "week 0 counts the quarter that ends that day, with that day's wins" {
  deals = quarters_winning([600, 600]) + [deal(38, [entry(900, 38)], outcome: :won)]
  expect range_in(deals, 3, number: 0) == some((400, 1000, 2, -300))
}
