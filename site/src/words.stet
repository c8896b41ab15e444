// How the page writes its numbers.

pub fn dollars(amount: Int) -> Text { "${amount.with_commas()}" }

// As in "+$97,200" or "−$48", for a step or an effect. Those are terms of a sum, so 0 is "$0".
pub fn signed_dollars(change: Int) -> Text {
  sign = if change > 0 { "+" } else if change < 0 { "−" } else { "" }
  "{sign}{dollars(change.abs())}"
}

// As in "$1,240k". Deals come in whole thousands, so for them and their totals this is exact.
pub fn thousands(amount: Int) -> Text {
  require amount >= 0

  if amount == 0 { "$0" } else { "${rounded(amount, 1000).with_commas()}k" }
}

// As in "+$53k" or "−$45k", for a change in a deal's size. Most deals keep their size, so no change
// is a dash, which lets the others stand out in a column.
pub fn signed_thousands_or_dash(change: Int) -> Text {
  if change == 0 {
    "–"
  } else {
    "{if change < 0 { "−" } else { "+" }}{thousands(change.abs())}"
  }
}

// As in "$1.24M", for a forecast or a sentence.
pub fn roughly(amount: Int) -> Text {
  require amount >= 0

  if amount < 1000 { return dollars(amount) }
  if rounded(amount, 1000) < 1000 { return thousands(amount) }
  hundredths = rounded(amount, 10_000)
  "${hundredths / 100}.{(hundredths % 100).zero_pad(2)}M"
}

pub fn percent(part: Int, whole: Int) -> Text {
  if whole == 0 { "0%" } else { "{rounded(part * 100, whole)}%" }
}

pub fn deal_count(count: Int) -> Text { count.with_noun("deal", "deals") }

fn rounded(amount: Int, unit: Int) -> Int { (amount + unit / 2) / unit }

expect [97_200, 0, -48].map(signed_dollars) == ["+$97,200", "$0", "−$48"]
expect [53_000, 0, -45_000].map(signed_thousands_or_dash) == ["+$53k", "–", "−$45k"]
expect thousands(0) == "$0" and thousands(1_240_000) == "$1,240k"
expect roughly(400) == "$400" and roughly(999_499) == "$999k"
expect roughly(999_500) == "$1.00M" and roughly(4_045_000) == "$4.05M"
expect percent(2, 3) == "67%" and percent(0, 0) == "0%"
