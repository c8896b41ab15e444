// The charts' lengths, as percentages for a style or an SVG point.

// How far along a whole length `part` reaches.
pub fn percent_length(part: Int, whole: Int, decimals: Int = 1) -> F64 {
  unrounded(part, whole).round_to(decimals)
}

// How much of the whole length is left beyond `part`.
pub fn percent_beyond(part: Int, whole: Int, decimals: Int = 1) -> F64 {
  (100.0 - unrounded(part, whole)).round_to(decimals)
}

fn unrounded(part: Int, whole: Int) -> F64 { 100.0 * F64(part) / F64(whole) }

expect percent_length(2, 3) == 66.7 and percent_length(2, 3, decimals: 2) == 66.67
expect percent_beyond(2, 3) == 33.3 and percent_beyond(7, 7) == 0.0
