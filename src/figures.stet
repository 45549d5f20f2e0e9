// A share of the samples, as a percentage or as a bar.
import ./profile { Samples }

pub const percent_width = 6

const partial_blocks = ["", "▏", "▎", "▍", "▌", "▋", "▊", "▉"]

// Rounding never turns something into nothing, or nearly all into all.
pub fn percent(part: Samples, whole: Samples) -> Text {
  tenths = scale(part, whole, 1000)
  if tenths == 0 and part > 0 { return "<0.1%" }
  if tenths == 1000 and part < whole { return ">99.9%" }
  "{tenths / 10}.{tenths % 10}%"
}

// Returns a bar that takes up to `width` columns. Any samples at all get a sliver.
pub fn bar(part: Samples, whole: Samples, width: Size) -> Text {
  if part == 0 or width == 0 { return "" }
  eighths = max(scale(part, whole, width * 8), 1)
  "█".repeat(eighths / 8) + partial_blocks[eighths % 8]
}

fn scale(part: Samples, whole: Samples, full: Int) -> Int {
  require part <= whole and whole > 0

  // It's the nearest whole number to the exact share, however large the counts are.
  claim 2 * (result * whole - full * part).abs() <= whole

  full.mul_div(part, whole, :half_up) else panic("a share is no larger than the whole")
}

expect percent(0, 3) == "0.0%" and percent(2, 3) == "66.7%" and percent(3, 3) == "100.0%"
expect percent(1, 10_000) == "<0.1%" and percent(9999, 10_000) == ">99.9%"
expect percent(Int.max_value() / 2, Int.max_value()) == "50.0%"

expect bar(0, 9, 4) == ""
  and bar(1, 9999, 4) == "▏"
  and bar(3, 8, 4) == "█▌"
  and bar(9, 9, 4) == "████"
