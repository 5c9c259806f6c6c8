// Counts of cells, and the shares that they come to.

// A share in tenths of a percent. Every figure in a report is a whole number of these, so the
// figures add up exactly as they're shown.
pub type Share = Int where 0 <= it <= 1000

// How many cells of stone there are in some place, and how many of them are green.
pub data Tally { green: Int = 0, cells: Int = 0 } where 0 <= green <= cells

pub fn Tally.plus(self, other: Tally) -> Tally {
  Tally { green: @green + other.green, cells: @cells + other.cells }
}

pub fn Tally.share(self) -> Share {
  require @cells > 0

  // Rounding moves the share by half of a tenth of a percent at most.
  claim -@cells < 2 * (result * @cells - 1000 * @green) <= @cells

  (2000 * @green + @cells) / (2 * @cells)
}

// Whether `mean` is `total / count` to the nearest tenth of a point, with halves away from zero.
pub spec fn is_mean(mean: Int, total: Int, count: Int) -> Bool {
  if total < 0 { return -count <= 2 * (mean * count - total) < count }
  -count < 2 * (mean * count - total) <= count
}

// Divides and rounds, in the same way on both sides of zero.
pub fn nearest(total: Int, count: Int) -> Int {
  claim if count > 0 { is_mean(result, total, count) }

  size = (2 * total.abs() + count) / (2 * count)
  if total < 0 { -size } else { size }
}

// The lowest multiple of 10% that holds this share. A chart of nothing still needs a height.
pub fn chart_top(highest: Share) -> Share {
  claim result % 100 == 0 and highest <= result
  claim if highest > 0 { result - 100 < highest } else { result == 100 }

  100 * max(highest.ceil_div(100), 1)
}

// Writes tenths of a percent with one decimal place and no sign.
pub fn size_text(tenths: Int) -> Text { "{tenths.abs() / 10}.{tenths.abs() % 10}" }

pub fn percent_text(share: Share) -> Text { "{size_text(share)}%" }

pub fn signed_text(tenths: Int) -> Text {
  sign = if tenths > 0 { "+" } else if tenths < 0 { "−" } else { "" }
  "{sign}{size_text(tenths)}"
}

expect Tally { green: 1, cells: 3 }.share() == 333
expect Tally { green: 2, cells: 3 }.share() == 667
expect Tally { green: 1, cells: 2000 }.share() == 1
expect [nearest(5, 2), nearest(-5, 2), nearest(-4, 3)] == [3, -3, -1]
expect percent_text(1000) == "100.0%" and percent_text(7) == "0.7%"
expect [signed_text(-4), signed_text(0), signed_text(125)] == ["−0.4", "0.0", "+12.5"]
