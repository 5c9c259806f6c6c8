// Reads a figure back as a player would, in tenths.
fn tenths_in(figure: Str) -> Int? {
  plain = figure.replace("−", "-")
  (whole, some(tenth)) = plain.cut('.') else return none
  if tenth.size == 1 { "{whole}{tenth}".to_int() } else { none }
}

test "every figure that a report can have reads back as itself, so they add up as they're shown" {
  for tenths in -1000..=1000 { expect tenths_in(signed_text(tenths)) == some(tenths) }
  for share in 0..=1000 {
    expect tenths_in(percent_text(share).strip_suffix("%") else "") == some(share)
  }
}
