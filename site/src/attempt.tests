import ./samples { at_x, readings_of }

fn three_cuts(readings: Readings, estimate: Percent?) -> Progress {
  Progress { number: 4, planes: [at_x(1), at_x(2), at_x(3)], estimate, readings }
}

test "readings are resumed from their save, before the estimate and after it" {
  saved = each(
    three_cuts(readings_of([18, none]), none),
    three_cuts(readings_of([18, 0, 100]), 26),
    three_cuts(readings_of([none, none]), 26),
  )
  expect Attempt.resumed(json.decode<Progress>(json.encode(saved))).progress() == saved
}

test "an edited save with only some readings doesn't give its estimate back" {
  expect Attempt.resumed(three_cuts(readings_of([18]), 26)).progress() == three_cuts(unread, 26)
}
