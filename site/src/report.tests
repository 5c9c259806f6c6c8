import ./samples { read_faces, stone_4_read }

test "a high estimate from rich faces is split in two" {
  report = Report { estimate: 40, faces: 352, truth: 218 }
  expect (report.reading_error(), report.sampling_error(), report.miss()) == (48, 134, 182)
  expect report.lesson() == :sampling and not report.errors_cancel()
}

test "a perfect estimate from two large errors is no reason for praise" {
  report = Report { estimate: 20, faces: 300, truth: 200 }
  expect (report.reading_error(), report.sampling_error(), report.miss()) == (-100, 100, 0)
  expect report.lesson() == :both and report.errors_cancel()
}

expect not Report { estimate: 20, faces: 220, truth: 200 }.errors_cancel()
expect lesson_from(30, 30, 0) == :nothing
expect lesson_from(31, 30, 0) == :eye and lesson_from(30, 31, 0) == :sampling
expect lesson_from(79, 40, 0) == :both and lesson_from(80, 40, 0) == :eye
expect lesson_from(40, 79, 0) == :both and lesson_from(40, 80, 0) == :sampling
expect lesson_from(0, 0, 30) == :nothing and lesson_from(30, 30, 31) == :allowance
expect lesson_from(40, 0, 40) == :eye and lesson_from(0, 40, 40) == :sampling
expect lesson_from(40, 40, 41) == :allowance and lesson_from(0, 0, -90) == :nothing

test "bidding below handsome faces is an allowance, and no fault of the eye" {
  report = stone_4_read([18, 32, 41], estimate: 26)
  expect (report.seen(), report.eye(), report.allowance(), report.cost()) == (300, -1, -40, -40)
  expect report.average_slip() == 2 and report.lesson() == :sampling and not report.errors_cancel()
}

test "opposite slips cancel in the eye, but not in the verdict" {
  readings = read_faces([34, 20, 25], shares: [242, 295, 217], cells: [2542, 3664, 2801])
  report = Report { estimate: 26, faces: 256, truth: 255, readings }
  expect (report.seen(), report.eye(), report.allowance(), report.cost()) == (255, -1, 5, 5)
  expect report.average_slip() == 77 and report.lesson() == :eye
}

test "an eye that undoes the sampling is luck, but an allowance that does so isn't" {
  expect stone_4_read([13, 27, 37], estimate: 26).errors_cancel()
  expect not stone_4_read([6, 20, 29], estimate: 26).errors_cancel()
  expect not stone_4_read([13, 27, 37], estimate: 40).errors_cancel()
}
