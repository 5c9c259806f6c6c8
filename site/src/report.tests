test "a high estimate from rich faces is split in two" {
  report = Report { estimate: 40, faces: 352, truth: 218 }
  expect (report.reading_error(), report.sampling_error(), report.miss()) == (48, 134, 182)
  expect report.lesson() == :sampling and not report.errors_cancel()
}

test "a perfect estimate from two large errors is no reason for praise" {
  report = Report { estimate: 20, faces: 300, truth: 200 }
  expect (report.reading_error(), report.sampling_error(), report.miss()) == (-100, 100, 0)
  expect report.lesson() == :both and report.errors_cancel()
}

expect not Report { estimate: 20, faces: 220, truth: 200 }.errors_cancel()
expect lesson_from(30, 30) == :nothing
expect lesson_from(31, 30) == :eye and lesson_from(30, 31) == :sampling
expect lesson_from(79, 40) == :both and lesson_from(80, 40) == :eye
expect lesson_from(40, 79) == :both and lesson_from(40, 80) == :sampling
