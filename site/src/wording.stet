// What the report says in words.
import ./report { Lesson, Report }

pub table headline(lesson: Lesson) -> Str {
  :nothing  => "A true eye, and fair cuts"
  :eye      => "Your eye needs the work"
  :sampling => "Your sampling needs the work"
  :both     => "Eye and sampling both need work"
}

pub fn sampling_words(report: Report) -> Str {
  if report.sampling_error() > 0 { return "Your faces were greener than the stone." }
  if report.sampling_error() < 0 { return "Your faces were duller than the stone." }
  "Your faces were just like the stone."
}

pub fn reading_words(report: Report) -> Str {
  if report.reading_error() > 0 { return "You saw more green than they had." }
  if report.reading_error() < 0 { return "You saw less green than they had." }
  "You read them exactly."
}

pub fn miss_words(report: Report) -> Str {
  if report.errors_cancel() { return "The two errors partly hid each other." }
  if report.miss() > 0 { return "You'd have paid too much." }
  if report.miss() < 0 { return "You'd have bid too little." }
  "You'd have paid just what it's worth."
}

expect sampling_words(Report { estimate: 20, faces: 200, truth: 200 }).contains("just like")
expect reading_words(Report { estimate: 20, faces: 200, truth: 300 }).contains("exactly")
expect miss_words(Report { estimate: 20, faces: 200, truth: 300 }).contains("too little")
expect miss_words(Report { estimate: 20, faces: 300, truth: 200 }).contains("hid each other")
