// Splits a miss into the part that came from the eye and the part that came from the cuts.
import json { Json }
import ./tally { Share }

pub type Percent = Int where 0 <= it <= 100, "Give a whole number from 0 to 100."

// `faces` is the green share of the three faces together, and `truth` is that of the whole stone.
pub data Report { estimate: Percent, faces: Share, truth: Share }
pub Report is Json

// Each of these is in tenths of a point, and is positive if it made the estimate too high.
pub fn Report.miss(self) -> Int { 10 * @estimate - @truth }
pub fn Report.reading_error(self) -> Int { 10 * @estimate - @faces }
pub fn Report.sampling_error(self) -> Int { @faces - @truth }

pub proof fn errors_add_up(report: Report) {
  claim report.reading_error() + report.sampling_error() == report.miss()
}

// An error of up to three points is as good as a dealer needs.
pub const tolerance = 30

// What most needs work.
pub type Lesson = nothing | eye | sampling | both

// If both errors are large, and neither is twice the other, then both need work.
pub fn lesson_from(reading: Int, sampling: Int) -> Lesson {
  if max(reading, sampling) <= tolerance { return :nothing }
  if sampling <= tolerance or (reading > tolerance and reading >= 2 * sampling) { return :eye }
  if reading <= tolerance or sampling >= 2 * reading { return :sampling }
  :both
}

pub fn Report.lesson(self) -> Lesson {
  lesson_from(@reading_error().abs(), @sampling_error().abs())
}

// Whether two large errors hid each other, so that the estimate looks better than either.
pub fn Report.errors_cancel(self) -> Bool {
  claim if result {
    (@reading_error() > 30 and @sampling_error() < -30)
      or (@reading_error() < -30 and @sampling_error() > 30)
  }

  // A close estimate that came from two large errors is always called luck.
  claim if @miss().abs() <= 30 and @reading_error().abs() > 30 and @sampling_error().abs() > 30 {
    result
  }

  smaller = min(@reading_error().abs(), @sampling_error().abs())
  smaller > tolerance and @miss().abs() < smaller
}

// A player is never sent to practice the wrong thing, nor praised for luck.
pub proof fn blame_is_fair(report: Report, other_estimate: Percent) {
  spec misread_by = (10 * report.estimate - report.faces).abs()
  spec misled_by = (report.faces - report.truth).abs()
  claim if misread_by <= 30 { report.lesson() is :nothing | :sampling }
  claim if misled_by <= 30 { report.lesson() is :nothing | :eye }
  claim if report.lesson() == :eye { misread_by > misled_by }
  claim if report.lesson() == :sampling { misled_by > misread_by }
  claim (report.lesson() == :nothing) == (misread_by <= 30 and misled_by <= 30)
  claim (report.lesson() == :both)
    == (min(misread_by, misled_by) > 30
      and max(misread_by, misled_by) < 2 * min(misread_by, misled_by))
  claim Report { ..report, estimate: other_estimate }.sampling_error() == report.sampling_error()
}
