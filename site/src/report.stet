// Splits a miss into the part that came from the eye and the part that came from the cuts.
import json { Json }
import ./reading { ReadFaces }
import ./tally { Share }

pub type Percent = Int where 0 <= it <= 100

// `faces` is the green share of the three faces together, and `truth` is that of the whole stone.
pub data Report { estimate: Percent, faces: Share, truth: Share, readings: ReadFaces? = none }
pub Report is Json

// Each of these is in tenths of a point, and is positive if it made the estimate too high.
pub fn Report.miss(self) -> Int { 10 * @estimate - @truth }
pub fn Report.reading_error(self) -> Int { 10 * @estimate - @faces }
pub fn Report.sampling_error(self) -> Int { @faces - @truth }

// What the player saw in the faces. Without readings, her estimate has to stand for that.
pub fn Report.seen(self) -> Share { reading.combined(@readings else return 10 * @estimate) }

// These two divide the reading error.
pub fn Report.eye(self) -> Int { @seen() - @faces }
pub fn Report.allowance(self) -> Int { 10 * @estimate - @seen() }

// This is negative if the allowance brought the estimate nearer to the truth.
pub fn Report.cost(self) -> Int { @miss().abs() - (@seen() - @truth).abs() }

pub fn Report.average_slip(self) -> Int {
  reading.average_slip(@readings else return @reading_error().abs())
}

pub proof fn errors_add_up(report: Report) {
  claim report.reading_error() + report.sampling_error() == report.miss()
  claim report.sampling_error() + report.eye() + report.allowance() == report.miss()
  claim report.cost() == report.miss().abs() - (report.miss() - report.allowance()).abs()
  claim if report.readings is some(faces) {
    report.eye() == reading.combined(faces) - report.faces
  } else {
    report.eye() == report.reading_error()
      and report.average_slip() == report.reading_error().abs()
      and report.cost() == 0
  }
}

// An error of up to three points is as good as a dealer needs.
pub const tolerance = 30

// What most needs work.
pub type Lesson = nothing | eye | sampling | both | allowance

// If both errors are large, and neither is twice the other, then both need work.
pub fn lesson_from(slip: Int, sampling: Int, cost: Int) -> Lesson {
  if cost > tolerance and cost > max(slip, sampling) { return :allowance }
  if max(slip, sampling) <= tolerance { return :nothing }
  if sampling <= tolerance or (slip > tolerance and slip >= 2 * sampling) { return :eye }
  if slip <= tolerance or sampling >= 2 * slip { return :sampling }
  :both
}

pub fn Report.lesson(self) -> Lesson {
  lesson_from(@average_slip(), @sampling_error().abs(), @cost())
}

// Whether a large eye and sampling error hid each other, so that the estimate looks better than
// either.
pub fn Report.errors_cancel(self) -> Bool {
  claim if result {
    (@eye() > 30 and @sampling_error() < -30) or (@eye() < -30 and @sampling_error() > 30)
  }

  // A close estimate that came from two large errors is always called luck.
  spec unaided = (@miss() - @allowance()).abs()
  claim if max(@miss().abs(), unaided) <= 30
      and @eye().abs() > 30
      and @sampling_error().abs() > 30 {
    result
  }

  // One that's only close because of the allowance never is.
  claim if result { unaided < @eye().abs() and unaided < @sampling_error().abs() }

  smaller = min(@eye().abs(), @sampling_error().abs())
  smaller > tolerance and @miss().abs() < smaller and (@seen() - @truth).abs() < smaller
}

// A player is never sent to practice the wrong thing, nor praised for luck.
pub proof fn blame_is_fair(report: Report, other_estimate: Percent) {
  spec misread_by = if report.readings is some(faces) {
    reading.average_slip(faces)
  } else {
    (10 * report.estimate - report.faces).abs()
  }

  spec misled_by = (report.faces - report.truth).abs()
  spec is_costly = report.cost() > 30 and report.cost() > misread_by and report.cost() > misled_by
  claim (report.lesson() == :allowance) == is_costly
  claim if misread_by <= 30 { report.lesson() is :nothing | :sampling | :allowance }
  claim if misled_by <= 30 { report.lesson() is :nothing | :eye | :allowance }
  claim if report.lesson() == :eye { misread_by > misled_by }
  claim if report.lesson() == :sampling { misled_by > misread_by }
  claim (report.lesson() == :nothing) == (not is_costly and misread_by <= 30 and misled_by <= 30)
  claim (report.lesson() == :both)
    == (not is_costly
      and min(misread_by, misled_by) > 30
      and max(misread_by, misled_by) < 2 * min(misread_by, misled_by))
  claim Report { ..report, estimate: other_estimate }.sampling_error() == report.sampling_error()
}

// A player who has read the faces can bid what she believes, and her eye isn't blamed for it.
pub proof fn the_eye_is_judged_apart(report: Report, other_estimate: Percent) {
  spec other = Report { ..report, estimate: other_estimate }
  claim if report.readings is not none {
    other.eye() == report.eye() and other.average_slip() == report.average_slip()
  }

  claim if report.readings is some(faces) and faces.all(face => face.slip().abs() <= 30) {
    report.lesson() is not :eye | :both
  }

  // Nor is she told to trust readings that were further from the truth than her bid.
  claim if report.lesson() == :allowance {
    report.readings is some(faces)
      and (reading.combined(faces) - report.truth).abs() < report.miss().abs()
  }
}
