// Which tries are practice. Only a stone's first try counts, since its estimate shows the truth.
import ./attempt { Progress }
import ./joining { merged }
import ./ledger { Ledger }
import ./reading { unread }

// An unfinished try is practice if the ledger knows of an estimate, which must be an earlier try's.
pub fn judged(progress: Progress, ledger: Ledger) -> Progress {
  claim result == Progress { ..progress, is_practice: result.is_practice }
  claim if progress.estimate is none and ledger.has_estimated(progress.number) {
    result.is_practice
  } else {
    result == progress
  }

  is_repeat = progress.estimate is none and ledger.has_estimated(progress.number)
  Progress { ..progress, is_practice: progress.is_practice or is_repeat }
}

// Only a finished stone is made uncut again, and only as practice.
pub fn again(progress: Progress) -> Progress? {
  claim (result is none) == (progress.estimate is none)
  claim if result is some(next) {
    next.number == progress.number
      and next.planes.is_empty()
      and next.estimate is none
      and next.readings.all(reading => reading.percent is none)
      and next.is_practice
      and not next.is_linked
  }

  // A tab that still holds the finished try follows.
  claim if result is some(next) {
    merged(next, progress) == next and merged(progress, next) == next
  }

  if progress.estimate is none { return none }
  Progress {
    number: progress.number,
    retries: progress.retries + 1,
    is_practice: true,
    readings: unread,
    is_linked: false,
  }
}
