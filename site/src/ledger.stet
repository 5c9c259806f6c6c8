// The player's record. One stone's errors are partly luck, but a run of them shows a habit.
import json { Json }
import ./boulder { StoneNumber }
import ./report { Lesson, Report, lesson_from }
import ./tally { is_mean, nearest }

pub data Entry { stone: StoneNumber, report: Report }
pub Entry is Json

// `cleared` has the stones whose entries have been cleared away.
pub data Ledger { entries: List<Entry> = [], cleared: List<StoneNumber> = [] }
pub Ledger is Json

pub fn Ledger.estimated(self) -> List<StoneNumber> { @cleared + @entries.map(entry => entry.stone) }

pub fn Ledger.has_estimated(self, stone: StoneNumber) -> Bool {
  claim result == (@cleared.has(stone) or any entry in @entries { entry.stone == stone })

  @estimated().has(stone)
}

// Only a first try counts, since after that the player has seen inside.
pub fn Ledger.enter(edit self, entry: Entry) {
  spec is_new = not (old @cleared).has(entry.stone)
    and every earlier in old @entries { earlier.stone != entry.stone }
  claim @entries == if is_new { old @entries + [entry] } else { old @entries }
  claim @cleared == old @cleared

  if not @has_estimated(entry.stone) { @entries.push(entry) }
}

pub fn Ledger.clear(edit self) {
  claim @entries.is_empty()
  claim every stone: StoneNumber { @has_estimated(stone) == (old self).has_estimated(stone) }

  @cleared = @estimated()
  @entries = []
}

// Older stones are left out of the averages, so that progress shows.
pub const recent_count = 10

pub fn Ledger.recent(self) -> List<Report> {
  claim result.size == min(10, @entries.size)
  claim every back in 1..=result.size {
    result[result.size - back] == @entries[@entries.size - back].report
  }

  @entries[max(0, @entries.size - recent_count)..].map(entry => entry.report)
}

// `size` is the mean of some errors without their signs, and `lean` is the mean with them.
pub data Average { size: Int, lean: Int }

pub data Summary { reading: Average, sampling: Average }

spec fn Average.describes(self, errors: [Int]) -> Bool {
  is_mean(@size, errors.sum(error => error.abs()), errors.size)
    and is_mean(@lean, errors.sum(), errors.size)
}

pub fn Ledger.summary(self) -> Summary? {
  claim (result is none) == @entries.is_empty()
  claim if result is some(summary) {
    summary.reading.describes(@recent().map(report => report.reading_error()))
      and summary.sampling.describes(@recent().map(report => report.sampling_error()))
  }

  reports = @recent()
  if reports.is_empty() { return none }
  Summary {
    reading: average(reports.map(report => report.reading_error())),
    sampling: average(reports.map(report => report.sampling_error())),
  }
}

pub fn Summary.lesson(self) -> Lesson { lesson_from(@reading.size, @sampling.size, 0) }

fn average(errors: [Int]) -> Average {
  Average {
    size: nearest(errors.sum(error => error.abs()), errors.size),
    lean: nearest(errors.sum(), errors.size),
  }
}
