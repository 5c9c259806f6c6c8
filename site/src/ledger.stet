// The player's record. One stone's errors are partly luck, but a run of them shows a habit.
import json { Json }
import ./boulder { StoneNumber }
import ./reading { ReadFace }
import ./report { Lesson, Report, lesson_from }
import ./tally { is_mean, nearest }

pub data Entry { stone: StoneNumber, report: Report }
pub Entry is Json

// `cleared` has the stones whose entries have been cleared away.
pub data Ledger { entries: List<Entry> = [], cleared: List<StoneNumber> = [] }
pub Ledger is Json

pub fn Ledger.estimated(self) -> List<StoneNumber> { @cleared + @entries.map(entry => entry.stone) }

pub fn Ledger.has_estimated(self, stone: StoneNumber) -> Bool {
  claim result == (@cleared.has(stone) or any entry in @entries { entry.stone == stone })

  @estimated().has(stone)
}

// Only a first try counts, since after that the player has seen inside.
pub fn Ledger.enter(edit self, entry: Entry) {
  spec is_new = not (old @cleared).has(entry.stone)
    and every earlier in old @entries { earlier.stone != entry.stone }
  claim @entries == if is_new { old @entries + [entry] } else { old @entries }
  claim @cleared == old @cleared

  if not @has_estimated(entry.stone) { @entries.push(entry) }
}

pub fn Ledger.clear(edit self) {
  claim @entries.is_empty()
  claim every stone: StoneNumber { @has_estimated(stone) == (old self).has_estimated(stone) }

  @cleared = @estimated()
  @entries = []
}

// Older stones are left out of the averages, so that progress shows.
pub const recent_count = 10

pub fn Ledger.recent(self) -> List<Report> {
  claim result.size == min(10, @entries.size)
  claim every back in 1..=result.size {
    result[result.size - back] == @entries[@entries.size - back].report
  }

  @entries[max(0, @entries.size - recent_count)..].map(entry => entry.report)
}

// The faces that were read on those stones.
pub fn Ledger.recent_faces(self) -> List<ReadFace> {
  @recent().filter_map(report => report.readings).flat_map(faces => faces.list())
}

// `size` is the mean of some errors without their signs, and `lean` is the mean with them.
pub data Average { size: Int, lean: Int }

// The eye's size is that of its slips, so that opposite ones don't cancel.
pub data Summary { eye: Average, sampling: Average, cost: Int }

pub fn Ledger.summary(self) -> Summary? {
  spec stones = @recent()
  claim (result is none) == @entries.is_empty()
  claim if result is some(summary) {
    is_mean(summary.eye.size, stones.sum(report => report.average_slip()), stones.size)
      and is_mean(summary.eye.lean, stones.sum(report => report.eye()), stones.size)
      and is_mean(
        summary.sampling.size,
        stones.sum(report => report.sampling_error().abs()),
        stones.size,
      )
      and is_mean(summary.sampling.lean, stones.sum(report => report.sampling_error()), stones.size)
      and is_mean(summary.cost, stones.sum(report => report.cost()), stones.size)
  }

  reports = @recent()
  if reports.is_empty() { return none }
  Summary {
    eye: Average {
      size: mean(reports, report => report.average_slip()),
      lean: mean(reports, report => report.eye()),
    },
    sampling: Average {
      size: mean(reports, report => report.sampling_error().abs()),
      lean: mean(reports, report => report.sampling_error()),
    },
    cost: mean(reports, report => report.cost()),
  }
}

pub fn Summary.lesson(self) -> Lesson { lesson_from(@eye.size, @sampling.size, @cost) }

fn mean(reports: [Report], figure: fn(Report) -> Int) -> Int {
  nearest(reports.sum(figure), reports.size)
}
