// The save of the earliest versions of the page, which kept one try for each tab.
import ./attempt { Attempt, Progress }
import ./ledger { Ledger }

// An old page's save doesn't say if it's practice. It is, unless it made the ledger's entry.
pub fn taken_up(saved: Progress, ledger: Ledger) -> Progress {
  attempt = Attempt.resumed(saved)
  is_entered = attempt.entry() is some(entry) and ledger.entries.has(entry)
  is_repeat = ledger.has_estimated(saved.number) and not is_entered
  Progress { ..attempt.progress(), is_practice: attempt.is_practice or is_repeat }
}
