// One try at a numbered stone. The number, the boulder that's drawn and the cells that are counted
// are kept together, so that none of them can be changed without the others.
import json { Json }
import ./boulder { Boulder, StoneNumber }
import ./grid { Plane }
import ./ledger { Entry }
import ./report { Percent }
import ./round { Cut, Round }

pub type Attempt {
  pub readonly number: StoneNumber,
  pub readonly rough: Frozen<Boulder>,
  pub readonly round: Round,
}
  // The stone that's named is the one that's drawn, and the one that's counted.
  claim @rough.value == boulder.quarry(@number)
  claim @round.stone.cells == @rough.stone().cells
  // No move swaps the stone, or starts its round again.
  claim every method {
    @number == old @number and @round.cuts.starts_with(old @round.cuts)
  }
  claim every method {
    if old @round.estimate is not none { @round.estimate == old @round.estimate }
  }

pub fn Attempt.new(number: StoneNumber) -> Attempt {
  claim result.number == number and result.round.cuts.is_empty()

  rough = boulder.quarry(number)
  round = Round(rough.stone())
  Attempt { number, rough: Frozen.of(rough), round }
}

pub fn Attempt.saw(edit self, plane: Plane) {
  claim succeeds == old @round.allows(plane)
  claim if succeeds {
    @round.cuts == old @round.cuts + [Cut { plane, face: @round.stone.face(plane) }]
  } else {
    identical(self, old self)
  }

  @round.saw(plane)
}

// Returns false if it's too early for an estimate, or too late.
pub fn Attempt.commit(edit self, estimate: Percent) -> Bool {
  claim result == (old @round.cuts.size == 3 and old @round.estimate is none)
  claim if result { @round.estimate == some(estimate) } else { identical(self, old self) }

  @round.commit(estimate)
}

// The line that this try earns in the ledger, once it's over.
pub fn Attempt.entry(self) -> Entry? {
  claim (result is none) == (@round.estimate is none)
  claim if result is some(entry) {
    entry.stone == @number and some(entry.report) == @round.report()
  }

  // A stone is never entered with another stone's truth.
  claim if boulder.quarry(@number).stone() returns named {
    if result is some(entry) { entry.report.truth == named.whole.share() }
  }

  Entry { stone: @number, report: try @round.report() }
}

// What the player has done to a stone.
pub data Progress { number: StoneNumber, planes: List<Plane> = [], estimate: Percent? = none }
Progress is Json

pub fn Attempt.progress(self) -> Progress {
  Progress { number: @number, planes: @round.planes(), estimate: @round.estimate }
}

// Makes the saved moves that this try lacks, if the save goes on from where it stands. They go
// through the rules again, so those that were edited by hand can't break them. It stops at the
// first that's refused.
pub fn Attempt.catch_up(edit self, saved: Progress) {
  claim if saved.number != @number { identical(self, old self) }

  // Catching up with a later stage of this try misses none of its moves.
  claim every later: Attempt {
    if later.number == @number
        and saved == later.progress()
        and later.round.planes().starts_with(old @round.planes())
        and old @round.estimate is none {
      @round.cuts == later.round.cuts and @round.estimate == later.round.estimate
    }
  }

  if saved.number != @number or not saved.planes.starts_with(@round.planes()) { return }
  for made in @round.cuts.size..saved.planes.size {
    invariant @round.estimate == old @round.estimate
    invariant @round.planes() == saved.planes[..made]

    @saw(saved.planes[made]) catch _ { return }
  }

  if saved.estimate is some(estimate) { _ = @commit(estimate) }
}

pub fn Attempt.resumed(wanted: StoneNumber, saved: Progress?) -> Attempt {
  claim result.number == wanted

  // One stone's moves are never made on another.
  claim if saved?.number != some(wanted) { result.round.cuts.is_empty() }

  // Resuming any attempt from its progress loses no move, and gives none back.
  claim every before: Attempt {
    if before.number == wanted and saved == some(before.progress()) {
      result.round.cuts == before.round.cuts and result.round.estimate == before.round.estimate
    }
  }

  var attempt = Attempt(wanted)
  if saved is some(moves) { attempt.catch_up(moves) }
  attempt
}

pub proof fn progress_reads_back(progress: Progress) {
  claim json.try_decode<Progress>(json.encode(progress)) == some(progress)
}
