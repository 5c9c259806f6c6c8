// One try at a numbered stone. The number, the boulder that's drawn and the cells that are counted
// are kept together, so that none of them can be changed without the others.
import ./boulder { Boulder, StoneNumber }
import ./grid { Plane }
import ./ledger { Entry }
import ./report { Percent }
import ./round { Cut, Round }

pub type Attempt {
  pub readonly number: StoneNumber,
  pub readonly rough: Frozen<Boulder>,
  pub readonly round: Round,
}
  // The stone that's named is the one that's drawn, and the one that's counted.
  claim @rough.value == boulder.quarry(@number)
  claim @round.stone.cells == @rough.stone().cells
  // No move swaps the stone, or starts its round again.
  claim every method {
    @number == old @number and @round.cuts.starts_with(old @round.cuts)
  }
  claim every method {
    if old @round.estimate is not none { @round.estimate == old @round.estimate }
  }

pub fn Attempt.new(number: StoneNumber) -> Attempt {
  claim result.number == number and result.round.cuts.is_empty()

  rough = boulder.quarry(number)
  round = Round(rough.stone())
  Attempt { number, rough: Frozen.of(rough), round }
}

pub fn Attempt.saw(edit self, plane: Plane) {
  claim succeeds == old @round.allows(plane)
  claim if succeeds {
    @round.cuts == old @round.cuts + [Cut { plane, face: @round.stone.face(plane) }]
  } else {
    identical(self, old self)
  }

  @round.saw(plane)
}

// Returns false if it's too early for an estimate, or too late.
pub fn Attempt.commit(edit self, estimate: Percent) -> Bool {
  claim result == (old @round.cuts.size == 3 and old @round.estimate is none)
  claim if result { @round.estimate == some(estimate) } else { identical(self, old self) }

  @round.commit(estimate)
}

// The line that this try earns in the ledger, once it's over.
pub fn Attempt.entry(self) -> Entry? {
  claim (result is none) == (@round.estimate is none)
  claim if result is some(entry) {
    entry.stone == @number and some(entry.report) == @round.report()
  }

  // A stone is never entered with another stone's truth.
  claim if boulder.quarry(@number).stone() returns named {
    if result is some(entry) { entry.report.truth == named.whole.share() }
  }

  Entry { stone: @number, report: try @round.report() }
}
