// One try at a numbered stone. The number, the boulder that's drawn and the cells that are counted
// are kept together, so that none of them can be changed without the others.
import json { Json }
import ./boulder { Boulder, StoneNumber }
import ./grid { Plane }
import ./ledger { Entry }
import ./reading { Readings, is_all_or_none, unread }
import ./report { Percent }
import ./round { Cut, Round }

pub type Attempt {
  pub readonly number: StoneNumber,
  pub readonly rough: Frozen<Boulder>,
  pub readonly round: Round,
  pub readonly retries: Size = 0,
  pub readonly is_practice: Bool = false,
  pub readonly is_linked: Bool = false,
}
  // The stone that's named is the one that's drawn, and the one that's counted.
  claim @rough.value == boulder.quarry(@number)
  claim @round.stone.cells == @rough.stone().cells
  // No move swaps the stone, or starts its round again.
  claim every method {
    @number == old @number and @round.cuts.starts_with(old @round.cuts)
  }
  claim every method {
    if old @round.estimate is not none {
      @round.estimate == old @round.estimate and @round.readings == old @round.readings
    }
  }
  claim every method {
    @retries == old @retries and @is_practice == old @is_practice and @is_linked == old @is_linked
  }

pub fn Attempt.new(number: StoneNumber) -> Attempt {
  claim result.number == number and result.round.cuts.is_empty()

  rough = boulder.quarry(number)
  round = Round(rough.stone())
  Attempt { number, rough: Frozen.of(rough), round }
}

pub fn Attempt.saw(edit self, plane: Plane) {
  claim succeeds == old @round.allows(plane)
  claim if succeeds {
    @round.cuts == old @round.cuts + [Cut { plane, face: @round.stone.face(plane) }]
  } else {
    identical(self, old self)
  }

  @round.saw(plane)
}

pub fn Attempt.read(edit self, readings: Readings) {
  claim @round.cuts == old @round.cuts and @round.estimate == old @round.estimate
  claim if @round.estimate is none {
    every place in 0..@round.cuts.size { @round.readings[place] == readings[place] }
  }

  @round.read(readings)
}

// A practice try at the cuts that a link's sender chose. It fails if the saw refuses any of them.
pub fn Attempt.started_by_link(number: StoneNumber, planes: [Plane; 3], retries: Size) -> Attempt {
  claim if succeeds {
    result.number == number
      and result.retries == retries
      and result.is_practice
      and result.is_linked
      and result.round.planes() == planes
      and result.round.estimate is none
      and result.round.readings == unread
  }

  // Cuts that were made in this stone before are never refused, and bare the same faces.
  claim every sender: Attempt {
    if sender.number == number and sender.round.planes() == planes {
      succeeds and result.round.cuts == sender.round.cuts
    }
  }

  var attempt = Attempt(number)
  for plane in planes { attempt.saw(plane) }
  Attempt { ..attempt, retries, is_practice: true, is_linked: true }
}

// Returns false if it's too early for an estimate, or too late, or only some faces are read.
pub fn Attempt.commit(edit self, estimate: Percent) -> Bool {
  claim result
    == (old @round.cuts.size == 3
      and old @round.estimate is none
      and is_all_or_none(old @round.readings))
  claim @round.readings == old @round.readings
  claim if result { @round.estimate == some(estimate) } else { identical(self, old self) }

  @round.commit(estimate)
}

// The line that this try earns in the ledger, once it's over. Practice earns none.
pub fn Attempt.entry(self) -> Entry? {
  claim (result is none) == (@round.estimate is none or @is_practice)
  claim if result is some(entry) {
    entry.stone == @number and some(entry.report) == @round.report()
  }

  // A stone is never entered with another stone's truth.
  claim if boulder.quarry(@number).stone() returns named {
    if result is some(entry) { entry.report.truth == named.whole.share() }
  }

  if @is_practice { return none }
  Entry { stone: @number, report: try @round.report() }
}

// What the player has done in a try. `retries` counts the times that its stone was started afresh,
// and `is_linked` says that a link started this try, and so chose its cuts.
pub data Progress {
  number: StoneNumber,
  planes: List<Plane> = [],
  estimate: Percent? = none,
  retries: Size = 0,
  is_practice: Bool = false,
  readings: Readings = unread,
  is_linked: Bool = false,
}

pub Progress is Json

pub spec fn has_cut(progress: Progress, plane: Plane) -> Bool {
  any cut in progress.planes { cut == plane or cut == plane.flipped() }
}

pub fn Attempt.progress(self) -> Progress {
  Progress {
    number: @number,
    planes: @round.planes(),
    estimate: @round.estimate,
    retries: @retries,
    is_practice: @is_practice,
    readings: @round.readings,
    is_linked: @is_linked,
  }
}

// Makes a save's moves in its uncut stone. They go through the rules again, so those that were
// edited by hand can't break them. It stops at the first that's refused.
fn Attempt.replayed(saved: Progress) -> Attempt {
  claim result.number == saved.number and saved.planes.starts_with(result.round.planes())

  // It misses no move of a try that was really played.
  claim every played: Attempt {
    if saved == played.progress() {
      result.round.cuts == played.round.cuts
        and result.round.estimate == played.round.estimate
        and result.round.readings == played.round.readings
    }
  }

  var attempt = Attempt(saved.number)
  for made, plane in saved.planes {
    invariant attempt.number == saved.number and attempt.round.estimate is none
    invariant attempt.round.planes() == saved.planes[..made]

    attempt.saw(plane) catch _ { return attempt }
  }

  // An edited save may have an estimate with only some readings. It's the estimate that's kept.
  if saved.estimate is none or is_all_or_none(saved.readings) { attempt.read(saved.readings) }
  if saved.estimate is some(estimate) { _ = attempt.commit(estimate) }
  attempt
}

pub fn Attempt.resumed(saved: Progress) -> Attempt {
  // One stone's moves are never made on another.
  claim result.number == saved.number and result.retries == saved.retries
  claim saved.planes.starts_with(result.round.planes())
  claim if saved.is_practice { result.is_practice }
  claim result.is_linked == saved.is_linked

  // Resuming any attempt from its progress loses no move, and gives none back.
  claim every before: Attempt {
    if saved == before.progress() {
      result.round.cuts == before.round.cuts
        and result.round.estimate == before.round.estimate
        and result.round.readings == before.round.readings
        and result.is_practice == before.is_practice
        and result.is_linked == before.is_linked
    }
  }

  attempt = Attempt.replayed(saved)

  // A refused cut is free, but the player has seen what any moves after it showed.
  has_seen_more =
    saved.planes.size > attempt.round.cuts.size + 1 or saved.estimate != attempt.round.estimate
  Attempt {
    ..attempt,
    retries: saved.retries,
    is_practice: saved.is_practice or has_seen_more,
    is_linked: saved.is_linked,
  }
}

pub proof fn progress_reads_back(progress: Progress) {
  claim json.try_decode<Progress>(json.encode(progress)) == some(progress)
}
