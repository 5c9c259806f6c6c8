// One stone, from the first cut to the report.
import ./grid { Plane }
import ./reading { ReadFace, ReadFaces, Reading, Readings, is_all_or_none, unread }
import ./report { Percent, Report }
import ./stone { Stone }
import ./tally { Share, Tally, is_mean }

pub const cuts_allowed = 3

// A smaller face than this is only a chip of rind, and isn't worth a cut.
const smallest_face = 200

pub data Cut { plane: Plane, face: Tally }

pub type Refusal = no_cuts_left | not_a_plane | already_cut | face_too_small

pub type Round {
  pub readonly stone: Frozen<Stone>,
  pub readonly cuts: List<Cut>,
  pub readonly estimate: Percent?,
  pub readonly readings: Readings = unread,
}
  // The stone is fixed before the first cut. Neither a cut nor an estimate can be taken back.
  claim every method { identical(@stone, old @stone) }
  claim every method { @cuts.starts_with(old @cuts) }
  claim every method {
    if old @estimate is not none { @estimate == old @estimate }
  }
  // Only a cut face has a reading. An estimate has three or none, and fixes them.
  claim every place in @cuts.size..3 { @readings[place] == Reading {} }
  claim if @estimate is not none { is_all_or_none(@readings) }
  claim every method {
    if old @estimate is not none { @readings == old @readings }
  }
  // There are three cuts before an estimate, and each shows what is really in the stone.
  claim @cuts.size <= 3
  claim if @estimate is not none { @cuts.size == 3 }
  claim every cut in @cuts { cut.face == @stone.face(cut.plane) }
  claim every cut in @cuts { 200 <= cut.face.cells <= @stone.whole.cells }
  // Every face is one cell thick.
  claim every cut in @cuts { cut.plane.normal.is_unit() }
  // Nobody spends two cuts on one plane, from either side of it.
  claim every later in 0..@cuts.size {
    every cut in @cuts[..later] {
      cut.plane != @cuts[later].plane and cut.plane != @cuts[later].plane.flipped()
    }
  }

pub fn Round.new(take stone: Stone) -> Round {
  claim result.stone.cells == stone.cells and result.cuts.is_empty()
  claim result.readings == unread

  Round { stone: Frozen.of(stone), cuts: [], estimate: none }
}

pub fn Round.planes(self) -> List<Plane> { @cuts.map(cut => cut.plane) }

fn Round.is_cut_at(self, plane: Plane) -> Bool { @cuts.any(cut => cut.plane.is_same_cut(plane)) }

// The claims state the rules with numbers and tests of their own, so that a slip in one of the
// code's isn't repeated in them.
spec fn Round.repeats(self, plane: Plane) -> Bool {
  any cut in @cuts { plane == cut.plane or plane.flipped() == cut.plane }
}

pub spec fn Round.allows(self, plane: Plane) -> Bool {
  @cuts.size < 3
    and plane.normal.is_unit()
    and not @repeats(plane)
    and @stone.face(plane).cells >= 200
}

pub fn Round.saw(edit self, plane: Plane) {
  claim succeeds == old @allows(plane)
  claim @estimate == old @estimate and @readings == old @readings
  claim if succeeds {
    @cuts == old @cuts + [Cut { plane, face: @stone.face(plane) }]
  }

  // A cut that's refused costs nothing.
  claim if fails { identical(self, old self) }

  // The reason that's given is a true one.
  claim if fails Refusal.no_cuts_left { @cuts.size == 3 }
  claim if fails Refusal.not_a_plane { not plane.normal.is_unit() }
  claim if fails Refusal.already_cut { @repeats(plane) }
  claim if fails Refusal.face_too_small { @stone.face(plane).cells < 200 }

  if @cuts.size == cuts_allowed { fail Refusal.no_cuts_left }
  if not plane.normal.is_unit() { fail Refusal.not_a_plane }
  if @is_cut_at(plane) { fail Refusal.already_cut }
  face = @stone.face(plane)
  if face.cells < smallest_face { fail Refusal.face_too_small }
  @cuts.push(Cut { plane, face })
}

// Takes the readings of the faces that have been cut, unless an estimate has fixed them.
pub fn Round.read(edit self, readings: Readings) {
  claim @cuts == old @cuts and @estimate == old @estimate
  claim if @estimate is none {
    every place in 0..@cuts.size { @readings[place] == readings[place] }
  }

  if @estimate is not none { return }
  for place in 0..@cuts.size { @readings[place] = readings[place] }
}

// Returns false if it's too early for an estimate, or too late, or only some faces are read.
pub fn Round.commit(edit self, estimate: Percent) -> Bool {
  claim result == (old @cuts.size == 3 and old @estimate is none and is_all_or_none(old @readings))
  claim @readings == old @readings
  claim if result { @estimate == some(estimate) } else { identical(self, old self) }

  if @cuts.size < cuts_allowed or @estimate is not none or not is_all_or_none(@readings) {
    return false
  }

  @estimate = estimate
  true
}

// The faces taken together, so that a large face counts for more than a small one.
pub fn Round.exposed(self) -> Tally {
  claim result.green == @cuts.sum(cut => cut.face.green)
  claim result.cells == @cuts.sum(cut => cut.face.cells)

  var total = Tally {}
  for cut in @cuts { total = total.plus(cut.face) }
  total
}

// Each reading beside the count of its own face, once all three are read.
fn Round.read_faces(self) -> ReadFaces? {
  [try @read_face(0), try @read_face(1), try @read_face(2)]
}

fn Round.read_face(self, place: Int) -> ReadFace? {
  percent = try @readings[place].percent
  face = @cuts[place].face
  ReadFace { percent, share: face.share(), cells: face.cells }
}

// What the readings come to, which is all that the player is told of them before the estimate.
pub fn Round.combined_reading(self) -> Share? {
  claim (result is none) == @readings.any(reading => reading.percent is none)

  // It depends on the faces' sizes, and not on how green they are.
  claim if result is some(share) {
    is_mean(
      share,
      range_list(0, 3)
        .sum(place => 10 * (@readings[place].percent else 0) * @cuts[place].face.cells),
      @cuts.sum(cut => cut.face.cells),
    )
  }

  reading.combined(try @read_faces())
}

// There's no report until the player has committed to an estimate.
pub fn Round.report(self) -> Report? {
  claim (result is none) == (@estimate is none)
  claim if result is some(report) {
    some(report.estimate) == @estimate
      and report.faces == @exposed().share()
      and report.truth == @stone.whole.share()
  }

  // The report has the player's readings, each with the count of the face that she read.
  claim if result is some(report) {
    (report.readings is none) == @readings.all(reading => reading.percent is none)
  }

  claim if result is some(report) and report.readings is some(faces) {
    every place in 0..3 {
      some(faces[place].percent) == @readings[place].percent
        and faces[place].share == @cuts[place].face.share()
        and faces[place].cells == @cuts[place].face.cells
    }
  }

  Report {
    estimate: try @estimate,
    faces: @exposed().share(),
    truth: @stone.whole.share(),
    readings: @read_faces(),
  }
}

// The figures that the player sees are within a tenth of a point of the exact fractions.
pub proof fn report_is_true_to_the_counts(round: Round) {
  spec faces = round.exposed()
  spec whole = round.stone.whole
  claim if round.report() is some(report) {
    (report.miss() * whole.cells - (10 * report.estimate * whole.cells - 1000 * whole.green)).abs()
      < whole.cells
  }

  claim if round.report() is some(report) {
    (
      report.reading_error() * faces.cells
        - (10 * report.estimate * faces.cells - 1000 * faces.green)
    ).abs() < faces.cells
  }

  claim if round.report() is some(report) {
    (
      report.sampling_error() * faces.cells * whole.cells
        - 1000 * (faces.green * whole.cells - whole.green * faces.cells)
    ).abs() < faces.cells * whole.cells
  }
}
