import random
import extra/space { Quat }
import ./boulder { Boulder, StoneNumber }
import ./scene { rolled, turn_about }
import ./sheet { Sheet }
import ./survey
import ./vector { random_direction }

test "however the stone is turned, the saw's direction is one that the rules allow" (
  drags: List<(i16, i16)>,
) {
  set_time_limit(300s)
  var turn: Turn = Quat.identity()
  for (across, down) in drags {
    turn = rolled(turn, F64(across) / 100.0, F64(down) / 100.0)
    expect plane(turn, 0).normal.is_unit()
  }
}

// Rounding changes the length most near a diagonal, where all three errors can point the same way.
test "so is every direction near a diagonal" {
  for x in 0..200 {
    for y in 0..200 {
      slant = vector(0.99 + F64(x) / 10_000.0, 0.99 + F64(y) / 10_000.0, -1.0).normalize_or_zero()
      expect sheet.nearest_plane(slant, 0).normal.is_unit()
    }
  }
}

// A turn that aims the saw along a simple slope of the grid, give or take a degree or so. Random
// turns would seldom find these.
fn turn_near_a_slope(seed: u32) -> Turn {
  var rng = random.new(seed)
  most = 1 + rng.below(4)
  steps = List.filled_by(3, _ => F64(rng.below(2 * most + 1) - most))
  slope = vector(steps[0], steps[1], steps[2]).normalize() else axle
  aim = (slope + random_direction(edit rng) * (0.03 * rng.float().powi(2))).normalize_or_zero()
  turn_about(aim.cross(axle), aim.cross(axle).length().atan2(aim.dot(axle)))
}

test "the saw strays less than three degrees from its aim, and alike from either side" (seed: u32) {
  set_time_limit(300s)
  turn = turn_near_a_slope(seed)
  cut = plane(turn, 9)
  expect cut.normal.is_unit() and cut.layer == 9
  expect (turn.rotate(Sheet.of(cut).normal) - axle).length() < 3.0.to_radians()
  expect plane(turn_about(forward, 180.0.to_radians()).times(turn), -9) == cut.flipped()
}

test "the turn for a cut gives that very cut, whatever was saved with it" (seed: u32) {
  set_time_limit(300s)
  var rng = random.new(seed)
  for turn in [turn_near_a_slope(seed), turn_about(random_direction(edit rng), 6.3 * rng.float())] {
    cut = plane(turn, 9)
    for saved in [some(turn), none, some(Quat.identity()), some(Quat { parts: [0.0; 4] })] {
      expect plane(turn_for(cut, saved), 9) == cut
    }
  }
}

// How large a face looks, in no particular unit.
fn area_of(rough: Boulder, cut: Sheet) -> F64 {
  (right, up) = cut.axes()
  var solid = 0
  for row in -52..=52 {
    for column in -52..=52 {
      point = cut.center() + (right * F64(column) + up * F64(row)) * 0.75
      solid += Int(rough.depth.at(point) > 0.0)
    }
  }

  F64(solid)
}

// An estimate is a whole number, which may add half a point to the 2.5 here. A face of 500 cells is
// about a sixth of the largest.
test "whichever way the saw is aimed, a perfect eye is never blamed for three sizable faces" (
  number: StoneNumber,
  seed: u32,
) {
  set_time_limit(300s)
  rough = boulder.quarry(number)
  cuts = survey.cuts_along(rough.stone(), plane(turn_near_a_slope(seed), 0).normal)
    .filter(cut => cut.face.cells >= 500)
  faces = cuts.map(cut => (cut.face, area_of(rough, Sheet.of(cut.plane))))
  for third in 0..faces.size {
    for second in 0..third {
      for first in 0..second {
        three = [faces[first], faces[second], faces[third]]
        seen = three.sum(((face, area)) => F64(face.share()) * area) / three.sum(it => it.1)
        counted = three[0].0.plus(three[1].0).plus(three[2].0).share()
        expect (seen - F64(counted)).abs() / 10.0 <= 2.5
      }
    }
  }
}
