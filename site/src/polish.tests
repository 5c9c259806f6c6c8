import random
import ./boulder { StoneNumber }
import ./grid { Direction, Plane }
import ./pixels { count_pixels }
import ./saw
import ./sheet
import ./survey
import ./vector { random_direction, vector }

test "a face's picture is as large and as green as its cells, so that a misreading is the player's" {
  rough = boulder.quarry(each(1, 2, 4, 6, 8))
  stone = rough.stone()
  for normal in [saw.axle, vector(0.0, 1.0, 0.0), vector(0.6, -0.48, 0.64)] {
    for layer in [-17, 0, 9] {
      plane = sheet.nearest_plane(normal, layer)
      face = stone.face(plane)

      drawn = face_of(rough, Sheet.of(plane), face.share())
      expect drawn.green_above.abs() < 0.25
      (green, solid) = count_pixels(paint_face(rough, drawn))
      expect (1000 * green / solid - face.share()).abs() <= 5

      // A cell is 420 / 78 pixels across, and so covers 29.
      expect (solid / 29 - face.cells).abs() <= face.cells / 50
    }
  }
}

// How many points greener a face's picture is than its count.
fn excess_green(rough: Boulder, plane: Plane, counted: Share) -> F64 {
  (green, solid) = count_pixels(paint_face(rough, face_of(rough, Sheet.of(plane), counted)))
  100.0 * F64(green) / F64(max(solid, 1)) - F64(counted) / 10.0
}

// These were 0.6 to 1.1 points out, on faces that are small or whose green has a gentle edge.
test "the pictures that were once furthest from their counts are true to them" {
  (number, x, y, z, layer) = each(
    (58_379, 856, 0, 519, -16),
    (88_991, 655, 330, 681, -17),
    (17_227, -729, -558, 399, 30),
    (40_760, 473, 20, 882, 32),
    (89_264, 123, 940, 320, -26),
  )
  (rough, plane) = (boulder.quarry(number), Plane { normal: Direction { x, y, z }, layer })
  expect excess_green(rough, plane, rough.stone().face(plane).share()).abs() <= 0.1
}

test "any face of any stone is as green as its count, out to the last chip" (
  number: StoneNumber,
  seed: u32,
) {
  set_time_limit(300s)
  rough = boulder.quarry(number)
  var rng = random.new(seed)
  cuts = survey.cuts_along(rough.stone(), sheet.nearest_plane(random_direction(edit rng), 0).normal)
  for place in [0, 2, 4, rng.below(cuts.size), cuts.size - 4, cuts.size - 2] {
    expect excess_green(rough, cuts[place].plane, cuts[place].face.share()).abs() <= 0.1
  }
}
