// What other cuts would have shown, for the player to look at afterward.
import ./grid { Direction, Plane, last_layer }
import ./round { Cut }
import ./sheet
import ./stone { Stone }
import ./tally { Share, Tally, chart_top }
import ./vector { golden_angle, vector }

// A chart goes further toward the stone's ends than the saw may.
const smallest_slice = 50

// The slices in one direction, in order.
pub fn cuts_along(stone: Stone, normal: Direction) -> List<Cut> {
  claim every cut in result {
    cut.plane.normal == normal and cut.face == stone.face(cut.plane) and cut.face.cells >= 50
  }

  claim every place in 1..result.size { result[place - 1].plane.layer < result[place].plane.layer }
  claim every layer in -last_layer..=last_layer {
    if stone.face(Plane { normal, layer }).cells >= 50 {
      any cut in result { cut.plane.layer == layer }
    }
  }

  faces = stone.layers(normal)
  var cuts = List<Cut>()
  for layer in -last_layer..=last_layer {
    face = faces[layer + last_layer]
    if face.cells >= smallest_slice { cuts.push(Cut { plane: Plane { normal, layer }, face }) }
  }

  cuts
}

// Whether a face's share is no more than `top`, once it's rounded to a tenth.
spec fn fits_under(face: Tally, top: Int) -> Bool { 2000 * face.green < (2 * top + 1) * face.cells }

// The top that some charts share, so that their bars can be compared.
pub fn shared_top(charts: [List<Cut>], truth: Share) -> Share {
  claim result % 100 == 0 and truth <= result
  claim every cuts in charts {
    every cut in cuts { fits_under(cut.face, result) }
  }

  // No lower top would do.
  claim result == 100 or truth > result - 100 or any cuts in charts {
    any cut in cuts { not fits_under(cut.face, result - 100) }
  }

  var highest = truth
  for cuts in charts {
    for cut in cuts { highest = max(highest, cut.face.share()) }
  }

  chart_top(highest)
}

// A face has to be this large, about a third of the largest, to impress a buyer.
const showy_face = 1000

const directions_tried = 12

// The greenest of the large faces in a dozen directions, which is the one that a seller would show.
pub fn sellers_cut(stone: Stone) -> Cut? {
  // A seller may choose the face, but can't lie about it.
  claim if result is some(cut) { cut.face == stone.face(cut.plane) and cut.face.cells >= 1000 }

  cuts =
    List.filled_by(directions_tried, spread_direction).flat_map(normal => cuts_along(stone, normal))
  cuts.filter(cut => cut.face.cells >= showy_face).max_by(cut => cut.face.share())
}

// Steps of the golden angle spread directions evenly over half a sphere.
fn spread_direction(place: Int) -> Direction {
  height = (F64(place) + 0.5) / F64(directions_tried)
  (width, angle) = ((1.0 - height * height).sqrt(), golden_angle * F64(place))
  sheet.nearest_plane(vector(width * angle.cos(), height, width * angle.sin()), 0).normal
}
