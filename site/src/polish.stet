// Paints a cut's face, as it looks once it's polished. This runs as Wasm.
import ./boulder { Boulder, greatest_radius }
import ./colors { put }
import ./sheet { Face, Sheet }
import ./tally { Share }
import ./vector { Vector, ramp }

// A picture is smooth where the cells are not, which could make it a point or so greener than the
// count. This moves the edge of the green by a hair, so that the picture has the counted share.
export fn face_of(boulder: Boulder, cut: Sheet, counted: Share) -> Face {
  var levels = List<F64>()
  for point in points_on(cut, 156) {
    if boulder.depth.at(point) > 0.0 { levels.push(boulder.jade.at(point)) }
  }

  levels.sort_by(level => -level)
  edge = levels.get(levels.size * counted / 1000) else 0.0
  Face { cut, green_above: if counted == 0 { max(edge, 0.0) } else { edge } }
}

// A square picture of a face, seen straight on. Every face is drawn to the same scale.
export fn paint_face(boulder: Boulder, face: Face, width: Int) -> List<u8> {
  var pixels = List.filled(4 * width * width, u8(0))
  for place, point in points_on(face.cut, width) {
    alpha = ramp(-0.1, 0.1, boulder.depth.at(point))
    if alpha == 0.0 { continue }
    put(edit pixels, place, colors.face_color(boulder, point, face.green_above), alpha)
  }

  pixels
}

fn points_on(cut: Sheet, width: Int) -> List<Vector> {
  (right, up) = cut.axes()
  spacing = 2.0 * greatest_radius / F64(width)
  List.filled_by(width * width, place => {
    x = (F64(place % width) + 0.5) * spacing - greatest_radius
    y = greatest_radius - (F64(place / width) + 0.5) * spacing
    cut.center() + right * x + up * y
  })
}
