// Paints a cut's face, as it looks once it's polished. This runs as Wasm.
import sorted
import ./boulder { Boulder, greatest_radius }
import ./colors { put }
import ./sheet { Face, Sheet }
import ./tally { Share }
import ./vector { Vector, ramp }

// Every face is drawn to the same scale, in a square that's this many pixels across.
pub const picture_width = 420

// A picture is smooth where the cells are not, which could make it greener or duller than the
// count. This moves the edge of the green, usually by a hair, so that the picture has the counted
// share. It goes by the picture's own pixels, since a coarser sample can be a point out.
export fn face_of(boulder: Boulder, cut: Sheet, counted: Share) -> Face {
  var levels = List<F64>()
  for_each_pixel(cut, (_, point) => {
    if boulder.depth.at(point) > 0.0 { levels.push(boulder.jade.at(point)) }
  })

  // The edge is the highest level that isn't green.
  dull_count = levels.size - (levels.size * counted + 500) / 1000
  if dull_count == 0 { return Face { cut, green_above: 0.0 } }
  sorted.select_nth(edit levels, dull_count - 1, (a, b) => a < b)
  edge = levels[dull_count - 1]
  Face { cut, green_above: if counted == 0 { max(edge, 0.0) } else { edge } }
}

// A picture of a face, seen straight on.
export fn paint_face(boulder: Boulder, face: Face) -> List<u8> {
  var pixels = List.filled(4 * picture_width * picture_width, u8(0))
  for_each_pixel(face.cut, (place, point) => {
    alpha = ramp(-0.1, 0.1, boulder.depth.at(point))
    if alpha == 0.0 { return }
    put(edit pixels, place, colors.face_color(boulder, point, face.green_above), alpha)
  })

  pixels
}

// Visits each pixel's place in the picture, and the point of the stone that it shows.
fn for_each_pixel(cut: Sheet, visit: fn(Int, Vector)) {
  (right, up) = cut.axes()
  spacing = 2.0 * greatest_radius / F64(picture_width)
  for row in 0..picture_width {
    middle = cut.center() + up * (greatest_radius - (F64(row) + 0.5) * spacing)
    for column in 0..picture_width {
      x = (F64(column) + 0.5) * spacing - greatest_radius
      visit(row * picture_width + column, middle + right * x)
    }
  }
}
