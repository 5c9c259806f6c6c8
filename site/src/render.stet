// Paints the stone by following a ray through each pixel. This runs as Wasm.
import ./boulder { Boulder }
import ./colors { Color, Paint, put }
import ./ghost
import ./piece { Piece, pieces_of }
import ./ray { Ray }
import ./scene { Scene, center_drop, stage_width }
import ./vector { Vector, ramp, vector }

// Every `stride`th row of a picture of the stage, beginning with row `first`. Rows that are shared
// out in this way give each worker as much of the stone as the others.
pub data Rows { width: Int, first: Int, stride: Int }

// Gives four bytes for each pixel, which are red, green, blue and alpha.
export fn paint_rows(boulder: Boulder, scene: Scene, rows: Rows) -> List<u8> {
  pieces = pieces_of(scene)
  cells_per_pixel = stage_width / F64(rows.width)
  count = rows.width * 2 / 3 / rows.stride
  var pixels = List.filled(4 * rows.width * count, u8(0))
  for row in 0..count {
    y = center_drop - (F64(rows.first + row * rows.stride) + 0.5) * cells_per_pixel
    for column in 0..rows.width {
      x = (F64(column) + 0.5) * cells_per_pixel - stage_width / 2.0
      if look(boulder, scene, pieces, x, y) is some(paint) {
        put(edit pixels, row * rows.width + column, paint.color, paint.alpha)
      }
    }
  }

  pixels
}

// Everything that's seen at one place on the stage.
fn look(boulder: Boulder, scene: Scene, pieces: [Piece], x: F64, y: F64) -> Paint? {
  var seen = if scene.saw is some(saw) { saw.look(x, y) } else { none }
  for piece in pieces {
    ray = piece.ray(x, y) else continue
    var paint = look_at_stone(boulder, scene, piece, ray) else continue
    if scene.saw is some(saw) {
      paint.color = saw.light(paint.color, vector(x, y, -paint.distance))
    }

    seen = paint.along_with(seen)
  }

  seen
}

fn look_at_stone(boulder: Boulder, scene: Scene, piece: Piece, ray: Ray) -> Paint? {
  distance = try ray.meets(boulder.depth, stride: 1.1, overshoot: 1.0)
  point = ray.at(distance)

  // A ray can only begin inside the stone where the stone has been cut.
  if distance == ray.near and scene.opening is some(opening) and piece.cut is some(cut) {
    color = colors.face_color(boulder, point, opening.face.green_above)
    return Paint { color: color * (0.94 + 0.16 * cut.normal.dot(piece.lighting.lamp)), distance }
  }

  left = if scene.dissolved > 0.0 {
    ghost.rind_left(point, piece.lighting, scene.dissolved)
  } else {
    1.0
  }

  if left < 0.0 {
    return ghost.look_inside(boulder, Ray { ..ray, near: distance }, scene.kerfs, piece.lighting)
  }

  rind = marked(colors.rind_color(boulder, point, piece.lighting), point, scene)
  Paint { color: ghost.smolder(rind, left), distance }
}

// Draws each cut as a line of its own color, in a dark groove.
fn marked(color: Color, point: Vector, scene: Scene) -> Color {
  var mixed = color
  for place, kerf in scene.kerfs {
    if scene.opening?.face.cut == kerf { continue }
    off_line = kerf.height_of(point).abs()
    grooved = mixed * (0.35 + 0.65 * ramp(0.3, 0.6, off_line))
    mixed = grooved.mix(colors.cut_colors[place], ramp(0.3, 0.12, off_line))
  }

  mixed
}
