// Paints the stone by following a ray through each pixel. This runs as Wasm.
import extra/space { Mat3 }
import ./boulder { Boulder }
import ./colors { Color, Lighting, Paint, put }
import ./ray { Ray }
import ./saw
import ./scene { Scene, Turn, center_drop, stage_width }
import ./sheet { Sheet }
import ./vector { Vector, ramp, vector }

// Every `stride`th row of a picture of the stage, beginning with row `first`. Rows that are shared
// out in this way give each worker as much of the stone as the others.
pub data Rows { width: Int, first: Int, stride: Int }

// Gives four bytes for each pixel, which are red, green, blue and alpha.
export fn paint_rows(boulder: Boulder, scene: Scene, rows: Rows) -> List<u8> {
  camera = Camera(scene.turn)
  cells_per_pixel = stage_width / F64(rows.width)
  count = rows.width * 2 / 3 / rows.stride
  var pixels = List.filled(4 * rows.width * count, u8(0))
  for row in 0..count {
    y = center_drop - (F64(rows.first + row * rows.stride) + 0.5) * cells_per_pixel
    for column in 0..rows.width {
      x = (F64(column) + 0.5) * cells_per_pixel - stage_width / 2.0
      if look(boulder, scene, camera, x, y) is some(paint) {
        put(edit pixels, row * rows.width + column, paint.color, paint.alpha)
      }
    }
  }

  pixels
}

fn look(boulder: Boulder, scene: Scene, camera: Camera, x: F64, y: F64) -> Paint? {
  tool = if scene.aim is some(position) { saw.guide_at(position, x, y) } else { none }
  ray = camera.ray(x, y) else return tool
  distance = ray.meets(boulder) else return tool
  point = ray.at(distance)
  var color = marked(colors.rind_color(boulder, point, camera.lighting), point, scene.kerfs)
  if scene.aim is some(position) {
    off_line = (saw.axle.dot(vector(x, y, -distance)) - F64(position)).abs()
    color = color.mix(saw.laser, 0.8 * ramp(0.32, 0.1, off_line) + 0.15 * ramp(1.6, 0.0, off_line))
  }

  Paint { color, distance }.along_with(tool)
}

// Draws each cut as a line of its own color, in a dark groove.
fn marked(color: Color, point: Vector, kerfs: [Sheet]) -> Color {
  var mixed = color
  for place, kerf in kerfs {
    off_line = kerf.height_of(point).abs()
    grooved = mixed * (0.35 + 0.65 * ramp(0.3, 0.6, off_line))
    mixed = grooved.mix(colors.cut_colors[place], ramp(0.3, 0.12, off_line))
  }

  mixed
}

// Turning the camera the other way is cheaper than turning the stone.
type Camera { to_stone: Mat3<F64>, lighting: Lighting }

fn Camera.new(turn: Turn) -> Camera {
  to_stone = Mat3.from_quat(turn.inverse())
  lamp = to_stone.apply(vector(-0.42, 0.68, 0.6))
  gleam = (lamp + to_stone.z).normalize_or_zero()
  Camera { to_stone, lighting: Lighting { lamp, gleam, up: to_stone.y, eye: to_stone.z } }
}

fn Camera.ray(self, x: F64, y: F64) -> Ray? {
  Ray.toward_boulder(@to_stone.x * x + @to_stone.y * y, -@to_stone.z)
}
