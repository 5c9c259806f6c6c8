// Paints the stone by following a ray through each pixel. This runs as Wasm.
import extra/space { Mat3 }
import ./boulder { Boulder }
import ./colors { Color, Lighting }
import ./ray { Ray }
import ./scene { Scene, Turn, center_drop, stage_width }
import ./vector { Vector, vector }

// Every `stride`th row of a picture of the stage, beginning with row `first`. Rows that are shared
// out in this way give each worker as much of the stone as the others.
pub data Rows { width: Int, first: Int, stride: Int }

// Gives four bytes for each pixel, which are red, green, blue and alpha.
export fn paint_rows(boulder: Boulder, scene: Scene, rows: Rows) -> List<u8> {
  camera = Camera(scene.turn)
  cells_per_pixel = stage_width / F64(rows.width)
  count = rows.width * 2 / 3 / rows.stride
  var pixels = List.filled(4 * rows.width * count, u8(0))
  for row in 0..count {
    y = center_drop - (F64(rows.first + row * rows.stride) + 0.5) * cells_per_pixel
    for column in 0..rows.width {
      x = (F64(column) + 0.5) * cells_per_pixel - stage_width / 2.0
      ray = camera.ray(x, y) else continue
      distance = ray.meets(boulder) else continue
      color = colors.rind_color(boulder, ray.at(distance), camera.lighting)
      put(edit pixels, row * rows.width + column, color, 1.0)
    }
  }

  pixels
}

// Turning the camera the other way is cheaper than turning the stone.
type Camera { to_stone: Mat3<F64>, lighting: Lighting }

fn Camera.new(turn: Turn) -> Camera {
  to_stone = Mat3.from_quat(turn.inverse())
  lamp = to_stone.apply(vector(-0.42, 0.68, 0.6))
  gleam = (lamp + to_stone.z).normalize_or_zero()
  Camera { to_stone, lighting: Lighting { lamp, gleam, up: to_stone.y, eye: to_stone.z } }
}

fn Camera.ray(self, x: F64, y: F64) -> Ray? {
  Ray.toward_boulder(@to_stone.x * x + @to_stone.y * y, -@to_stone.z)
}

fn put(edit pixels: [u8], place: Int, color: Color, alpha: F64) {
  pixels[4 * place] = byte(color.x)
  pixels[4 * place + 1] = byte(color.y)
  pixels[4 * place + 2] = byte(color.z)
  pixels[4 * place + 3] = byte(alpha)
}

fn byte(level: F64) -> u8 { u8((level * 255.0).to_int_clamped(0, 255)) }
