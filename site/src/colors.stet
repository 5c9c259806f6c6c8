// The look of the stone. A color is a vector of red, green and blue, each from 0 to 1.
import ./boulder { Boulder }
import ./noise { noise }
import ./vector { Vector, ramp, vector }

pub type Color = Vector

// Something that a ray has met, which may be partly clear.
pub data Paint { color: Color, alpha: F64 = 1.0, distance: F64 }

// What's seen where both lie along the same ray.
pub fn Paint.along_with(self, other: Paint?) -> Paint {
  second = other else return self
  (front, back) = if @distance <= second.distance { (self, second) } else { (second, self) }
  through = back.alpha * (1.0 - front.alpha)
  alpha = front.alpha + through
  Paint { color: front.color.mix(back.color, through / alpha), alpha, distance: front.distance }
}

// These are also in style.css, as --cut.
pub const cut_colors = [
  vector(0.49, 0.77, 0.96), vector(0.96, 0.56, 0.66), vector(0.97, 0.85, 0.42),
]

// Directions in the stone's own space. `gleam` is the way that a surface faces when it shines.
pub data Lighting { lamp: Vector, gleam: Vector, up: Vector, eye: Vector }

pub fn rind_color(boulder: Boulder, point: Vector, lighting: Lighting) -> Color {
  normal = boulder.depth.outward(point)
  (pits, grit) = (noise(point * 0.55), noise(point * 2.3))
  weathering = ramp(-0.7, 0.8, noise(point * 0.09 + 5.0) + 0.35 * pits + 0.15 * grit)
  crust = vector(0.42, 0.37, 0.32).mix(vector(0.6, 0.5, 0.38), weathering)

  // Dealers look for "pine flowers", which are dull green specks where jade lies close beneath.
  beneath = ramp(-1.0, 1.0, boulder.jade.at(point - normal * 3.6))
  flowers = beneath * (0.25 + 0.55 * ramp(-0.1, 0.5, 0.5 * pits + 0.7 * grit))
  color = crust.mix(vector(0.27, 0.38, 0.28), flowers)

  // Comparing the texture with itself, a little nearer to the lamp, shows it in relief.
  nearer = point + lighting.lamp * 0.3
  relief = 0.5 * (pits - noise(nearer * 0.55)) + 0.11 * (grit - noise(nearer * 2.3))
  lit(color * (1.0 + 0.06 * grit), normal, lighting, relief)
}

// The polished inside of the stone. The green has a crisp edge, since a soft one would make its
// share a matter of opinion.
pub fn face_color(boulder: Boulder, point: Vector, green_above: F64) -> Color {
  (depth, jade) = (boulder.depth.at(point), boulder.jade.at(point) - green_above)
  (cloud, fleck, grain) = (noise(point * 0.14 + 9.0), noise(point * 0.7), noise(point * 2.6))
  cotton = ramp(0.22, 0.0, noise(point * 0.2 + 0.3 * fleck + cloud).abs())
  gray = vector(0.66, 0.66, 0.68).mix(vector(0.85, 0.84, 0.78), 0.55 + 0.4 * cloud + 0.2 * fleck)
  rock = gray.mix(vector(0.66, 0.74, 0.67), 0.7 * ramp(-2.0, 0.0, jade)) + 0.06 * cotton
  stained = vector(0.7, 0.45, 0.24).mix(rock, ramp(0.4, 2.3, depth + 0.6 * cloud + 0.3 * fleck))
  dull = vector(0.33, 0.26, 0.2).mix(stained, ramp(0.45, 0.9, depth + 0.2 * grain))
  green = jade_color(jade + 2.4 * cloud + 1.2 * fleck + 0.6 * grain - 1.5 * cotton)

  // The edge is smoothed a little on each side, but no pixel is left halfway between.
  part = 0.4 * ramp(-0.1, 0.1, jade) + (if jade > 0.0 { 0.6 } else { 0.0 })
  dull.mix(green, part) * (1.0 + 0.04 * grain)
}

// Jade is apple green at its edges, and darkens toward its heart.
pub fn jade_color(depth: F64) -> Color {
  emerald = vector(0.25, 0.64, 0.4).mix(vector(0.05, 0.5, 0.3), ramp(-2.0, 2.0, depth))
  emerald.mix(vector(0.01, 0.32, 0.21), ramp(1.0, 7.0, depth))
}

// A warm lamp lights a surface from above, and a little cool light comes from all round.
fn lit(color: Color, normal: Vector, lighting: Lighting, relief: F64) -> Color {
  direct = max(0.0, 0.2 + 0.8 * normal.dot(lighting.lamp) + relief)
  around = 0.75 + 0.35 * normal.dot(lighting.up)
  color * (vector(0.86, 0.81, 0.72) * direct + vector(0.36, 0.41, 0.45) * around)
}

// Sets one pixel of a picture that has four bytes for each.
pub fn put(edit pixels: [u8], place: Int, color: Color, alpha: F64) {
  pixels[4 * place] = byte(color.x)
  pixels[4 * place + 1] = byte(color.y)
  pixels[4 * place + 2] = byte(color.z)
  pixels[4 * place + 3] = byte(alpha)
}

fn byte(level: F64) -> u8 { u8((level * 255.0).to_int_clamped(0, 255)) }
