// The look of the stone. A color is a vector of red, green and blue, each from 0 to 1.
import ./boulder { Boulder }
import ./noise { noise }
import ./vector { Vector, ramp, vector }

pub type Color = Vector

// Directions in the stone's own space. `gleam` is the way that a surface faces when it shines.
pub data Lighting { lamp: Vector, gleam: Vector, up: Vector, eye: Vector }

pub fn rind_color(boulder: Boulder, point: Vector, lighting: Lighting) -> Color {
  normal = boulder.depth.outward(point)
  (pits, grit) = (noise(point * 0.55), noise(point * 2.3))
  weathering = ramp(-0.7, 0.8, noise(point * 0.09 + 5.0) + 0.35 * pits + 0.15 * grit)
  crust = vector(0.42, 0.37, 0.32).mix(vector(0.66, 0.52, 0.36), weathering)

  // Dealers look for "pine flowers", which are dull green specks where jade lies close beneath.
  beneath = ramp(-1.0, 1.0, boulder.jade.at(point - normal * 3.6))
  flowers = beneath * (0.25 + 0.55 * ramp(-0.1, 0.5, 0.5 * pits + 0.7 * grit))
  color = crust.mix(vector(0.27, 0.38, 0.28), flowers)

  // Comparing the texture with itself, a little nearer to the lamp, shows it in relief.
  nearer = point + lighting.lamp * 0.3
  relief = 0.5 * (pits - noise(nearer * 0.55)) + 0.11 * (grit - noise(nearer * 2.3))
  lit(color * (1.0 + 0.06 * grit), normal, lighting, relief)
}

// A warm lamp lights a surface from above, and a little cool light comes from all round.
fn lit(color: Color, normal: Vector, lighting: Lighting, relief: F64) -> Color {
  direct = max(0.0, 0.2 + 0.8 * normal.dot(lighting.lamp) + relief)
  around = 0.75 + 0.35 * normal.dot(lighting.up)
  color * (vector(0.86, 0.81, 0.72) * direct + vector(0.29, 0.33, 0.36) * around)
}
