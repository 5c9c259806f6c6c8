// The saw. It keeps its direction on the stage and only slides, while the stone is turned under it.
import extra/space { Quat }
import ./colors { Color, Paint }
import ./grain
import ./grid { Plane }
import ./sheet { Sheet }
import ./scene { Turn }
import ./vector { Vector, ramp, vector }

pub type Position = Int where -32 <= it <= 32

// The blade is seen a little from one side, so that its plane shows.
pub const axle = vector(0.96, 0.0, 0.28)
pub const forward = vector(-0.28, 0.0, 0.96)

const radius = 44.0

const laser: Color = vector(1.0, 0.97, 0.88)

// Where the blade would go through a stone that's turned this way.
pub fn plane(turn: Turn, position: Position) -> Plane {
  aimed = sheet.nearest_plane(turn.inverse().rotate(axle), position)
  Plane { ..aimed, normal: grain.steer_clear(aimed.normal) }
}

// A turn at which the blade goes through this cut again. That's the one that was saved with it,
// unless the save was edited, or is too old to have one.
pub fn turn_for(cut: Plane, saved: Turn?) -> Turn {
  if saved?.normalize() is some(turn) and plane(turn, 0).normal == cut.normal { return turn }

  // Scaling the normal to a unit's length could change how it rounds, and so give another cut.
  // Stretching each part by the same amount doesn't.
  normal = Sheet.of(cut).normal
  signs = vector(normal.x.sign(), normal.y.sign(), normal.z.sign())
  aim = normal + signs * ((1.0 - normal.length()) / normal.dot(signs))
  Quat.rotation_between(aim, axle) else panic("a cut has a direction")
}

// Until it plunges, the blade is only a glassy disc that shows where it will go.
pub data Saw { position: Position, plunge: F64? }

// Looks into the stage at x and y for the blade.
pub fn Saw.look(self, x: F64, y: F64) -> Paint? {
  z = (F64(@position) - axle.x * x) / axle.z
  along = forward.x * x + forward.z * z
  if along.abs() > radius { return none }
  above_hub = y - 2.1 * radius * (1.0 - (@plunge else 1.0))
  from_hub = (along * along + above_hub * above_hub).sqrt()
  if from_hub > radius { return none }
  if @plunge is some(plunge) {
    return Paint { color: steel(from_hub, above_hub.atan2(along), 23.0 * plunge), distance: -z }
  }

  rim = ramp(radius - 1.1, radius - 0.7, from_hub) * ramp(radius, radius - 0.4, from_hub)
  Paint { color: laser, alpha: 0.07 + 0.45 * rim, distance: -z }
}

// The shine on the blade stays still, while the slots in its diamond rim go round.
fn steel(from_hub: F64, angle: F64, spin: F64) -> Color {
  if from_hub < 7.0 { return vector(0.2, 0.22, 0.24) }
  if from_hub > radius - 4.0 {
    return vector(0.8, 0.68, 0.42) * (0.3 + 0.7 * ramp(-0.9, -0.6, (20.0 * (angle + spin)).sin()))
  }

  shine = (2.0 * angle + 0.6).sin()
  vector(0.62, 0.67, 0.72) * (0.85 + 0.35 * shine + 0.04 * (from_hub * 4.0).sin())
}

// Adds the line of light that shows where the blade meets the rind, at this point of the stage.
pub fn Saw.light(self, color: Color, point: Vector) -> Color {
  off_line = (axle.dot(point) - F64(@position)).abs()
  color.mix(laser, 0.8 * ramp(0.32, 0.1, off_line) + 0.15 * ramp(1.6, 0.0, off_line))
}
