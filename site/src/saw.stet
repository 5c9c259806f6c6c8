// The saw. It keeps its direction on the stage and only slides, while the stone is turned under it.
import ./colors { Color, Paint }
import ./grid { Plane }
import ./sheet
import ./scene { Turn }
import ./vector { ramp, vector }

pub type Position = Int where -32 <= it <= 32

// The blade is seen a little from one side, so that its plane shows.
pub const axle = vector(0.96, 0.0, 0.28)
pub const forward = vector(-0.28, 0.0, 0.96)

const radius = 44.0

pub const laser: Color = vector(1.0, 0.97, 0.88)

// Where the blade would go through a stone that's turned this way.
pub fn plane(turn: Turn, position: Position) -> Plane {
  sheet.nearest_plane(turn.inverse().rotate(axle), position)
}

// Looks into the stage at x and y for the glassy disc that shows where the blade will go.
pub fn guide_at(position: Position, x: F64, y: F64) -> Paint? {
  z = (F64(position) - axle.x * x) / axle.z
  along = forward.x * x + forward.z * z
  from_hub = (along * along + y * y).sqrt()
  if from_hub > radius { return none }
  rim = ramp(radius - 1.3, radius - 0.8, from_hub) * ramp(radius, radius - 0.4, from_hub)
  Paint { color: laser, alpha: 0.07 + 0.5 * rim, distance: -z }
}
