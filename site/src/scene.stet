// What the stage shows at one moment. Here x is to the right, y is up and z is toward the viewer.
import extra/space { Mat3, Quat }
import ./saw { Saw }
import ./sheet { Face, Sheet }
import ./vector { Vector, vector }

// The stage is measured in cells, and the middle of the stone is this far below its top.
pub const stage_width = 138.0
pub const center_drop = 47.0

pub type Turn = Quat<F64>

pub fn turn_about(axis: Vector, angle: F64) -> Turn {
  Quat.from_axis_angle(axis, angle) else Quat.identity()
}

// Turns a stone as a drag across and down the screen would, by angles in radians.
pub fn rolled(turn: Turn, across: F64, down: F64) -> Turn {
  turn_about(vector(down, across, 0.0), across.hypot(down)).times(turn).normalize() else turn
}

// A stone that's parted at a cut, by an `amount` from 0 to 1.
pub data Opening { face: Face, amount: F64 }

// As a stone opens, it also comes round to show both its faces the right way up.
pub fn Opening.turn_from(self, closed: Turn) -> Turn {
  (right, up) = @face.cut.axes()
  facing = Quat.from_mat3(Mat3 { x: right.cross(up), y: up, z: -right }) else return closed
  closed.slerp(facing.inverse(), @amount)
}

// `kerfs` are the cuts that have been made, and `dissolved` goes from 0 to 1 as the rind goes.
pub data Scene {
  turn: Turn,
  kerfs: List<Sheet> = [],
  saw: Saw? = none,
  opening: Opening? = none,
  dissolved: F64 = 0.0,
}

test "a drag takes the front of the stone along with it" {
  front = vector(0.0, 0.0, 1.0)
  expect rolled(Quat.identity(), 0.5, 0.0).rotate(front).x > 0.4
  expect rolled(Quat.identity(), 0.0, 0.5).rotate(front).y < -0.4
  expect rolled(Quat.identity(), 0.0, 0.0).rotate(front) == front
}
