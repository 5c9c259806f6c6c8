// What the stage shows at one moment. Here x is to the right, y is up and z is toward the viewer.
import extra/space { Quat }
import ./saw
import ./sheet { Sheet }
import ./vector { Vector, vector }

// The stage is measured in cells, and the middle of the stone is this far below its top.
pub const stage_width = 138.0
pub const stage_height = 92.0
pub const center_drop = 47.0

pub type Turn = Quat<F64>

pub fn turn_about(axis: Vector, angle: F64) -> Turn {
  Quat.from_axis_angle(axis, angle) else Quat.identity()
}

// Turns a stone as a drag across and down the screen would, by angles in radians.
pub fn rolled(turn: Turn, across: F64, down: F64) -> Turn {
  turn_about(vector(down, across, 0.0), across.hypot(down)).times(turn).normalize() else turn
}

// `kerfs` are the cuts that have been made, and `aim` is where the saw is lined up for the next.
pub data Scene { turn: Turn, kerfs: List<Sheet> = [], aim: saw.Position? = none }

test "a drag takes the front of the stone along with it" {
  front = vector(0.0, 0.0, 1.0)
  expect rolled(Quat.identity(), 0.5, 0.0).rotate(front).x > 0.4
  expect rolled(Quat.identity(), 0.0, 0.5).rotate(front).y < -0.4
  expect rolled(Quat.identity(), 0.0, 0.0).rotate(front) == front
}
