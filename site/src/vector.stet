import random { Rng }
import vectors { Vec3 }

// A point or a direction in space, measured in cells.
pub type Vector = Vec3<F64>

pub fn vector(x: F64, y: F64, z: F64) -> Vector { Vec3 { x, y, z } }

// In radians. Steps of this size round a circle never line up, so they spread evenly.
pub const golden_angle = 2.39996

pub fn random_direction(edit rng: Rng) -> Vector {
  vector(rng.normal(), rng.normal(), rng.normal()).normalize() else vector(1.0, 0.0, 0.0)
}

// Rises smoothly from 0 to 1 as `value` goes from `low` to `high`.
pub inline fn ramp(low: F64, high: F64, value: F64) -> F64 {
  part = ((value - low) / (high - low)).clamp(0.0, 1.0)
  part * part * (3.0 - 2.0 * part)
}

expect [ramp(2.0, 4.0, 1.0), ramp(2.0, 4.0, 3.0), ramp(2.0, 4.0, 9.0)] == [0.0, 0.5, 1.0]
