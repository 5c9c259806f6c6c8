// Value noise. Pictures call this several times for each pixel, so it's cheaper and rougher than
// Perlin's.
import ./vector { Vector }

// Wanders between -1 and 1, with bumps that are about 1 apart.
pub fn noise(at: Vector) -> F64 {
  (x, across) = split(at.x, 0x9e3779b1)
  (y, up) = split(at.y, 0x85ebca77)
  (z, out) = split(at.z, 0xc2b2ae3d)
  near = x +% y +% z
  far = near +% 0xc2b2ae3d
  blend(square(near, across, up), square(far, across, up), out)
}

// Three scales of noise together, which gives ragged edges.
pub fn ragged_noise(at: Vector) -> F64 {
  0.62 * noise(at) + 0.27 * noise(at * 2.13 + 17.0) + 0.14 * noise(at * 4.7 + 31.0)
}

// Gives a key for the whole part of a coordinate, and the eased fraction that's left.
fn split(coordinate: F64, stride: u32) -> (u32, F64) {
  whole = coordinate.floor()
  part = coordinate - whole
  (
    u32.wrap(whole.to_int_clamped(-1_000_000, 1_000_000)) *% stride,
    part * part * (3.0 - 2.0 * part),
  )
}

fn square(key: u32, across: F64, up: F64) -> F64 {
  above = key +% 0x85ebca77
  low = blend(corner(key), corner(key +% 0x9e3779b1), across)
  high = blend(corner(above), corner(above +% 0x9e3779b1), across)
  blend(low, high, up)
}

fn corner(key: u32) -> F64 {
  F64(((key ^ (key >> 15)) *% 0x2c1b3c6d) >> 16) * (1.0 / 32768.0) - 1.0
}

pub fn blend(from: F64, to: F64, part: F64) -> F64 { from + (to - from) * part }

test "noise stays in its range, and has no jumps" (x: i16, y: i16, z: i16) {
  at = Vector { x: F64(x), y: F64(y), z: F64(z) } / 8.0
  expect noise(at).abs() <= 1.0
  expect noise(at).is_near(noise(at - 0.001), 0.01)
}
