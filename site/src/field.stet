// A number for each cell of the grid, which pictures can also read between the cells.
import ./grid { cell_count, reach, side }
import ./noise { blend }
import ./vector { Vector, vector }

// The numbers are kept as small whole ones, which are quick to send to a worker.
pub data Field { values: List<i16> }

const steps_per_unit = 256.0

pub fn Field.of(value_at: fn(Int, Vector) -> F64) -> Field {
  values = List.filled_by(cell_count, index => {
    (x, y, z) = grid.position(index)
    value = value_at(index, vector(F64(x), F64(y), F64(z)))
    i16((value * steps_per_unit).round().to_int_clamped(-32_000, 32_000))
  })

  Field { values }
}

pub fn Field.in_cell(self, index: Int) -> F64 { F64(@values[index]) / steps_per_unit }

// Blends the eight cells round a point. Outside the grid, it reads the nearest edge.
pub fn Field.at(self, point: Vector) -> F64 {
  (x, across) = split(point.x)
  (y, up) = split(point.y)
  (z, out) = split(point.z)
  near = x + side * (y + side * z)
  blend(@square(near, across, up), @square(near + side * side, across, up), out) / steps_per_unit
}

fn Field.square(self, index: Int, across: F64, up: F64) -> F64 {
  low = blend(F64(@values[index]), F64(@values[index + 1]), across)
  high = blend(F64(@values[index + side]), F64(@values[index + side + 1]), across)
  blend(low, high, up)
}

fn split(coordinate: F64) -> (Int, F64) {
  shifted = (coordinate + F64(reach)).clamp(0.0, F64(side - 1))
  whole = shifted.to_int_clamped(0, side - 2)
  (whole, shifted - F64(whole))
}

// The direction in which the field falls fastest, which points out of whatever it describes.
pub fn Field.outward(self, point: Vector) -> Vector {
  // The corners of a tetrahedron are the fewest points that lie evenly round this one.
  var fall = vector(0.0, 0.0, 0.0)
  for (x, y, z) in [(0.5, 0.5, 0.5), (0.5, -0.5, -0.5), (-0.5, 0.5, -0.5), (-0.5, -0.5, 0.5)] {
    corner = vector(x, y, z)
    fall -= corner * @at(point + corner)
  }

  fall * (1.0 / (fall.length() + 1e-9))
}

test "a field is read between its cells, and at its edges" {
  slope = Field.of((_, point) => point.x + 2.0 * point.y - 2.0 * point.z)
  expect slope.at(vector(1.5, -2.25, 10.5)) == -24.0
  expect slope.at(vector(99.0, 40.0, 99.0)) == 40.0
  expect (slope.outward(vector(0.0, 0.0, 0.0)) * 3.0 - vector(-1.0, -2.0, 2.0)).length() < 1e-6
}
