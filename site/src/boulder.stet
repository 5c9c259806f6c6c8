// Grows a boulder from its number. The same number always gives the same boulder.
import random { Rng }
import ./deposit { Deposit, Habit }
import ./field { Field }
import ./grid
import ./noise { noise, ragged_noise }
import ./stone { Cell, Stone }
import ./vector { Vector, random_direction, vector }

pub type StoneNumber = Int where 1 <= it <= 99_999

// No green comes nearer to the surface than this many cells.
pub const rind_thickness = 1.6

// No part of a boulder is further than this from the center.
pub const greatest_radius = 39.0

// `depth` is about how far each cell is inside the surface, and `jade` is about how far it's inside
// the green. Both are negative outside. The cells and the pictures both come from these.
pub data Boulder { habit: Habit, depth: Field, jade: Field }

export fn quarry(number: StoneNumber) -> Boulder {
  var rng = random.new(number)
  shape = random_shape(edit rng)
  deposit = Deposit.random(edit rng)
  depth = Field.of((_, point) => shape.depth_at(point))
  jade = Field.of((index, point) => {
    below_rind = depth.in_cell(index) - rind_thickness
    if below_rind < -4.0 { below_rind } else { min(below_rind, deposit.jade_at(point, below_rind)) }
  })

  Boulder { habit: deposit.habit, depth, jade }
}

pub fn Boulder.stone(self) -> Stone {
  // The cells are solid and green just where the fields that the pictures use say so.
  claim result.cells.size == grid.cell_count
  claim every index, cell in result.cells {
    (cell == :air) == (@depth.in_cell(index) <= 0.0)
      and (cell == :jade) == (cell != :air and @jade.in_cell(index) > 0.0)
  }

  Stone(List.filled_by(grid.cell_count, index => {
    if @depth.in_cell(index) <= 0.0 { return Cell.air }
    if @jade.in_cell(index) > 0.0 { Cell.jade } else { Cell.rock }
  }))
}

// A boulder is an ellipsoid that a river has worn flat in places.
type Shape { radii: Vector, flats: List<Flat>, noise_origin: Vector }
type Flat { normal: Vector, distance: F64 }

fn random_shape(edit rng: Rng) -> Shape {
  radii = vector(41.0, 31.0 + 4.0 * rng.float(), 29.0 + 5.0 * rng.float())
  var flats = List<Flat>()
  for _ in 0..13 {
    normal = random_direction(edit rng)
    flats.push(Flat { normal, distance: (normal * radii).length() * (0.76 + 0.16 * rng.float()) })
  }

  Shape { radii, flats, noise_origin: random_direction(edit rng) * 500.0 }
}

fn Shape.depth_at(self, point: Vector) -> F64 {
  var depth = (1.0 - (point / @radii).length()) * min(@radii.y, @radii.z)
  if depth < -6.0 { return depth }
  for flat in @flats {
    depth = rounded_min(depth, flat.distance - flat.normal.dot(point))
  }

  lumps =
    1.7 * noise(point / 17.0 + @noise_origin) + 0.7 * ragged_noise(point / 7.0 - @noise_origin)
  min(depth + lumps, greatest_radius - point.length())
}

// The lesser of two depths, with the corner between them worn off.
fn rounded_min(a: F64, b: F64) -> F64 {
  closeness = max(0.0, 1.0 - (a - b).abs() / 3.5)
  min(a, b) - closeness * closeness * 3.5 / 4.0
}
