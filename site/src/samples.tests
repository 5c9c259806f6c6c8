// Stones and cuts that are simple enough to count by hand.
import ./grid { Direction, Layer, Plane }
import ./stone { Cell, Stone }

// A block of 21 by 11 by 5 cells about the center. It's green where x is 6 or more, which is 5 of
// its 21 layers.
pub fn green_ended_block() -> Stone {
  Stone(List.filled_by(grid.cell_count, index => {
    (x, y, z) = grid.position(index)
    if x.abs() > 10 or y.abs() > 5 or z.abs() > 2 { return Cell.air }
    if x >= 6 { Cell.jade } else { Cell.rock }
  }))
}

pub fn at_x(layer: Layer) -> Plane { Plane { normal: Direction { x: 1001, y: 0, z: 0 }, layer } }
pub fn at_y(layer: Layer) -> Plane { Plane { normal: Direction { x: 0, y: 1001, z: 0 }, layer } }
pub fn at_z(layer: Layer) -> Plane { Plane { normal: Direction { x: 0, y: 0, z: 1001 }, layer } }
