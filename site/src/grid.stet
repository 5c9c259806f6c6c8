// The cube of cells that a stone lies in, and the planes that slice it. It's all in whole numbers,
// so whether a cell is on a face never depends on rounding.
import json { Json }

// Each coordinate runs from -reach to reach.
pub const reach = 40
pub const side = 2 * reach + 1
pub const cell_count = side * side * side

pub type Coordinate = Int where -reach <= it <= reach

pub fn position(index: Size) -> (Coordinate, Coordinate, Coordinate) {
  // Each cell has a place of its own, and the cells run along x, then y, then z.
  claim if index < cell_count {
    index == result.0 + reach + side * (result.1 + reach + side * (result.2 + reach))
  }

  (index % side - reach, index / side % side - reach, index / (side * side) % side - reach)
}

// A direction is about this long. The number is odd so that no cell lies halfway between layers.
pub const unit = 1001

pub type Component = Int where -unit <= it <= unit
pub data Direction { x: Component, y: Component, z: Component }
pub Direction is Json

// Rounding its components changes a direction's length by less than 1. A saved one may have any
// length, and then its layers aren't a cell thick.
pub fn Direction.is_unit(self) -> Bool {
  claim result == (1000 * 1000 <= @x * @x + @y * @y + @z * @z <= 1002 * 1002)

  (unit - 1) * (unit - 1) <= @x * @x + @y * @y + @z * @z <= (unit + 1) * (unit + 1)
}

// A unit direction divides the cube into layers that are one cell thick. Layer 0 holds the center.
pub const last_layer = 3 * reach
pub type Layer = Int where -last_layer <= it <= last_layer

pub fn Direction.layer_of(self, index: Size) -> Layer {
  (x, y, z) = position(index)
  (@x * x + @y * y + @z * z + unit / 2).floor_div(unit)
}

// A saw cut, which lays bare one layer of cells.
pub data Plane { normal: Direction, layer: Layer }
pub Plane is Json

pub fn Plane.holds(self, index: Size) -> Bool { @normal.layer_of(index) == @layer }

// The same plane, as it's seen from the other side.
pub fn Plane.flipped(self) -> Plane {
  claim result.layer == -@layer
  claim (result.normal.x, result.normal.y, result.normal.z) == (-@normal.x, -@normal.y, -@normal.z)

  Plane { normal: Direction { x: -@normal.x, y: -@normal.y, z: -@normal.z }, layer: -@layer }
}

// A cut is the same cut from either side.
pub fn Plane.is_same_cut(self, other: Plane) -> Bool { self == other or self == other.flipped() }

// A plane holds just the cells whose centers are within half a cell of it, from either side.
pub proof fn planes_hold_the_nearest_cells(plane: Plane, index: Size) {
  spec place = position(index)
  spec (x, y, z) = (plane.normal.x, plane.normal.y, plane.normal.z)
  spec gap = x * place.0 + y * place.1 + z * place.2 - plane.layer * unit
  spec length_squared = x * x + y * y + z * z
  claim plane.holds(index) == (-unit < 2 * gap < unit)
  claim plane.holds(index) == plane.flipped().holds(index)

  // The center's true distance is gap / length. It's held if that's up to 0.499 of a cell, and
  // never if it's 0.501 or more.
  claim if plane.normal.is_unit() and 1_000_000 * gap * gap <= 499 * 499 * length_squared {
    plane.holds(index)
  }

  claim if plane.normal.is_unit() and 1_000_000 * gap * gap >= 501 * 501 * length_squared {
    not plane.holds(index)
  }

  proof squares_keep_order(gap, 500)
}

// No cut bares a thick part of the stone. Of a cell and the three that are two steps from it along
// the axes, a plane always leaves one out.
pub proof fn planes_are_thin(plane: Plane, index: Size) {
  spec place = position(index)
  spec has_room = index < cell_count and max(place.0, max(place.1, place.2)) <= reach - 2
  claim if plane.normal.is_unit() and has_room {
    not [0, 1, side, side * side].all(step => plane.holds(index + 2 * step))
  }

  if not has_room or not [0, 1, side, side * side].all(step => plane.holds(index + 2 * step)) {
    return
  }

  // Suppose that it holds all four, which lie here.
  prove position(index + 2) == (place.0 + 2, place.1, place.2)
  prove position(index + 2 * side) == (place.0, place.1 + 2, place.2)
  prove position(index + 2 * side * side) == (place.0, place.1, place.2 + 2)

  // Then no component is over half a unit, which makes the direction too short.
  prove plane.normal.x.abs() <= 500
  prove plane.normal.y.abs() <= 500
  prove plane.normal.z.abs() <= 500
}

proof fn squares_keep_order(number: Int, limit: Size) {
  claim if -limit <= number <= limit {
    number * number <= limit * limit
  } else {
    number * number >= (limit + 1) * (limit + 1)
  }
}

expect position(0) == (-40, -40, -40) and position(cell_count / 2) == (0, 0, 0)
expect position(1 + 2 * side + 3 * side * side) == (-39, -38, -37)
