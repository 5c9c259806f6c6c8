// The cube of cells that a stone lies in, and the planes that slice it. It's all in whole numbers,
// so whether a cell is on a face never depends on rounding.
import json { Json }

// Each coordinate runs from -reach to reach.
pub const reach = 40
pub const side = 2 * reach + 1
pub const cell_count = side * side * side

pub type Coordinate = Int where -reach <= it <= reach

pub fn position(index: Size) -> (Coordinate, Coordinate, Coordinate) {
  (index % side - reach, index / side % side - reach, index / (side * side) % side - reach)
}

// A direction is about this long. The number is odd so that no cell lies halfway between layers.
pub const unit = 1001

pub type Component = Int where -unit <= it <= unit
pub data Direction { x: Component, y: Component, z: Component }
pub Direction is Json

// A direction divides the cube into layers that are one cell thick. Layer 0 holds the center.
pub const last_layer = 3 * reach
pub type Layer = Int where -last_layer <= it <= last_layer

pub fn Direction.layer_of(self, index: Size) -> Layer {
  (x, y, z) = position(index)
  (@x * x + @y * y + @z * z + unit / 2).floor_div(unit)
}

// A saw cut, which lays bare one layer of cells.
pub data Plane { normal: Direction, layer: Layer }
pub Plane is Json

pub fn Plane.holds(self, index: Size) -> Bool { @normal.layer_of(index) == @layer }

// The same plane, as it's seen from the other side.
pub fn Plane.flipped(self) -> Plane {
  Plane { normal: Direction { x: -@normal.x, y: -@normal.y, z: -@normal.z }, layer: -@layer }
}

// A plane holds just the cells whose centers are within half a cell of it.
pub proof fn planes_hold_the_nearest_cells(plane: Plane, index: Size) {
  spec place = position(index)
  spec along = plane.normal.x * place.0 + plane.normal.y * place.1 + plane.normal.z * place.2
  claim plane.holds(index) == (-unit < 2 * (along - plane.layer * unit) < unit)
  claim plane.holds(index) == plane.flipped().holds(index)
}

expect position(0) == (-40, -40, -40) and position(cell_count / 2) == (0, 0, 0)
expect position(1 + 2 * side + 3 * side * side) == (-39, -38, -37)
