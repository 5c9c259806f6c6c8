// A cut's plane, in the form that pictures need.
import ./grid { Component, Direction, Layer, Plane }
import ./vector { Vector, vector }

pub data Sheet { normal: Vector, offset: F64 }

// A picture of a face is green where the jade field is above this level, which is close to 0.
pub data Face { cut: Sheet, green_above: F64 }

pub fn Sheet.of(plane: Plane) -> Sheet {
  normal = vector(F64(plane.normal.x), F64(plane.normal.y), F64(plane.normal.z)) / F64(grid.unit)
  Sheet { normal, offset: F64(plane.layer) }
}

pub fn nearest_plane(normal: Vector, layer: Layer) -> Plane {
  direction = Direction { x: component(normal.x), y: component(normal.y), z: component(normal.z) }
  Plane { normal: direction, layer }
}

fn component(value: F64) -> Component {
  (value * F64(grid.unit)).round().to_int_clamped(-grid.unit, grid.unit)
}

pub fn Sheet.height_of(self, point: Vector) -> F64 { @normal.dot(point) - @offset }

pub fn Sheet.center(self) -> Vector { @normal * @offset }

// The directions that are right and up in a picture of the face.
pub fn Sheet.axes(self) -> (Vector, Vector) {
  upward = if @normal.y.abs() < 0.9 { vector(0.0, 1.0, 0.0) } else { vector(0.0, 0.0, 1.0) }
  right = upward.cross(@normal).normalize_or_zero()
  (right, @normal.cross(right).normalize_or_zero())
}

test "a sheet lies along the cells that its plane holds" {
  plane = nearest_plane(vector(0.6, -0.48, 0.64), 7)
  for index in 0..grid.cell_count by 101 {
    (x, y, z) = grid.position(index)
    height = Sheet.of(plane).height_of(vector(F64(x), F64(y), F64(z)))
    expect plane.holds(index) == (height.abs() < 0.5)
  }
}
