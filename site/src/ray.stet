// Follows a line of sight into the boulder.
import ./boulder { greatest_radius }
import ./field { Field }
import ./sheet { Sheet }
import ./vector { Vector }

// The part of a line from `near` to `far` along it. `direction` has a length of 1.
pub data Ray { origin: Vector, direction: Vector, near: F64, far: F64 }

// Gives the part of a line that's near enough to the center to meet a boulder, if any is.
pub fn Ray.toward_boulder(origin: Vector, direction: Vector) -> Ray? {
  middle = -origin.dot(direction)
  half_squared = greatest_radius * greatest_radius - (origin + direction * middle).length_squared()
  if half_squared <= 0.0 { return none }
  Ray { origin, direction, near: middle - half_squared.sqrt(), far: middle + half_squared.sqrt() }
}

pub fn Ray.at(self, distance: F64) -> Vector { @origin + @direction * distance }

// How far along its line the ray crosses a sheet, unless they're parallel.
pub fn Ray.crosses(self, sheet: Sheet) -> F64? {
  climb = sheet.normal.dot(@direction)
  if climb == 0.0 { none } else { -sheet.height_of(@origin) / climb }
}

// The part of the ray that's behind a sheet, if any is.
pub fn Ray.behind(self, sheet: Sheet) -> Ray? {
  crossing = @crosses(sheet) else return if sheet.height_of(@origin) < 0.0 { self } else { none }
  var part = copy self
  if sheet.normal.dot(@direction) < 0.0 {
    part.near = max(@near, crossing)
  } else {
    part.far = min(@far, crossing)
  }

  if part.near < part.far { part } else { none }
}

// How far along the ray a field first turns positive. Each step is `stride` times the gap that's
// left, and `overshoot` more. The surface is then found between the last two steps, which is much
// quicker than creeping up on it.
pub fn Ray.meets(self, field: Field, stride: F64, overshoot: F64) -> F64? {
  var distance = @near, last_gap = 0.0, step = 0.0
  while distance - step < @far {
    gap = -field.at(@at(distance))
    if gap < 0.0 {
      surface = distance - step * gap / (gap - last_gap)
      return if surface < @far { surface } else { none }
    }

    (last_gap, step) = (gap, stride * gap + overshoot)
    distance += step
  }

  none
}
