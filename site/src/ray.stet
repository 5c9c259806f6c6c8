// Follows a line of sight into the boulder.
import ./boulder { Boulder, greatest_radius }
import ./sheet { Sheet }
import ./vector { Vector }

// The part of a line from `near` to `far` along it. `direction` has a length of 1.
pub data Ray { origin: Vector, direction: Vector, near: F64, far: F64 }

// Gives the part of a line that's near enough to the center to meet a boulder, if any is.
pub fn Ray.toward_boulder(origin: Vector, direction: Vector) -> Ray? {
  middle = -origin.dot(direction)
  half_squared = greatest_radius * greatest_radius - (origin + direction * middle).length_squared()
  if half_squared <= 0.0 { return none }
  Ray { origin, direction, near: middle - half_squared.sqrt(), far: middle + half_squared.sqrt() }
}

pub fn Ray.at(self, distance: F64) -> Vector { @origin + @direction * distance }

// The part of the ray that's behind a sheet, if any is.
pub fn Ray.behind(self, sheet: Sheet) -> Ray? {
  (height, climb) = (sheet.height_of(@origin), sheet.normal.dot(@direction))
  if climb == 0.0 {
    return if height < 0.0 { self } else { none }
  }

  crossing = -height / climb
  near = if climb < 0.0 { max(@near, crossing) } else { @near }
  far = if climb > 0.0 { min(@far, crossing) } else { @far }
  if near < far { Ray { ..self, near, far } } else { none }
}

// How far along the ray the boulder begins. Each step overshoots a little, and the surface is then
// found between the last two, which takes far fewer steps than creeping up on it.
pub fn Ray.meets(self, boulder: Boulder) -> F64? {
  var distance = @near, last_gap = 0.0, step = 0.0
  while distance - step < @far {
    gap = -boulder.depth.at(@at(distance))
    if gap < 0.0 {
      surface = distance - step * gap / (gap - last_gap)
      return if surface < @far { surface } else { none }
    }

    (last_gap, step) = (gap, 1.1 * gap + 1.0)
    distance += step
  }

  none
}
