// Follows a line of sight into the boulder.
import ./boulder { Boulder, greatest_radius }
import ./vector { Vector }

// The part of a line from `near` to `far` along it. `direction` has a length of 1.
pub data Ray { origin: Vector, direction: Vector, near: F64, far: F64 }

// Gives the part of a line that's near enough to the center to meet a boulder, if any is.
pub fn Ray.toward_boulder(origin: Vector, direction: Vector) -> Ray? {
  middle = -origin.dot(direction)
  half_squared = greatest_radius * greatest_radius - (origin + direction * middle).length_squared()
  if half_squared <= 0.0 { return none }
  Ray { origin, direction, near: middle - half_squared.sqrt(), far: middle + half_squared.sqrt() }
}

pub fn Ray.at(self, distance: F64) -> Vector { @origin + @direction * distance }

// How far along the ray the boulder begins.
pub fn Ray.meets(self, boulder: Boulder) -> F64? {
  var distance = @near
  while distance < @far {
    gap = -boulder.depth.at(@at(distance))
    if gap < 0.06 { return distance + gap }
    distance += max(gap, 0.2)
  }

  none
}
