// The grid has a grain. Along a diagonal, or another simple slope, its cells line up in sheets, and
// some layers catch more of those than others. A face would then count for more or less than its
// size, and the report would blame the player's eye. So the saw steers clear of the grain.
import math { pi }
import ./grid { Direction, Plane, last_layer, side }
import ./sheet { Sheet }
import ./vector { golden_angle }

// The direction itself if its layers are even, and otherwise one close by whose layers are.
pub fn steer_clear(aimed: Direction) -> Direction {
  require aimed.is_unit()

  // A plane has to give the same cut from both of its sides.
  if (aimed.x, aimed.y, aimed.z) < (0, 0, 0) { return opposite(steer_clear(opposite(aimed))) }

  center = Sheet.of(Plane { normal: aimed, layer: 0 })
  (right, up) = center.axes()
  var tried = aimed, step = 0.0
  while not has_even_layers(tried) {
    // Steps of the golden angle spiral outward, and leave no gaps.
    step += 1.0
    (away, angle) = (0.005 * step.sqrt(), golden_angle * step)
    nudged = center.normal + (right * angle.cos() + up * angle.sin()) * away
    tried = sheet.nearest_plane(nudged.normalize_or_zero(), 0).normal
  }

  tried
}

fn opposite(normal: Direction) -> Direction { Plane { normal, layer: 0 }.flipped().normal }

// A direction is tried on a ball that's about as large as a stone, whose slices' areas are known.
const ball_radius = 30

// The slices beyond this one are too small to judge by.
const last_judged = 27

const unevenness_allowed = 0.03

fn has_even_layers(normal: Direction) -> Bool {
  var counts = List.filled(2 * last_layer + 1, 0)
  for z in -ball_radius..=ball_radius {
    for y in -ball_radius..=ball_radius {
      row_middle = grid.cell_count / 2 + side * (y + side * z)
      for x in -ball_radius..=ball_radius {
        if x * x + y * y + z * z > ball_radius * ball_radius { continue }
        counts[normal.layer_of(row_middle + x) + last_layer] += 1
      }
    }
  }

  for layer in 0..=last_judged {
    area = pi * F64(ball_radius * ball_radius - layer * layer)
    if (F64(counts[layer + last_layer]) - area).abs() > unevenness_allowed * area { return false }
  }

  true
}
