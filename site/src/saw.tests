import extra/space { Quat }
import ./scene { rolled }

test "however the stone is turned, the saw's direction is one that the rules allow" (
  drags: List<(i16, i16)>,
) {
  var turn: Turn = Quat.identity()
  for (across, down) in drags {
    turn = rolled(turn, F64(across) / 100.0, F64(down) / 100.0)
    expect plane(turn, 0).normal.is_unit()
  }
}

// Rounding changes the length most near a diagonal, where all three errors can point the same way.
test "so is every direction near a diagonal" {
  for x in 0..200 {
    for y in 0..200 {
      slant = vector(0.99 + F64(x) / 10_000.0, 0.99 + F64(y) / 10_000.0, -1.0).normalize_or_zero()
      expect sheet.nearest_plane(slant, 0).normal.is_unit()
    }
  }
}
