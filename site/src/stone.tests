import ./grid { Direction }
import ./samples { at_x, at_y, at_z, green_ended_block }

test "the whole is counted without the air round it" {
  expect green_ended_block().whole == Tally { green: 5 * 11 * 5, cells: 21 * 11 * 5 }
}

test "a face is one layer of cells" {
  block = green_ended_block()
  expect block.face(at_x(5)) == Tally { green: 0, cells: 55 }
  expect block.face(at_x(6)) == Tally { green: 55, cells: 55 }
  expect block.face(at_y(-5)) == Tally { green: 25, cells: 105 }
  expect block.face(at_z(2)) == Tally { green: 55, cells: 231 }
  expect block.face(at_x(11)) == Tally {}
}

test "a slanting face has the cells that are nearest to it" {
  // Within half a cell of this, x + y is 5 (with x from 0 to 10) or 6 (with x from 1 to 10).
  slanting = Plane { normal: Direction { x: 708, y: 708, z: 0 }, layer: 4 }
  expect green_ended_block().face(slanting) == Tally { green: (5 + 5) * 5, cells: (11 + 10) * 5 }
}
