import ./grid { Direction }
import ./samples { at_x, at_y, at_z, large_block, readings_of }
import ./stone { Cell }

test "the faces are weighed by their size, and compared with the whole" {
  var round = Round(large_block())
  for plane in [at_x(8), at_y(0), at_z(0)] { round.saw(plane) }
  expect round.exposed() == Tally { green: 341 + 55 + 155, cells: 341 + 231 + 651 }
  expect round.report() is none
  expect round.commit(40)

  // 551 of 1,223 is 45.1%, and 5 of 21 is 23.8%. The mean of the faces' shares would be 49.2%.
  expect round.report() == some(Report { estimate: 40, faces: 451, truth: 238 })
}

test "a cut that would be wasted is refused, and costs nothing" {
  var round = Round(large_block())
  round.saw(at_x(3))
  expect round.saw(at_x(3)) fails Refusal.already_cut
  expect round.saw(at_x(3).flipped()) fails Refusal.already_cut
  expect round.saw(at_x(11)) fails Refusal.face_too_small
  expect round.cuts.size == 1
}

test "a face of 199 cells is refused, and one of 200 is cut" {
  // The grid's first cells all lie in its lowest layer.
  size = each(199, 200)
  cells = List.filled(size, Cell.rock) + List.filled(grid.cell_count - size, Cell.air)
  var round = Round(Stone(cells))
  if size == 199 {
    expect round.saw(at_z(-40)) fails Refusal.face_too_small
  } else {
    round.saw(at_z(-40))
    expect round.exposed().cells == 200
  }
}

test "a direction that's too short or too long is refused, since its face isn't a cell thick" {
  var round = Round(large_block())
  (x, y, z) = each((0, 0, 0), (1, 0, 0), (0, 0, -999), (1001, 45, 0), (1001, -1001, 1001))
  normal = Direction { x, y, z }
  expect round.saw(Plane { normal, layer: 0 }) fails Refusal.not_a_plane
  expect round.cuts.is_empty()
}

test "there are three cuts and then one estimate" {
  var round = Round(large_block())
  round.saw(at_x(0))
  round.saw(at_x(1))
  expect not round.commit(10)
  round.saw(at_x(2))
  expect round.saw(at_x(3)) fails Refusal.no_cuts_left
  expect round.commit(0) and not round.commit(24)
  expect round.report() == some(Report { estimate: 0, faces: 0, truth: 238 })
}

test "only cut faces are read, all or none, and the estimate fixes the readings" {
  var round = Round(large_block())
  round.saw(at_x(8))
  round.read(readings_of([90, 20, 30]))
  expect round.readings == readings_of([90])
  for plane in [at_y(0), at_z(0)] { round.saw(plane) }
  expect not round.commit(40) and round.combined_reading() is none
  round.read(readings_of([90, none, 30]))
  expect not round.commit(40) and round.combined_reading() is none

  // 90% of 341, 20% of 231 and 30% of 651 are 548.4 of 1,223 cells.
  round.read(readings_of([90, 20, 30]))
  expect round.combined_reading() == 448 and round.commit(40)
  round.read(readings_of([100, 24, 24]))
  faces = round.report()?.readings else panic("the faces were read")
  expect faces.map(face => face.slip()) == [-100, -38, 62]
}
