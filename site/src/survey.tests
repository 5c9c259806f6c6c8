import ./boulder
import ./samples { at_x, at_y, at_z, green_ended_block }

test "the cuts along a block go from its gray end to its green end" {
  cuts = cuts_along(green_ended_block(), at_x(0).normal)
  expect cuts.map(cut => cut.plane) == List.filled_by(21, place => at_x(place - 10))
  expect cuts.map(cut => cut.face.share()) == List.filled(16, 0) + List.filled(5, 1000)
}

test "the charts' top is the lowest multiple of 10% that holds every bar and the whole stone" {
  (green, truth, top) = each((400, 255, 400), (401, 255, 500), (200, 301, 400), (1000, 255, 1000))
  charts: List<List<Cut>> =
    [1, green, 2].map(count => [Cut { plane: at_x(0), face: Tally { green: count, cells: 1000 } }])
  expect shared_top(charts, truth) == top
}

test "a seller's cut is a real face, which flatters the stone" {
  stone = boulder.quarry(each(1, 2, 4, 6, 8)).stone()
  cut = sellers_cut(stone) else panic("a boulder has large faces")
  expect cut.face == stone.face(cut.plane) and cut.face.cells >= 1000
  expect cut.face.share() > stone.whole.share() + 50
  for other in cuts_along(stone, spread_direction(each(0, 11))) {
    expect other.face.cells < 1000 or other.face.share() <= cut.face.share()
  }
}

fn sampling_error(stone: Stone, planes: [Plane]) -> Int {
  faces = planes.map(plane => stone.face(plane))
  (1000 * faces.sum(face => face.green) / faces.sum(face => face.cells) - stone.whole.share()).abs()
}

test "the report's advice is sound: evenly spaced cuts beat three through the middle" {
  set_time_limit(120s)
  var spaced = 0, central = 0
  for number in 1..=16 {
    stone = boulder.quarry(number).stone()
    spaced += sampling_error(stone, [at_x(-22), at_x(0), at_x(22)])
    central += sampling_error(stone, [at_x(0), at_y(0), at_z(0)])
  }

  expect 3 * spaced < 2 * central
}

expect sellers_cut(green_ended_block()) is none
expect List.filled_by(directions_tried, spread_direction).all(normal => normal.is_unit())
