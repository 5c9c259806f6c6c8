import ./boulder
import ./samples { at_x, green_ended_block }

test "the cuts along a block go from its gray end to its green end" {
  cuts = cuts_along(green_ended_block(), at_x(0).normal)
  expect cuts.map(cut => cut.plane) == List.filled_by(21, place => at_x(place - 10))
  expect cuts.map(cut => cut.face.share()) == List.filled(16, 0) + List.filled(5, 1000)
}

test "a seller's cut is a real face, which flatters the stone" {
  stone = boulder.quarry(each(1, 2, 4, 6, 8)).stone()
  cut = sellers_cut(stone) else panic("a boulder has large faces")
  expect cut.face == stone.face(cut.plane) and cut.face.cells >= 1000
  expect cut.face.share() > stone.whole.share() + 50
}

expect sellers_cut(green_ended_block()) is none
