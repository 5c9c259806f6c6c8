import extra/space { Quat }
import ./boulder { StoneNumber }
import ./grid { Direction, Plane }
import ./pixels { count_pixels, is_green }
import ./polish
import ./saw { Saw }
import ./scene { Opening, Turn, rolled }
import ./sheet { Face, Sheet }

const width = 414

fn picture(rough: Boulder, shown: Scene) -> List<u8> {
  paint_rows(rough, shown, Rows { width, first: 0, stride: 1 })
}

// The column of the solid pixel in a row that scores best.
fn column_of(pixels: [u8], row: Int, score: fn([u8]) -> Int) -> Int? {
  List.filled_by(width, column => column).max_by(column => {
    pixel = pixels[4 * (row * width + column)..][..4]
    if pixel[3] == 255 { score(pixel) } else { -999 }
  })
}

test "a cut goes just where the saw's line showed, however the stone is turned" {
  rough = boulder.quarry(4)
  turn = rolled(Quat.identity(), each(0.0, 0.9, -2.3), 0.6)
  position: saw.Position = each(-14, 14)
  aimed = picture(rough, Scene { turn, saw: Saw { position, plunge: none } })
  sawn = picture(rough, Scene { turn, kerfs: [Sheet.of(saw.plane(turn, position))] })
  for row in [110, 140, 170] {
    white = column_of(aimed, row, pixel => Int(pixel[2])) else 0
    blue = column_of(sawn, row, pixel => Int(pixel[2]) - Int(pixel[0])) else 0
    expect (white - blue).abs() <= 1 and (white < width / 2) == (position < 0)
  }
}

test "an opened stone shows the cut's green on both of its halves" {
  rough = boulder.quarry(7)
  turn = rolled(Quat.identity(), each(0.0, 2.0), 1.1)
  plane = saw.plane(turn, each(-6, 12))
  counted = rough.stone().face(plane)
  opening = Opening { face: polish.face_of(rough, Sheet.of(plane), counted.share()), amount: 1.0 }
  var green = [0, 0]
  for place, pixel in picture(rough, Scene { turn: opening.turn_from(turn), opening }).chunks(4) {
    if is_green(pixel[0], pixel[1]) { green[2 * (place % width) / width] += 1 }
  }

  // A cell covers (3 / 1.1)² pixels, less 5% because each half stops short of facing the viewer.
  for pixel_count in green {
    expect (F64(pixel_count) / 7.06 / F64(counted.green)).is_near(1.0, 0.03)
  }
}

fn green_pixels(pixels: [u8]) -> F64 { F64(count_pixels(pixels).0) }

// Near a diagonal of the grid, matching the count moves the edge of the green a long way.
test "an opened stone is as green as its card, even where the edge has been moved" {
  rough = boulder.quarry(74)
  plane = Plane { normal: Direction { x: 709, y: 707, z: -15 }, layer: -7 }
  face = polish.face_of(rough, Sheet.of(plane), rough.stone().face(plane).share())
  opening = Opening { face, amount: 1.0 }
  staged = picture(rough, Scene { turn: opening.turn_from(Quat.identity()), opening })

  // A cell covers 7.06 pixels of each half, and 29 of the card.
  carded = green_pixels(polish.paint_face(rough, face)) / 29.0
  expect (green_pixels(staged) / (2.0 * 7.06) / carded).is_near(1.0, 0.03)
}

test "no green shows through the rind of an unopened stone, from any side" {
  rough = boulder.quarry(each(1, 3, 4, 5, 7, 8))
  for (across, down) in [(0.0, 0.0), (3.1, 0.0), (1.6, 0.0), (-1.6, 0.0), (0.0, 1.6), (0.0, -1.6)] {
    turn = rolled(Quat.identity(), across, down)
    var solid = 0
    for pixel in picture(rough, Scene { turn }).chunks(4) {
      solid += Int(pixel[3] == 255)
      expect not is_green(pixel[0], pixel[1])
    }

    expect solid > 15_000
  }
}

// Whether any of the stone reaches the edge of the stage, where the rest of it would be cut off.
fn touches_the_edge(rough: Boulder, turn: Turn, position: saw.Position) -> Bool {
  face = Face { cut: Sheet.of(saw.plane(turn, position)), green_above: 0.0 }
  opening = Opening { face, amount: 1.0 }
  shown = Scene { turn: opening.turn_from(turn), opening }
  rows = paint_rows(rough, shown, Rows { width: 138, first: 0, stride: 1 })
  for place, pixel in rows.chunks(4) {
    if pixel[3] > 0 and (place % 138 is 0 | 137 or place / 138 is 0 | 91) { return true }
  }

  false
}

test "a stone that's opened near its end isn't cropped, as if it had been cut again" {
  expect not touches_the_edge(boulder.quarry(4), Quat.identity(), 25)
}

test "any stone stays on the stage, wherever it's opened" (
  number: StoneNumber,
  across: i8,
  down: i8,
  position: saw.Position,
) {
  set_time_limit(300s)
  turn = rolled(Quat.identity(), F64(across) / 40.0, F64(down) / 40.0)
  expect not touches_the_edge(boulder.quarry(number), turn, position)
}
