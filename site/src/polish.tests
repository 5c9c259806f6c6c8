import ./boulder
import ./saw
import ./sheet
import ./vector { vector }

// Counts the pixels that anyone would call green, and those that are stone.
fn count_pixels(pixels: [u8]) -> (Int, Int) {
  var green = 0, solid = 0
  for pixel in pixels.chunks(4) {
    if pixel[3] < 128 { continue }
    solid += 1
    if Int(pixel[1]) > Int(pixel[0]) + 48 { green += 1 }
  }

  (green, solid)
}

test "a face's picture is as large and as green as its cells, so that a misreading is the player's" {
  rough = boulder.quarry(each(1, 2, 4, 6, 8))
  stone = rough.stone()
  for normal in [saw.axle, vector(0.0, 1.0, 0.0), vector(0.6, -0.48, 0.64)] {
    for layer in [-17, 0, 9] {
      plane = sheet.nearest_plane(normal, layer)
      face = stone.face(plane)

      // At this width, a cell is four pixels across.
      drawn = face_of(rough, Sheet.of(plane), face.share())
      expect drawn.green_above.abs() < 0.25
      (green, solid) = count_pixels(paint_face(rough, drawn, 312))
      expect (1000 * green / solid - face.share()).abs() <= 5
      expect (solid / 16 - face.cells).abs() <= face.cells / 50
    }
  }
}
