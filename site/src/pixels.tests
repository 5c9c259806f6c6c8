// How the tests tell jade from stone in a picture.

// Whether anyone would call a pixel green, going by how far its green is above its red.
pub fn is_green(red: Int, green: Int, margin: Int = 48) -> Bool { green > red + margin }

// Counts the pixels that are green, and those that are stone.
pub fn count_pixels(pixels: [u8]) -> (Int, Int) {
  var green = 0, solid = 0
  for pixel in pixels.chunks(4) {
    if pixel[3] < 128 { continue }
    solid += 1
    if is_green(pixel[0], pixel[1]) { green += 1 }
  }

  (green, solid)
}
