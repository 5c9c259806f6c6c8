import browser

// Resizes a canvas to a picture that has four bytes for each pixel, and shows it there.
pub fn show_pixels(canvas: HTMLCanvasElement, pixels: [u8], width: Int) {
  picture = ImageData(Uint8ClampedArray(pixels), width)
  if canvas.width != width {
    canvas.width = width
    canvas.height = picture.height
  }

  pen = canvas.get_context("2d") else return
  pen.put_image_data(picture, 0, 0)
}
