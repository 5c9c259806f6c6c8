// The canvas that shows the stone, and the gestures that turn it.
import browser
import worker
import extra/gestures
import ./bench
import ./game
import ./render { Band }
import ./scene { Scene }

// The picture is painted in bands, each on a core of its own.
const band_count = 3

// While the stone moves, it's painted at the largest of these widths that the device keeps up with.
const draft_widths = [360, 450, 540, 720, 900]
const sharp_width = 1440

pub view Stage() {
  var pointers = gestures.Pointers.new()

  <canvas
    id="stage"
    width="1440"
    height="960"
    tabindex="0"
    role="img"
    aria-label="The stone. Drag it or use the arrow keys to turn it."
    on.mount={await keep_painted(element)}
    on.pointerdown={@pointers.press(event)}
    on.pointermove={
      if @pointers.move(event) is some(motion) {
        bench.roll(motion.dx * 5.0 / event.width, motion.dy * 5.0 / event.width)
      }
    }
    on.pointerup={@pointers.lift(event)}
    on.pointercancel={@pointers.cancel(event)}
    on.keydown={turn_by_key(event)}
  ></canvas>
}

fn turn_by_key(event: KeyEvent) {
  step = 15.0.to_radians()
  match event.key {
    "ArrowLeft" => bench.roll(-step, 0.0)
    "ArrowRight" => bench.roll(step, 0.0)
    "ArrowUp" => bench.roll(0.0, -step)
    "ArrowDown" => bench.roll(0.0, step)
    else => return
  }

  event.prevent_default()
}

// Paints drafts for as long as the scene keeps changing, and then one sharp picture.
fn keep_painted(canvas: HTMLCanvasElement) {
  pen = canvas.get_context("2d") else return
  var quality = 2
  loop {
    (number, shown) = (game.number, bench.shown)
    started = Clock.monotonic()
    await paint(pen, shown, draft_widths[quality])
    spent = Clock.monotonic() - started
    if spent > 32ms and quality > 0 { quality -= 1 }
    if spent < 14ms and quality < draft_widths.size - 1 { quality += 1 }

    for _ in 0..4 {
      if (game.number, bench.shown) == (number, shown) { _ = await Window.next_frame() }
    }

    if (game.number, bench.shown) != (number, shown) { continue }
    await paint(pen, shown, sharp_width)
    await until (game.number, bench.shown) != (number, shown)
  }
}

fn paint(pen: CanvasRenderingContext2D, shown: Scene, width: Int) {
  height = width * 2 / 3
  rows = height / band_count
  rough = game.rough
  bands = await all_of(List.filled_by(band_count, place => place * rows), top => {
    band = Band { width, top, rows }
    await worker.run(() => render.paint_band(rough, shown, band))
      else render.paint_band(rough, shown, band)
  })

  sheet = OffscreenCanvas(width, height)
  sheet_pen = sheet.get_context("2d") else return
  for place, pixels in bands {
    sheet_pen.put_image_data(ImageData(Uint8ClampedArray(pixels), width), 0, place * rows)
  }

  pen.clear_rect(0, 0, pen.canvas.width, pen.canvas.height)
  pen.draw_image(sheet, 0, 0, pen.canvas.width, pen.canvas.height)
}
