// Keeps the stage's canvas up to date, with quick drafts while the stone moves and a sharp picture
// once it rests.
import browser
import worker
import ./bench
import ./canvas { show_pixels }
import ./game
import ./render { Rows }
import ./scene { Scene }

// Drafts are painted at the largest of these widths that the device keeps up with.
const draft_widths = [360, 450, 540, 630, 720, 900]

// A sharp picture is painted in parts, so that it can be given up when the stone moves again.
const sharp_parts = 4

const worker_count = 3

// When the browser's graphics restart, it hands the canvas back blank.
var is_wiped = false

pub fn keep_painted(element: HTMLCanvasElement) {
  element.on_contextrestored(_ => @is_wiped = true)
  var quality = 2
  loop {
    @is_wiped = false
    (shown, width, started) = (bench.shown, draft_widths[quality], Clock.monotonic())
    show_pixels(element, woven(await paint_part(shown, width, 0, 1), width), width)
    spent = Clock.monotonic() - started
    if spent > 36ms and quality > 0 { quality -= 1 }
    if spent < 22ms and quality < draft_widths.size - 1 { quality += 1 }

    // A pause of a few frames is only a gap between the pointer's moves.
    for _ in 0..4 {
      if bench.shown == shown { _ = await Window.next_frame() }
    }

    if await paint_sharp(element, shown) { await until bench.shown != shown or @is_wiped }
  }
}

// Returns false if the scene changed before the picture was done.
fn paint_sharp(element: HTMLCanvasElement, shown: Scene) -> Bool {
  width = if window.device_pixel_ratio * F64(Window.size().0) > 1600.0 { 1440 } else { 1080 }
  var shares = List<List<u8>>()
  for part in 0..sharp_parts {
    if bench.shown != shown { return false }
    shares.append(await paint_part(shown, width, part, sharp_parts))
  }

  show_pixels(element, woven(shares, width), width)
  true
}

// Shares one of a picture's parts among the workers, or paints it here if they can't be loaded.
fn paint_part(shown: Scene, width: Int, part: Int, parts: Int) -> List<List<u8>> {
  rough = game.rough
  jobs = List.filled_by(worker_count, place => {
    Rows { width, first: part * worker_count + place, stride: parts * worker_count }
  })

  await all_of(jobs, rows => {
    await worker.run(() => render.paint_rows(rough, shown, rows))
      else render.paint_rows(rough, shown, rows)
  })
}

// Takes a row from each share in turn.
fn woven(shares: [List<u8>], width: Int) -> List<u8> {
  var pixels = List<u8>()
  for start in 0..shares[0].size by 4 * width {
    for share in shares { pixels.extend(share[start..start + 4 * width]) }
  }

  pixels
}
