// The canvas that shows the stone, and the gestures that turn it.
import browser
import extra/gestures
import ./bench
import ./painter

pub view Stage() {
  var pointers = gestures.Pointers.new()

  <canvas
    id="stage"
    tabindex="0"
    role="img"
    aria-label="The stone. Drag it or use the arrow keys to turn it."
    on.mount={await painter.keep_painted(element)}
    on.pointerdown={if event.button == 0 { @pointers.press(event) }}
    on.pointermove={
      if @pointers.move(event) is some(motion) {
        bench.roll(motion.dx * 5.0 / event.width, motion.dy * 5.0 / event.width)
      }
    }
    on.pointerup={@pointers.lift(event)}
    on.pointercancel={@pointers.cancel(event)}
    // Ctrl and the main button can open the browser's menu too, which then takes the release.
    on.contextmenu={if not event.touch { @pointers = gestures.Pointers.new() }}
    on.keydown={turn_by_key(event)}
  ></canvas>
}

fn turn_by_key(event: KeyEvent) {
  step = 15.0.to_radians()
  match event.key {
    "ArrowLeft" => bench.roll(-step, 0.0)
    "ArrowRight" => bench.roll(step, 0.0)
    "ArrowUp" => bench.roll(0.0, -step)
    "ArrowDown" => bench.roll(0.0, step)
    else => return
  }

  event.prevent_default()
}
