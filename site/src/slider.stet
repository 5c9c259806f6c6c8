// A slider that a scrolling finger leaves alone. Chromium moves its own as soon as a finger lands,
// so this one waits until the touch turns out to be a tap or a sideways drag.
import browser

// A finger has to go this many pixels to show which way it's going. A browser waits a little
// longer.
const slop = 6.0

// `wanted` is where the browser would have put the thumb by now.
data Landing { x: F64, y: F64, can_be_tap: Bool, wanted: Int? = none }

// The mouse, the keys and a finger that's dragging sideways all move the thumb freely.
type Grip = free | landed(Landing) | scrolling

pub view Slider(value: Int, on.slide: Int, ...input) {
  var grip = Grip.free

  fn land(event: TouchEvent) {
    finger = event.changed_touches[0]

    // A touch can't be canceled if it lands on a page that's still scrolling, and stops it.
    @grip =
      :landed(Landing { x: finger.client_x, y: finger.client_y, can_be_tap: event.cancelable })
  }

  fn move(event: TouchEvent) {
    :landed(landing) = @grip else return
    finger = event.changed_touches[0]
    (across, down) = ((finger.client_x - landing.x).abs(), (finger.client_y - landing.y).abs())
    if max(across, down) < slop { return }
    @grip = if down > across { :scrolling } else { :free }
    if @grip == :free and landing.wanted is some(wanted) { on.slide(wanted) }
  }

  fn lift() {
    if @grip is :landed(landing) and landing.can_be_tap and landing.wanted is some(wanted) {
      on.slide(wanted)
    }

    @grip = :free
  }

  fn listen(element: HTMLInputElement) {
    element.on_touchstart(event => land(event), passive: false)
    element.on_touchmove(event => move(event), passive: true)
    element.on_touchend(_ => lift())
    element.on_touchcancel(_ => @grip = :free)
    element.on_pointercancel(_ => if @grip is :landed(_) { @grip = :scrolling })
    element.on_input(_ => {
      wanted = element.value.to_int() else panic("a slider has a whole number")
      if @grip == :free { return on.slide(wanted) }
      if edit @grip is :landed(landing) { landing.wanted = wanted }

      // The browser has moved the thumb already. `value` hasn't changed, so no redraw would put it
      // back.
      element.value = "{value}"
    })
  }

  <input type="range" value={value} on.mount={listen(element)} .../>
}
