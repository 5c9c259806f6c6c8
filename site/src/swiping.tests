// What a finger does to the sliders, on a phone whose page has to be scrolled.
import test_tabs { BrowserTab, css, open_blank_tab }
import ./playing { estimate, saw_at }

with test_tabs

const saw_slider = "Slide the saw"
const estimate_slider = "Slide to your estimate"
const second_chart = "Slices parallel to cut 2"

fn open_phone() -> BrowserTab {
  tab = open_blank_tab()
  tab.set_reduced_motion(true)
  tab.add_touch_screen()
  tab.resize(390, 750)
  tab.visit("/?stone=4")
  tab
}

// `along` is a fraction of the slider's width, and `across` and `down` are in pixels. Returns how
// far the page was scrolled.
fn swipe(tab: BrowserTab, slider: Str, along: F64, across: F64, down: F64) -> ignorable F64 {
  box = tab.bounding_box(slider)
  (x, y) = (along * box.width, box.height / 2.0)
  tab.finger_down(slider, x, y)
  top = tab.bounding_box(slider).y
  tab.finger_move(slider, x + across, y + down)
  tab.finger_up()
  top - tab.bounding_box(slider).y
}

fn swipe_up(tab: BrowserTab, slider: Str) -> ignorable F64 { swipe(tab, slider, 0.75, 0.0, -150.0) }

test "a swipe up leaves the saw, the estimate and a card as they were, and other touches don't" {
  set_time_limit(120s)
  tab = open_phone()
  tab.type(saw_slider, "3")
  swipe_up(tab, saw_slider)
  expect tab.value(saw_slider) == "3"

  for position in [-20, 3, 25] { saw_at(tab, position) }
  swipe_up(tab, estimate_slider)
  expect tab.value("Percent green") == ""
  tab.type("Percent green", "26")
  swipe_up(tab, estimate_slider)
  expect tab.value("Percent green") == "26" and tab.value(estimate_slider) == "26"
  tab.tap(estimate_slider)
  expect tab.value("Percent green") == "50" and tab.value(estimate_slider) == "50"
  swipe(tab, estimate_slider, 0.5, -80.0, 0.0)
  expect tab.value("Percent green") == "25" and tab.value(estimate_slider) == "25"

  estimate(tab, "26")
  expect swipe_up(tab, second_chart) > 100.0
  expect tab.texts(css(".cut-2 h3, .cut-2 .count")) == ["Cut 2", "32.1% 920 of 2,865 cells"]
  swipe(tab, second_chart, 0.5, -80.0, 0.0)
  expect tab.texts(css(".cut-2 h3")) == ["Beside cut 2"]
}
