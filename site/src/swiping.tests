// What a finger does to the sliders, on a phone whose page has to be scrolled.
import random
import test_tabs { BrowserTab, css, open_blank_tab, wait }
import ./playing { estimate, saw_at }

with test_tabs

const saw_slider = "Slide the saw"
const estimate_slider = "Slide to your estimate"
const second_chart = "Slices parallel to cut 2"

fn open_phone() -> BrowserTab {
  tab = open_blank_tab()
  tab.set_reduced_motion(true)
  tab.add_touch_screen()
  tab.resize(390, 750)
  tab.visit("/?stone=4")
  tab
}

// `along` is a fraction of the slider's width, and `across` and `down` are in pixels. Returns how
// far the page was scrolled.
fn swipe(tab: BrowserTab, slider: Str, along: F64, across: F64, down: F64) -> ignorable F64 {
  box = tab.bounding_box(slider)
  (x, y) = (along * box.width, box.height / 2.0)
  tab.finger_down(slider, x, y)
  top = tab.bounding_box(slider).y
  tab.finger_move(slider, x + across, y + down)
  tab.finger_up()
  top - tab.bounding_box(slider).y
}

fn swipe_up(tab: BrowserTab, slider: Str) -> ignorable F64 { swipe(tab, slider, 0.75, 0.0, -150.0) }

test "a swipe up leaves the saw, the estimate and a card as they were, and other touches don't" {
  set_time_limit(120s)
  tab = open_phone()
  tab.type(saw_slider, "3")
  swipe_up(tab, saw_slider)
  expect tab.value(saw_slider) == "3"

  for position in [-20, 3, 25] { saw_at(tab, position) }
  swipe_up(tab, estimate_slider)
  expect tab.value("Percent green") == ""
  tab.type("Percent green", "26")
  swipe_up(tab, estimate_slider)
  expect tab.value("Percent green") == "26" and tab.value(estimate_slider) == "26"
  tab.tap(estimate_slider)
  expect tab.value("Percent green") == "50" and tab.value(estimate_slider) == "50"
  swipe(tab, estimate_slider, 0.5, -80.0, 0.0)
  expect tab.value("Percent green") == "25" and tab.value(estimate_slider) == "25"

  estimate(tab, "26")
  expect tab.value("Slices parallel to cut 1") == "-20"
  expect swipe_up(tab, second_chart) > 100.0
  expect tab.texts(css(".cut-2 h3, .cut-2 .count")) == ["Cut 2", "32.1% 920 of 2,865 cells"]
  swipe(tab, second_chart, 0.5, -80.0, 0.0)
  expect tab.texts(css(".cut-2 h3")) == ["Beside cut 2"]
}

// Swipes up and down from anywhere on each slider, at any slant that scrolls. `sliders` has to name
// all that the page has, so that a new one can't be left out.
fn expect_swipes_change_nothing(tab: BrowserTab, sliders: [Str]) {
  expect tab.count(css("input[type=range]")) == sliders.size
  var rng = random.new(1)
  wait(1s)
  before = (tab.screen(), sliders.map(slider => tab.value(slider)))
  for slider in sliders {
    for down in [-150.0, 80.0, -30.0, 30.0] {
      swipe(tab, slider, 0.1 + 0.8 * rng.float(), (rng.float() - 0.5) * down, down)
      expect (tab.screen(), sliders.map(other => tab.value(other))) == before
    }
  }
}

test "no swipe up or down from any slider changes anything, at any stage of a stone" {
  set_time_limit(180s)
  tab = open_phone()
  expect_swipes_change_nothing(tab, [saw_slider])

  // Even a saw that was moved and put back would close the face, or take the refusal away.
  saw_at(tab, 3)
  expect tab.is_visible("Line up the next cut")
  expect_swipes_change_nothing(tab, [saw_slider])
  for label in ["Line up the next cut", "Saw here"] { tab.click(label) }
  expect tab.has_text(css(".refusal"), "already")
  expect_swipes_change_nothing(tab, [saw_slider])

  for position in [-20, 25] { saw_at(tab, position) }
  for text in ["", "lots", "26%"] {
    tab.type("Percent green", text)
    expect_swipes_change_nothing(tab, [estimate_slider])
  }

  tab.click("Dissolve the rind")
  tab.type(second_chart, "10")
  tab.click("Look closer at cut 1")
  expect_swipes_change_nothing(tab, [
    "Slices parallel to cut 1",
    second_chart,
    "Slices parallel to cut 3",
  ])
}

test "after a swipe, the keys and the mouse still move a slider, and a drag shows as it goes" {
  set_time_limit(120s)
  tab = open_phone()
  swipe_up(tab, saw_slider)
  tab.press_in(saw_slider, "right")
  expect tab.value(saw_slider) == "1"

  for position in [-20, 3, 25] { saw_at(tab, position) }
  swipe_up(tab, estimate_slider)
  box = tab.bounding_box(estimate_slider)
  tab.point_at(estimate_slider, box.width / 2.0, box.height / 2.0)
  tab.pointer_down()
  expect tab.value("Percent green") == "50"
  tab.point_at(estimate_slider, box.width - 1.0, box.height / 2.0)
  tab.pointer_up()
  expect tab.value("Percent green") == "100"

  tab.finger_down(estimate_slider, box.width / 2.0, box.height / 2.0)
  tab.finger_move(estimate_slider, 1.0, box.height / 2.0)
  expect tab.value("Percent green") == "0"
  tab.finger_up()
}
