import test_tabs { BrowserTab, css, open_tab, wait }
import ./playing {
  drag_stone, estimate, green_places, looks_like_rind, open_still, read_face, saw_at,
  slice_like_a_loaf, stage_color,
}

with test_tabs

test "a dull stone is drawn, which a drag turns" {
  set_time_limit(120s)
  tab = open_tab("/?stone=4")
  wait(1s)
  expect tab.is_visible("Stone no. 4")
  before = stage_color(tab, 0.4, 0.5)
  expect looks_like_rind(before)
  expect stage_color(tab, 0.05, 0.5).a == 0

  drag_stone(tab, 100.0, 40.0)
  wait(1s)
  after = stage_color(tab, 0.4, 0.5)
  expect after != before

  // The stone stays put once it has been let go.
  tab.point_at(css("#stage"), 100.0, 100.0)
  wait(1s)
  expect stage_color(tab, 0.4, 0.5) == after
}

test "a cut shows its face, and one that would be wasted is explained" {
  set_time_limit(120s)
  tab = open_still("/?stone=4")
  tab.click("Saw here")
  expect tab.count(css(".face canvas")) == 1 and tab.is_visible("Cut 2 of 3")
  tab.click("Line up the next cut")
  tab.click("Saw here")
  expect tab.has_text(css(".refusal"), "You've already cut there.")
  tab.click("Quarter turn")
  expect not tab.has_text(css(".refusal"), "already")
  tab.type("Slide the saw", "-32")
  tab.click("Saw here")
  expect tab.has_text(css(".refusal"), "barely touch")
  expect tab.count(css(".face canvas")) == 1
}

test "a cut that only grazes the rind is refused at no cost" {
  set_time_limit(120s)
  tab = open_still("/?stone=98")
  for key in ["down", "right", "right"] { tab.press_in(css("#stage"), key) }
  saw_at(tab, -31)
  expect tab.texts(css(".refusal"))
    == ["The saw would barely touch the stone there. Slide it nearer to the middle."]
  expect tab.is_visible("Cut 1 of 3")
  for position in [-30, 0, 15] { saw_at(tab, position) }
  estimate(tab, "28")
  expect tab.texts(css(".cut-1 .count")) == ["0.0% 0 of 461 cells"]
}

test "a cut is known again from its other side, and after a full turn" {
  set_time_limit(120s)
  tab = open_still("/?stone=4")
  tab.press_in(css("#stage"), "up")
  tab.type("Slide the saw", "9")
  tab.click("Saw here")
  for position in ["-9", "9"] {
    for _ in 0..2 { tab.click("Quarter turn") }
    tab.type("Slide the saw", position)
    tab.click("Saw here")
    expect tab.has_text(css(".refusal"), "You've already cut there.")
  }
}

test "the stone is clamped while it's sawn, and then opens until it's touched" {
  set_time_limit(120s)
  tab = open_tab("/?stone=4")
  tab.set_frame_rate(5)
  tab.double_click("Saw here")
  expect tab.is_visible("Sawing…") and tab.count(css(".face canvas")) == 0
  expect tab.is_disabled("Slide the saw") and tab.is_disabled("Quarter turn")
  tab.press_in(css("#stage"), "left")
  wait(4s)
  expect tab.count(css(".face canvas")) == 1
  expect stage_color(tab, 0.15, 0.5).a == 255 and stage_color(tab, 0.85, 0.5).a == 255

  // The key didn't turn the stone, so the saw is still in the first cut.
  tab.type("Slide the saw", "1")
  tab.type("Slide the saw", "0")
  wait(2s)
  expect stage_color(tab, 0.15, 0.5).a == 0
  tab.click("Saw here")
  expect tab.has_text(css(".refusal"), "You've already cut there.")
  tab.click("Look closer at cut 1")
  wait(2s)
  expect stage_color(tab, 0.15, 0.5).a == 255
}

test "the jade is hidden until there's an estimate, and then the rind dissolves" {
  set_time_limit(120s)
  tab = open_still("/?stone=4")
  slice_like_a_loaf(tab)
  tab.click("Look closer at cut 3")
  wait(1s)
  expect green_places(tab) == 0
  estimate(tab, "28")
  wait(1s)
  expect green_places(tab) >= 5
}

// Stone 2 is 13% green and stone 5 is 49%, and they differ in size and habit.
test "until the estimate, the page's words are the same whatever is in the stone" {
  set_time_limit(120s)
  is_read = each(false, true)
  (poor, rich) = (open_still("/?stone=2"), open_still("/?stone=5"))
  for place, position in ["-20", "3", "25"] {
    expect words(poor) == words(rich)
    for tab in [poor, rich] {
      tab.type("Slide the saw", position)
      tab.click("Saw here")
      if is_read { read_face(tab, place + 1, "13") }
    }
  }

  expect words(poor) == words(rich) and poor.is_visible("Dissolve the rind")
  for tab in [poor, rich] { estimate(tab, "28") }
  expect words(poor) != words(rich)
}

// All that the page says, apart from which stone it is.
fn words(tab: BrowserTab) -> Text {
  tab.screen().replace(tab.texts(css(".stone-number"))[0], "").replace(tab.address(), "")
}

test "a stone that's put aside as its rind dissolves doesn't bare the next" {
  set_time_limit(120s)
  tab = open_still("/?stone=4")
  slice_like_a_loaf(tab)
  tab.set_reduced_motion(false)
  tab.set_frame_rate(2)
  estimate(tab, "28")
  wait(4s)
  expect green_places(tab) > 0 and tab.count(css(".sellers")) == 0
  tab.click("Next stone")
  wait(4s)
  expect green_places(tab) == 0 and stage_color(tab, 0.5, 0.5).a == 255
  expect tab.count(css(".sellers")) == 0
}

test "the help opens and closes without disturbing the stone" {
  set_time_limit(120s)
  tab = open_still("/?stone=4")
  tab.click("Saw here")
  tab.click("How it works")
  expect tab.has_text(css(".help"), "The two errors always add up to your miss")
  expect tab.texts(css(".help strong")) == ["Sampling error", "Reading error", "Eye", "Allowance"]
  expect tab.has_text(css(".help"), "press Copy a link to these cuts on your report")
  tab.press("escape")
  expect tab.count(css(".help")) == 0 and tab.is_visible("Cut 2 of 3")
}

test "every screen fits a phone, where a finger turns the stone" {
  set_time_limit(120s)
  tab = open_still("/?stone=4")
  tab.resize(360, 740)
  tab.click("Saw here")
  tab.finger_down(css("#stage"), 100.0, 100.0)
  tab.finger_move(css("#stage"), 160.0, 110.0)
  tab.cancel_touch()
  tab.click("Saw here")
  expect tab.is_visible("Cut 3 of 3") and not tab.overflows_horizontally(css("html"))
  tab.click("Tip it over")
  tab.click("Saw here")
  expect not tab.overflows_horizontally(css("html"))
  estimate(tab, "28")
  expect not tab.overflows_horizontally(css("html"))
  expect tab.bounding_box(css("#stage")).y >= -1.0
  tab.click("Ledger")
  expect tab.bounding_box(css(".ledger")).width <= 360.0
}

test "a cut leaves a line of its own color round the stone" {
  set_time_limit(120s)
  tab = open_still("/?stone=4")
  tab.click("Saw here")
  tab.type("Slide the saw", "20")
  wait(1s)
  row = List.filled_by(40, step => stage_color(tab, 0.41 + 0.0015 * F64(step), 0.5))
  expect row.any(color => color.b > color.r + 50)
}

test "random clicking never breaks the page, at any stage of a stone" {
  set_time_limit(180s)
  tab = open_still("/?stone=4")
  if each(false, true) {
    slice_like_a_loaf(tab)
    estimate(tab, "28")
  }

  tab.run_random_steps(30)
}

test "a double click doesn't also press the button that appears under it" {
  set_time_limit(120s)
  tab = open_still("/?stone=4")
  slice_like_a_loaf(tab)
  tab.type("Percent green", "28")
  tab.double_click("Dissolve the rind")
  expect tab.count(css(".bars")) == 1
  tab.double_click("Next stone")
  expect tab.is_visible("Cut 1 of 3")

  tab.click("Saw here")
  tab.type("Slide the saw", "12")
  tab.click("Look closer at cut 1")
  tab.double_click("Line up the next cut")
  expect tab.is_visible("Cut 2 of 3")
}
