import test_tabs { BrowserTab, css, wait }
import ./playing {
  boxed, estimate, open_still, other_link, read_all, read_face, saw_at, slice_like_a_loaf,
}

with test_tabs

test "three readings are weighed by their faces, and the estimate still starts empty" {
  set_time_limit(120s)
  tab = open_still("/?stone=4")
  slice_like_a_loaf(tab)
  expect boxed(tab) == ["", "", ""] and not tab.is_visible("Read all three faces, or none.")
  read_all(tab, [18, 32, 41])
  expect tab.texts(css(".combined")) == ["Your readings come to 30.0%."]
  expect tab.value("Percent green") == ""
}

test "one or two readings, or a mistake in a box, keep the rind on" {
  set_time_limit(120s)
  tab = open_still("/?stone=4")
  slice_like_a_loaf(tab)
  read_face(tab, 1, "18")
  estimate(tab, "26")
  expect tab.is_visible("Read all three faces, or none.") and tab.count(css(".bars")) == 0
  expect tab.is_focused("Your reading of cut 2")
  read_face(tab, 2, "12.5")
  read_face(tab, 3, "101")
  expect tab.texts(css(".cut-2 .mistake")) == ["Give a whole number from 0 to 100."]
  expect tab.texts(css(".cut-3 .mistake")) == ["Give a whole number from 0 to 100."]
  expect not tab.has_text(css(".cut-1"), "whole number") and boxed(tab) == ["18", "12.5", "101"]

  // No face has a reading now, so it's only the mistake that's in the way.
  for number in 1..=2 { read_face(tab, number, "") }
  estimate(tab, "26")
  expect tab.count(css(".bars")) == 0 and tab.is_focused("Your reading of cut 3")

  read_face(tab, 3, "")
  estimate(tab, "26%")
  expect tab.texts(css(".errors .amount")) == ["+4.6", "−4.1", "+0.5"]
  expect tab.is_visible("Eye and sampling both need work")
  for word in ["allowance", "slip", "your readings"] {
    expect not tab.screen().lower_ascii().contains(word)
  }
}

test "a mistake doesn't leave behind the number that it began with, or go on to another stone" {
  set_time_limit(120s)
  tab = open_still("/?stone=4")
  saw_at(tab, -20)
  for text in ["1", "10", "101"] { read_face(tab, 1, text) }
  other = open_still("/?stone=4")
  expect boxed(other) == [""] and boxed(tab) == ["101"]
  for text in ["7", ""] { read_face(other, 1, text) }
  expect boxed(tab) == [""]

  read_face(tab, 1, "lots")
  tab.click("New stone")
  saw_at(tab, 0)
  expect boxed(tab) == [""]
}

// The class and style of an element and of all that's in it, each with its place in the page.
fn styling(tab: BrowserTab, selector: Str) -> List<Text> {
  var found: List<Text> = []
  for name in ["class", "style"] {
    if tab.attribute(css(selector), name) is some(value) { found.push("{selector}: {value}") }
  }

  for child in 1..=tab.count(css("{selector} > *")) {
    found.append(styling(tab, "{selector} > :nth-child({child})"))
  }

  found
}

// The faces are 18.3%, 32.1% and 40.8% green. A test can't read colors, so test/hints.mjs does
// that.
test "until the estimate, a good reading is styled just like a bad one" {
  set_time_limit(240s)
  tab = open_still("/?stone=4")
  for place, (position, share) in [(-20, 18), (3, 32), (25, 41)] {
    saw_at(tab, position)
    read_face(tab, place + 1, "99")
    far_off = styling(tab, ".workshop")
    for percent in [0, share + 2, share] {
      read_face(tab, place + 1, "{percent}")
      expect styling(tab, ".workshop") == far_off
    }
  }
}

test "another tab's reading disturbs neither a cut that's lined up nor a half-typed estimate" {
  set_time_limit(120s)
  (tab, other) = (open_still("/?stone=4"), open_still("/?stone=4"))
  saw_at(tab, -20)
  tab.type("Slide the saw", "3")
  read_face(other, 1, "18")
  expect boxed(tab) == ["18"] and tab.value("Slide the saw") == "3"
  for position in [3, 25] { saw_at(tab, position) }
  tab.type("Percent green", "26")
  read_face(other, 2, "32")
  expect boxed(tab) == ["18", "32", ""] and tab.value("Percent green") == "26"
}

test "a reading that's being typed keeps the focus as the last cut ends" {
  set_time_limit(120s)
  tab = open_still("/?stone=4")
  for position in [-20, 3] { saw_at(tab, position) }
  tab.set_reduced_motion(false)
  tab.set_frame_rate(4)
  saw_at(tab, 25)
  read_face(tab, 2, "3")
  expect tab.is_visible("Sawing…") and boxed(tab) == ["", "3"]
  wait(2s)
  expect tab.is_visible("Dissolve the rind") and tab.is_focused("Your reading of cut 2")
}

test "on a phone, each face is beside its box, and a chart stays put as it's dragged" {
  set_time_limit(120s)
  tab = open_still("/?stone=4")
  (width, height) = each((320, 640), (390, 800), (844, 390))
  tab.resize(width, height)
  for place, position in [-20, 3, 25] {
    saw_at(tab, position)
    read_face(tab, place + 1, "30")
    face = tab.bounding_box(css(".cut-{place + 1} canvas"))
    box = tab.bounding_box("Your reading of cut {place + 1}")
    expect face.width >= 110.0 and face.x + face.width <= box.x
    expect face.y <= box.y and box.y + box.height <= face.y + face.height
    expect not tab.overflows_horizontally(css("html"))
  }

  estimate(tab, "26")
  expect not tab.overflows_horizontally(css("html"))
  last_card = tab.bounding_box(css(".cut-3"))
  expect tab.bounding_box(css(".legend")).y >= last_card.y + last_card.height + 10.0
  card = tab.bounding_box(css(".cut-1"))
  tab.type("Slices parallel to cut 1", "-10")
  expect tab.bounding_box(css(".cut-1")).height == card.height
}

test "a reading in wide digits counts, and stays as it was typed until a reload" {
  set_time_limit(120s)
  tab = open_still(other_link)
  for place, text in ["２１％", "25", "40"] { read_face(tab, place + 1, text) }
  expect tab.texts(css(".combined")) == ["Your readings come to 27.0%."]
  expect boxed(tab) == ["２１％", "25", "40"]
  tab.reload()
  expect boxed(tab) == ["21", "25", "40"]
  estimate(tab, "26")
  expect tab.texts(css(".panel h2, .coaching")) == [
    "A true eye, and fair cuts",
    "Try the same cuts on a few more stones, to see if they stay this fair.",
  ]
}
