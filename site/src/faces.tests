import test_tabs { BrowserTab, css }
import ./attempt { Progress }
import ./grid { Direction }
import ./pixels { is_green }
import ./planting { open_saved }
import ./playing { drag_stone, estimate, open_still, read_all, saw_at, slice_like_a_loaf }
import ./tally { Tally }

with test_tabs

// Counts a face's picture at points that are spread evenly over it.
fn pictured(tab: BrowserTab, target: Str) -> Tally {
  size = tab.bounding_box(target).width - 4.0
  var green = 0, solid = 0
  for place in 0..233 {
    (across, down) = ((F64(place) + 0.5) / 233.0, (F64(place * 144 % 233) + 0.5) / 233.0)
    color = tab.color_at(target, 2.0 + across * size, 2.0 + down * size)
    solid += Int(color.a > 127)
    green += Int(color.a > 127 and is_green(color.r, color.g))
  }

  Tally { green, cells: solid }
}

// The green share of a face's picture in percent.
fn pictured_share(tab: BrowserTab, target: Str) -> Int {
  seen = pictured(tab, target)
  100 * seen.green / seen.cells
}

// Stone 7's three faces are 15%, 44% and 10% green.
test "each card has the picture of its own cut" {
  set_time_limit(120s)
  tab = open_still("/?stone=7")
  slice_like_a_loaf(tab)
  expect (pictured_share(tab, css(".cut-1 canvas")) - 15).abs() <= 4
  expect (pictured_share(tab, css(".cut-2 canvas")) - 44).abs() <= 4
  expect tab.count(css(".profile")) == 0

  estimate(tab, "28")
  tab.type("Slices parallel to cut 1", "3")
  expect (pictured_share(tab, css(".cut-1 canvas")) - 44).abs() <= 4

  // The seller's face is small, so fewer of the points fall on it.
  (words, _) = tab.texts(css(".sellers strong"))[0].cut('.')
  expect (pictured_share(tab, css(".sellers canvas")) - (words.to_int() else 0)).abs() <= 6
}

// This cut is almost a diagonal of the grid. It counts 32.7%, though the plane itself is 40% green.
test "a card is as green as its count, even where the cells and the plane differ most" {
  set_time_limit(120s)
  slanting = Plane { normal: Direction { x: 709, y: 707, z: -15 }, layer: -7 }
  tab = open_saved(Progress { number: 74, planes: [slanting] })
  expect (pictured_share(tab, css(".cut-1 canvas")) - 33).abs() <= 3
}

// The drag aims the saw along a diagonal of the grid, where some layers hold twice as many cells as
// their neighbors.
test "a player who reads the three cards rightly isn't told that her eye needs work" {
  set_time_limit(120s)
  tab = open_still("/?stone=58")
  drag_stone(tab, 0.1003 * tab.bounding_box(css("#stage")).width, 0.0)
  var seen = Tally {}
  for place, position in ["-29", "-24", "16"] {
    tab.type("Slide the saw", position)
    tab.click("Saw here")
    seen = seen.plus(pictured(tab, css(".cut-{place + 1} canvas")))
  }

  estimate(tab, "{(seen.share() + 5) / 10}")
  expect tab.texts(css(".panel h2")) == ["Your sampling needs the work"]
}

test "a chart has the other slices, and looking at them doesn't change the report" {
  set_time_limit(120s)
  tab = open_still("/?stone=4")
  slice_like_a_loaf(tab)
  estimate(tab, "28")
  expect tab.texts(css(".profile .top")) == ["50%", "50%", "50%"]
  expect (tab.attribute(css(".cut-1 .profile svg"), "viewBox") else "").ends_with(" 500")
  expect tab.attribute(css(".cut-1 .truth"), "y1") == "245"
  expect tab.attribute(css(".cut-1 .sawn"), "x") == "-20"
  expect tab.attribute(css(".cut-1 .sawn"), "height") == "183"

  // The cuts are parallel, so the third is in the first one's chart.
  expect tab.attribute(css(".cut-1 .slice[x='25']"), "y") == "92"
  tab.type("Slices parallel to cut 1", "25")
  expect tab.texts(css(".cut-1 h3")) == ["Beside cut 1"]
  expect tab.texts(css(".cut-1 .count")) == ["40.8% 664 of 1,626 cells"]
  expect tab.texts(css(".bars .amount")) == ["25.5%", "30.1%", "28.0%"]
  expect tab.attribute(css(".cut-1 .viewed"), "x") == "25"
  tab.click("Back to cut 1")
  expect tab.texts(css(".cut-1 .count")) == ["18.3% 359 of 1,958 cells"]

  // A slide is forgotten with its stone.
  tab.type("Slices parallel to cut 2", "10")
  tab.click("Next stone")
  slice_like_a_loaf(tab)
  estimate(tab, "28")
  expect tab.texts(css(".face h3")) == ["Cut 1", "Cut 2", "Cut 3"]
}

// Across its width, stone 4 has no slice that's over 40% green.
test "charts in different directions have the same top" {
  set_time_limit(120s)
  tab = open_still("/?stone=4")
  saw_at(tab, 0)
  tab.click("Quarter turn")
  for position in [0, 15] { saw_at(tab, position) }
  estimate(tab, "28")
  expect tab.texts(css(".profile .top")) == ["50%", "50%", "50%"]
  expect tab.bounding_boxes(css(".profile")).all(chart => chart.height >= 120.0)
}

test "a chart slides out to the stone's very ends, where a card has no slip" {
  set_time_limit(120s)
  tab = open_still("/?stone=4")
  slice_like_a_loaf(tab)
  read_all(tab, [18, 32, 41])
  estimate(tab, "26")
  expect tab.texts(css(".cut-1 .slip strong")) == ["−0.3"]
  for (key, count) in [("home", "0.0% 0 of 164 cells"), ("end", "0.0% 0 of 129 cells")] {
    tab.press_in("Slices parallel to cut 1", key)
    expect tab.texts(css(".cut-1 h3, .cut-1 .count")) == ["Beside cut 1", count]
    expect tab.count(css(".cut-1 .slip strong")) == 0
    expect tab.texts(css(".panel .total .amount")) == ["+0.5"]
  }
}
