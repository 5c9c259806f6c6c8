// The buttons, drags and keys that turn the stone.
import json
import test_tabs { BrowserTab, css }
import ./playing { drag_stone, grab_stone, let_go, open_still }
import ./saves { Save }

with test_tabs

// The directions of the cuts that have been made, in the stone's own space.
fn normals(tab: BrowserTab) -> List<(Int, Int, Int)> {
  saved = json.decode<Save>(tab.stored(:local, tab.address().replace("/?stone=", "stone/")) else "")
  saved.progress.planes.map(
    plane => (Int(plane.normal.x), Int(plane.normal.y), Int(plane.normal.z))
  )
}

test "the two buttons set the cuts square to each other" {
  set_time_limit(120s)
  tab = open_still("/?stone=4")
  tab.click("Saw here")
  tab.click("Quarter turn")
  tab.click("Saw here")
  tab.click("Tip it over")
  tab.click("Saw here")
  expect normals(tab) == [(961, 0, 280), (-280, 0, 961), (0, 1001, 0)]
}

test "a drag or an arrow key brings the front of the stone round to that side" {
  set_time_limit(120s)
  tab = open_still("/?stone=4")
  drag_stone(tab, 100.0, 0.0)
  tab.click("Saw here")
  expect normals(tab)[0].2 > 600
  tab.click("New stone")
  tab.press_in(css("#stage"), "right")
  tab.click("Saw here")

  // The blade stands at 16.26 degrees, and the key adds 15.
  expect normals(tab) == [(856, 0, 519)]
}

// A browser's menu takes the release of the button that opened it, so the page never hears of that.
test "the stone doesn't follow the mouse after the browser's menu has opened over it" {
  set_time_limit(120s)
  tab = open_still("/?stone=4")
  grab_stone(tab)
  tab.fire_event(css("#stage"), "contextmenu")
  let_go(tab, 100.0, 40.0)
  tab.click("Saw here")
  expect normals(tab) == [(961, 0, 280)]
}
