import json
import test_tabs { BrowserTab, css, wait }
import ./planting { open_saved, plant_save }
import ./playing {
  drag_stone, estimate, grab_stone, ledger_cells, let_go, looks_like_rind, open_still, saw_at,
  slice_like_a_loaf, stage_color, stage_colors,
}
import ./samples { at_x }
import ./tally { percent_text }

with test_tabs

test "a reload neither loses a cut nor gives one back" {
  set_time_limit(120s)
  tab = open_still("/?stone=4")
  slice_like_a_loaf(tab)
  tab.reload()
  expect tab.count(css(".face canvas")) == 3
  estimate(tab, "28")
  tab.reload()
  expect tab.texts(css(".bars .amount")) == ["25.5%", "30.1%", "28.0%"]

  // Those cuts belong to that stone alone.
  tab.visit("/?stone=5")
  expect tab.is_visible("Cut 1 of 3")
}

test "a reload in the middle of a later stone's cut doesn't give it back" {
  set_time_limit(120s)
  tab = open_still("/?stone=4")
  slice_like_a_loaf(tab)
  tab.click("New stone")
  named = tab.address()
  tab.set_reduced_motion(false)
  tab.set_frame_rate(4)
  tab.click("Saw here")
  expect tab.is_visible("Sawing…")
  tab.reload()
  expect tab.address() == named and tab.is_visible("Cut 2 of 3")
}

test "a save is read as it was first written, so that an update loses no cuts" {
  set_time_limit(120s)
  tab = open_still("/?stone=4")
  cuts = [-20, 3, 25].map(layer => `{"normal":{"x":961,"y":0,"z":280},"layer":` + "{layer}}")
  tab.store(:session, "progress", `{"number":4,"estimate":28,"planes":[` + cuts.join(",") + "]}")
  tab.reload()
  expect tab.texts(css(".bars .amount")) == ["25.5%", "30.1%", "28.0%"]
}

// The save of a page that allowed smaller faces. After Down, Right and Right, stone 98 has one of
// 67 cells at -31.
fn old_save_of_98(layers: [Int], estimate: Str = "null") -> Text {
  cuts = layers.map(layer => `{"normal":{"x":692,"y":187,"z":699},"layer":` + "{layer}}")
  `{"number":98,"estimate":` + estimate + `,"planes":[` + cuts.join(",") + "]}"
}

test "an old save resumes just before a cut that's now too small" {
  set_time_limit(120s)
  tab = open_still("/?stone=98")
  tab.store(:session, "progress", old_save_of_98([0, -31]))
  tab.reload()
  expect tab.is_visible("Cut 2 of 3") and tab.count(css(".face canvas")) == 1
}

// An old save is taken up by other code than today's, so it's forged in the same two ways.
test "an old save that was edited by hand can't break the rules either" {
  set_time_limit(120s)
  tab = open_still("/?stone=4")
  repeated = [0, 0, 5, 9].map(layer => `{"normal":{"x":1001,"y":0,"z":0},"layer":` + "{layer}}")
  no_plane = `{"normal":{"x":0,"y":0,"z":0},"layer":0}`
  forged = each(
    `{"number":4,"estimate":25,"planes":[` + repeated.join(",") + "]}",
    `{"number":4,"planes":[{"normal":{"x":1001,"y":0,"z":0},"layer":7},` + no_plane + "]}",
  )
  tab.store(:session, "progress", forged)
  tab.reload()
  expect tab.is_visible("Cut 2 of 3")
  expect tab.count(css(".face canvas")) == 1 and tab.count(css(".bars")) == 0
}

test "a page that missed the end of its round gives no move back" {
  set_time_limit(120s)
  tab = open_still("/?stone=4")
  made = each(1, 3)
  plant_save(tab, first_moves(made))
  plant_save(tab, first_moves(4), is_heard: false)
  if made == 1 { saw_at(tab, 5) } else { estimate(tab, "60") }
  expect tab.texts(css(".bars .reading .amount")) == ["28.0%"]
  tab.reload()
  expect tab.texts(css(".bars .reading .amount")) == ["28.0%"]
}

// The first few of a round's four moves.
fn first_moves(count: Int) -> Progress {
  three = [at_x(-9), at_x(2), at_x(17)]
  Progress {
    number: 4,
    planes: three[..min(count, 3)].list(),
    estimate: if count == 4 { 28 } else { none },
  }
}

test "a page whose save has moved on shows what a reload would, whatever it had reached" {
  set_time_limit(300s)
  made = each(0..4)
  tab = open_saved(first_moves(made))
  plant_save(tab, first_moves(each(made + 1..5)))
  wait(1s)
  shown = tab.screen()
  tab.reload()
  wait(1s)
  expect shown == tab.screen()
}

test "neither an earlier save nor another stone's changes an open page" {
  set_time_limit(120s)
  tab = open_saved(first_moves(2))
  shown = tab.screen()
  for other in [first_moves(1), Progress { ..first_moves(4), number: 5 }] {
    plant_save(tab, other)
    expect tab.screen() == shown and tab.is_visible("Cut 3 of 3")
  }
}

test "if two tabs cut at the same moment, both cuts are spent" {
  set_time_limit(120s)
  tab = open_still("/?stone=4")
  saw_at(tab, 5)
  plant_save(tab, first_moves(1))
  expect tab.is_visible("Cut 3 of 3") and not tab.is_visible("Practice")
  expect open_still("/?stone=4").is_visible("Cut 3 of 3")
}

test "an address that names no stone is given one" {
  set_time_limit(120s)
  tab = open_still(each("/", "/?stone=0", "/?stone=jade"))
  named = tab.address().strip_prefix("/?stone=") else ""
  expect StoneNumber.of(named.to_int() else 0) is not none
  expect tab.is_visible("Stone no. {named}")
}

test "the address still names the stone after going back over a fragment" {
  set_time_limit(120s)
  tab = open_still("/?stone=4")
  tab.visit("/?stone=4#top")
  tab.click("New stone")
  for _ in 0..2 {
    tab.back()
    expect tab.texts(css(".stone-number")) == ["Stone no. 4"] and tab.address() == "/?stone=4"
  }
}

test "the next stone starts afresh, with its rind on" {
  set_time_limit(120s)
  tab = open_still("/?stone=4")
  slice_like_a_loaf(tab)
  estimate(tab, "28")
  tab.click("Next stone")
  wait(1s)
  expect tab.address() != "/?stone=4" and tab.is_visible("Cut 1 of 3")
  expect tab.value("Slide the saw") == "0" and tab.count(css(".face canvas")) == 0
  expect looks_like_rind(stage_color(tab, 0.4, 0.5))
  slice_like_a_loaf(tab)
  expect tab.value("Percent green") == ""
}

test "a later stone is drawn, counted and entered as the one that its number names" {
  set_time_limit(120s)
  tab = open_still("/?stone=4")
  first_rind = stage_colors(tab)
  if each(false, true) {
    slice_like_a_loaf(tab)
    estimate(tab, "28")
    tab.click("Next stone")
  } else {
    tab.click("New stone")
  }

  digits = tab.address().strip_prefix("/?stone=") else ""
  named = StoneNumber.of(digits.to_int() else 0) else panic("the address names a stone")
  expect tab.is_visible("Stone no. {named}")
  friend = open_still(tab.address(), browser: "friend")
  expect stage_colors(tab) == stage_colors(friend) and stage_colors(tab) != first_rind

  for player in [tab, friend] {
    slice_like_a_loaf(player)
    estimate(player, "28")
  }

  counted = boulder.quarry(named).stone().whole
  expect tab.texts(css(".step"))
    == ["{counted.green.with_commas()} of {counted.cells.with_commas()} cells are green"]
  expect tab.texts(css(".count")) == friend.texts(css(".count"))
  expect tab.texts(css(".sellers strong")) == friend.texts(css(".sellers strong"))
  expect stage_colors(tab) == stage_colors(friend)
  expect ledger_cells(tab)[..2] == ["No. {named}", percent_text(counted.share())]
}

test "a stone that's put aside in the middle of a cut leaves nothing on the next" {
  set_time_limit(120s)
  tab = open_still("/?stone=4")
  tab.set_reduced_motion(false)
  tab.set_frame_rate(4)
  tab.click("Saw here")
  wait(600ms)
  tab.click("New stone")
  wait(3s)
  expect tab.is_visible("Cut 1 of 3") and tab.is_enabled("Saw here")
  expect stage_color(tab, 0.15, 0.5).a == 0
}

test "saved moves that were edited by hand can't break the rules" {
  set_time_limit(120s)
  forged = [at_x(0), at_x(0), at_x(5), at_x(9)]
  tab = open_saved(Progress { number: 4, planes: forged, estimate: 25 })
  expect tab.is_visible("Cut 2 of 3") and tab.count(css(".bars")) == 0
}

test "a saved cut with no direction, which would bare the whole stone, isn't made" {
  set_time_limit(120s)
  forged = [at_x(7), Plane { normal: Direction { x: 0, y: 0, z: 0 }, layer: 0 }]
  tab = open_saved(Progress { number: 4, planes: forged })
  expect tab.is_visible("Cut 2 of 3") and tab.count(css(".face canvas")) == 1
}

test "random clicking never breaks the page, at any stage of a stone" {
  set_time_limit(180s)
  tab = open_still("/?stone=4")
  if each(false, true) {
    slice_like_a_loaf(tab)
    estimate(tab, "28")
  }

  tab.run_random_steps(30)
}

test "a double click doesn't also press the button that appears under it" {
  set_time_limit(120s)
  tab = open_still("/?stone=4")
  slice_like_a_loaf(tab)
  tab.type("Percent green", "28")
  tab.double_click("Dissolve the rind")
  expect tab.count(css(".bars")) == 1
  tab.double_click("Next stone")
  expect tab.is_visible("Cut 1 of 3")

  tab.click("Saw here")
  tab.type("Slide the saw", "12")
  tab.click("Look closer at cut 1")
  tab.double_click("Line up the next cut")
  expect tab.is_visible("Cut 2 of 3")
}

// The directions of the cuts that have been made, in the stone's own space.
fn normals(tab: BrowserTab) -> List<(Int, Int, Int)> {
  saved = json.decode<Save>(tab.stored(:local, tab.address().replace("/?stone=", "stone/")) else "")
  saved.progress.planes.map(
    plane => (Int(plane.normal.x), Int(plane.normal.y), Int(plane.normal.z))
  )
}

test "the two buttons set the cuts square to each other" {
  set_time_limit(120s)
  tab = open_still("/?stone=4")
  tab.click("Saw here")
  tab.click("Quarter turn")
  tab.click("Saw here")
  tab.click("Tip it over")
  tab.click("Saw here")
  expect normals(tab) == [(961, 0, 280), (-280, 0, 961), (0, 1001, 0)]
}

test "a drag or an arrow key brings the front of the stone round to that side" {
  set_time_limit(120s)
  tab = open_still("/?stone=4")
  drag_stone(tab, 100.0, 0.0)
  tab.click("Saw here")
  expect normals(tab)[0].2 > 600
  tab.click("New stone")
  tab.press_in(css("#stage"), "right")
  tab.click("Saw here")

  // The blade stands at 16.26 degrees, and the key adds 15.
  expect normals(tab) == [(856, 0, 519)]
}

// A browser's menu takes the release of the button that opened it, so the page never hears of that.
test "the stone doesn't follow the mouse after the browser's menu has opened over it" {
  set_time_limit(120s)
  tab = open_still("/?stone=4")
  grab_stone(tab)
  tab.fire_event(css("#stage"), "contextmenu")
  let_go(tab, 100.0, 40.0)
  tab.click("Saw here")
  expect normals(tab) == [(961, 0, 280)]
}
