// What the browser keeps of a stone, and what happens when it won't, or when a save is damaged.
import test_tabs { BrowserTab, css, wait }
import extra/space { Quat }
import ./figures { shares_and_errors, unread_entry, unread_figures }
import ./grid { Direction, Plane }
import ./ledger { Entry }
import ./planting { copy_save, open_saved }
import ./playing {
  clear_ledger, estimate, green_places, ledger_cells, open_still, saw_at, slice_like_a_loaf,
}
import ./samples { at_x, readings_of, stone_4_read }

with test_tabs

test "a reload neither loses a cut nor gives one back" {
  set_time_limit(120s)
  tab = open_still("/?stone=4")
  slice_like_a_loaf(tab)
  tab.reload()
  expect tab.count(css(".face canvas")) == 3
  estimate(tab, "28")
  tab.reload()
  expect tab.texts(css(".bars .amount")) == ["25.5%", "30.1%", "28.0%"]

  // Those cuts belong to that stone alone.
  tab.visit("/?stone=5")
  expect tab.is_visible("Cut 1 of 3")
}

test "a reload in the middle of a later stone's cut doesn't give it back" {
  set_time_limit(120s)
  tab = open_still("/?stone=4")
  slice_like_a_loaf(tab)
  tab.click("New stone")
  named = tab.address()
  tab.set_reduced_motion(false)
  tab.set_frame_rate(4)
  tab.click("Saw here")
  expect tab.is_visible("Sawing…")
  tab.reload()
  expect tab.address() == named and tab.is_visible("Cut 2 of 3")
}

// Cuts stone 4 twice and stone 5 once, and then finishes stone 4 in a new tab.
fn play_two_stones() -> BrowserTab {
  first = open_still("/?stone=4")
  for position in [-20, 3] { saw_at(first, position) }
  first.visit("/?stone=5")
  saw_at(first, 0)
  first.close()

  tab = open_still("/?stone=4")
  expect tab.is_visible("Cut 3 of 3") and tab.count(css(".face canvas")) == 2
  saw_at(tab, 25)
  estimate(tab, "30")
  tab
}

test "a stone keeps its cuts while another is cut, and in a new tab" {
  set_time_limit(120s)
  tab = play_two_stones()
  expect shares_and_errors(tab) == unread_figures and ledger_cells(tab) == unread_entry
  tab.visit("/?stone=5")
  expect tab.is_visible("Cut 2 of 3")
}

test "a finished stone is tried again as practice, even after the ledger is cleared" {
  set_time_limit(240s)
  first = play_two_stones()
  tab = open_still("/?stone=4")
  wait(1s)
  expect shares_and_errors(tab) == unread_figures
    and not tab.is_visible("Practice")
    and green_places(tab) > 0
  tab.click("Try this stone again")
  wait(1s)
  for shown in [tab, first] {
    expect shown.is_visible("Cut 1 of 3") and shown.is_visible("Practice")
    expect green_places(shown) == 0
  }

  first.close()
  saw_at(tab, -10)
  tab.reload()
  expect tab.is_visible("Cut 2 of 3") and tab.is_visible("Practice")
  for position in [12, 25] { saw_at(tab, position) }
  estimate(tab, "26")
  expect shares_and_errors(tab) == ["25.5%", "27.0%", "26.0%", "+1.5", "−1.0", "+0.5"]
  expect tab.is_visible("Practice") and ledger_cells(tab) == unread_entry

  clear_ledger(tab)
  tab.click("Try this stone again")
  slice_like_a_loaf(tab)
  estimate(tab, "25")
  expect tab.is_visible("Practice") and ledger_cells(tab).is_empty()
  tab.visit("/?stone=5")
  expect tab.is_visible("Cut 2 of 3") and not tab.is_visible("Practice")
}

test "a report that's out of date can't restart a try that another tab has begun" {
  set_time_limit(120s)
  tab = play_two_stones()
  elsewhere = open_still("/?stone=4", browser: "other")
  copy_save(tab, elsewhere)
  elsewhere.click("Try this stone again")
  saw_at(elsewhere, 7)
  copy_save(elsewhere, tab, is_heard: false)
  tab.click("Try this stone again")
  expect tab.is_visible("Cut 2 of 3")
}

test "a browser that won't store anything plays to the report, and says why it isn't entered" {
  set_time_limit(120s)
  tab = open_still("/?stone=4")
  tab.set_storage_full(true)
  slice_like_a_loaf(tab)
  expect tab.has_text(css(".unsaved"), "couldn't be saved")
  estimate(tab, "30")
  expect shares_and_errors(tab) == unread_figures and ledger_cells(tab).is_empty()
}

test "a save that failed is made good by the next" {
  set_time_limit(120s)
  tab = open_still("/?stone=4")
  saw_at(tab, -20)
  tab.set_storage_full(true)
  for position in [3, 25] { saw_at(tab, position) }
  tab.set_storage_full(false)
  estimate(tab, "30")
  expect tab.count(css(".unsaved")) == 0
  tab.reload()
  expect shares_and_errors(tab) == unread_figures and ledger_cells(tab) == unread_entry
}

test "a stone whose save is damaged can still be played" {
  set_time_limit(120s)
  tab = open_still("/?stone=4")
  no_plane = `{"normal":{"x":0,"y":0,"z":0},"layer":0}`
  damaged = each(
    "jade",
    `{"number":5}`,
    `{"number":4,"estimate":9}`,
    `{"number":4,"planes":[` + no_plane + "]}",
  )
  tab.store(:local, "stone/4", `{"progress":` + damaged + "}")
  tab.reload()
  slice_like_a_loaf(tab)
  estimate(tab, "30")
  expect shares_and_errors(tab) == unread_figures
}

test "saved moves that were edited by hand can't break the rules" {
  set_time_limit(120s)
  forged = [at_x(0), at_x(0), at_x(5), at_x(9)]
  tab = open_saved(Progress { number: 4, planes: forged, estimate: 25 })
  expect tab.is_visible("Cut 2 of 3") and tab.count(css(".bars")) == 0
}

test "a saved cut with no direction, which would bare the whole stone, isn't made" {
  set_time_limit(120s)
  forged = [at_x(7), Plane { normal: Direction { x: 0, y: 0, z: 0 }, layer: 0 }]
  tab = open_saved(Progress { number: 4, planes: forged })
  expect tab.is_visible("Cut 2 of 3") and tab.count(css(".face canvas")) == 1
}

// Chromium keeps 5,242,880 characters for a site.
test "there's room for 10,000 stones that were turned and read, and for their entries" {
  tilted = Direction { x: -692, y: -187, z: -699 }
  progress = Progress {
    number: 12_345,
    planes: [-20, -10, 15].map(layer => Plane { normal: tilted, layer }),
    estimate: 26,
    readings: readings_of([18, 32, 41]),
  }

  turn = scene.rolled(scene.rolled(Quat.identity(), -0.7, -1.1), 0.9, 0.2)
  saved = json.encode(Save { progress, turn })
  entry = json.encode(Entry { stone: 12_345, report: stone_4_read([18, 32, 41], estimate: 26) })
  expect 10_000 * (key_of(12_345).size + saved.size + entry.size + 1) < 5_242_880
}
