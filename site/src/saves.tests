import test_tabs { BrowserTab, css, wait }
import extra/space { Quat }
import ./figures { shares_and_errors, unread_entry, unread_figures }
import ./grid { Direction, Plane }
import ./ledger { Entry }
import ./planting { copy_save }
import ./playing {
  clear_ledger, estimate, green_places, ledger_cells, open_still, saw_at, slice_like_a_loaf,
}
import ./samples { readings_of, stone_4_read }

with test_tabs

// Cuts stone 4 twice and stone 5 once, and then finishes stone 4 in a new tab.
fn play_two_stones() -> BrowserTab {
  first = open_still("/?stone=4")
  for position in [-20, 3] { saw_at(first, position) }
  first.visit("/?stone=5")
  saw_at(first, 0)
  first.close()

  tab = open_still("/?stone=4")
  expect tab.is_visible("Cut 3 of 3") and tab.count(css(".face canvas")) == 2
  saw_at(tab, 25)
  estimate(tab, "30")
  tab
}

test "a stone keeps its cuts while another is cut, and in a new tab" {
  set_time_limit(120s)
  tab = play_two_stones()
  expect shares_and_errors(tab) == unread_figures and ledger_cells(tab) == unread_entry
  tab.visit("/?stone=5")
  expect tab.is_visible("Cut 2 of 3")
}

test "a finished stone is tried again as practice, even after the ledger is cleared" {
  set_time_limit(240s)
  first = play_two_stones()
  tab = open_still("/?stone=4")
  wait(1s)
  expect shares_and_errors(tab) == unread_figures
    and not tab.is_visible("Practice")
    and green_places(tab) > 0
  tab.click("Try this stone again")
  wait(1s)
  for shown in [tab, first] {
    expect shown.is_visible("Cut 1 of 3") and shown.is_visible("Practice")
    expect green_places(shown) == 0
  }

  first.close()
  saw_at(tab, -10)
  tab.reload()
  expect tab.is_visible("Cut 2 of 3") and tab.is_visible("Practice")
  for position in [12, 25] { saw_at(tab, position) }
  estimate(tab, "26")
  expect shares_and_errors(tab) == ["25.5%", "27.0%", "26.0%", "+1.5", "−1.0", "+0.5"]
  expect tab.is_visible("Practice") and ledger_cells(tab) == unread_entry

  clear_ledger(tab)
  tab.click("Try this stone again")
  slice_like_a_loaf(tab)
  estimate(tab, "25")
  expect tab.is_visible("Practice") and ledger_cells(tab).is_empty()
  tab.visit("/?stone=5")
  expect tab.is_visible("Cut 2 of 3") and not tab.is_visible("Practice")
}

test "a report that's out of date can't restart a try that another tab has begun" {
  set_time_limit(120s)
  tab = play_two_stones()
  elsewhere = open_still("/?stone=4", browser: "other")
  copy_save(tab, elsewhere)
  elsewhere.click("Try this stone again")
  saw_at(elsewhere, 7)
  copy_save(elsewhere, tab, is_heard: false)
  tab.click("Try this stone again")
  expect tab.is_visible("Cut 2 of 3")
}

test "two tabs share a stone's three cuts and its estimate" {
  set_time_limit(120s)
  (first, second) = (open_still("/?stone=4"), open_still("/?stone=4"))
  saw_at(first, -20)
  saw_at(second, 3)
  saw_at(first, 25)
  for tab in [first, second] {
    expect tab.count(css(".face canvas")) == 3 and tab.is_visible("Dissolve the rind")
  }

  estimate(second, "30")
  for tab in [first, second] {
    expect shares_and_errors(tab) == unread_figures and ledger_cells(tab) == unread_entry
    expect tab.texts(css(".count strong")) == ["18.3%", "32.1%", "40.8%"]
  }
}

test "a tab on another stone doesn't disturb a cut that's lined up" {
  set_time_limit(120s)
  (tab, other) = (open_still("/?stone=4"), open_still("/?stone=5"))
  saw_at(tab, -20)
  tab.type("Slide the saw", "3")
  shown = tab.screen()
  slice_like_a_loaf(other)
  estimate(other, "30")
  expect tab.screen() == shown
}

const old_ledger = `{"entries":[{"stone":4,"report":{"estimate":30,"faces":301,"truth":255}}]}`

test "a stone in an old ledger is practice, even once that's cleared" {
  set_time_limit(120s)
  tab = open_still("/?stone=4")
  expect not tab.is_visible("Practice")
  tab.store(:local, "ledger", old_ledger)
  expect tab.is_visible("Practice")
  tab.reload()
  expect tab.is_visible("Cut 1 of 3") and tab.is_visible("Practice")
  expect ledger_cells(tab) == unread_entry
  tab.visit("/?stone=5")
  clear_ledger(tab)
  tab.visit("/?stone=4")
  slice_like_a_loaf(tab)
  estimate(tab, "26")
  expect tab.is_visible("Practice") and ledger_cells(tab).is_empty()
}

test "a tab's old save is taken up just if nothing is kept for its stone" {
  set_time_limit(120s)
  tab = open_still("/?stone=4")
  is_kept = each(false, true)
  if is_kept {
    for position in [3, 25] { saw_at(tab, position) }
  }

  tab.store(
    :session,
    "progress",
    `{"number":4,"planes":[{"normal":{"x":961,"y":0,"z":280},"layer":-20}]}`,
  )
  tab.visit("/?stone=5")
  tab.close()
  expect open_still("/?stone=4").is_visible(if is_kept { "Cut 3 of 3" } else { "Cut 2 of 3" })
}

test "a browser that won't store anything plays to the report, and says why it isn't entered" {
  set_time_limit(120s)
  tab = open_still("/?stone=4")
  tab.set_storage_full(true)
  slice_like_a_loaf(tab)
  expect tab.has_text(css(".unsaved"), "couldn't be saved")
  estimate(tab, "30")
  expect shares_and_errors(tab) == unread_figures and ledger_cells(tab).is_empty()
}

test "a save that failed is made good by the next" {
  set_time_limit(120s)
  tab = open_still("/?stone=4")
  saw_at(tab, -20)
  tab.set_storage_full(true)
  for position in [3, 25] { saw_at(tab, position) }
  tab.set_storage_full(false)
  estimate(tab, "30")
  expect tab.count(css(".unsaved")) == 0
  tab.reload()
  expect shares_and_errors(tab) == unread_figures and ledger_cells(tab) == unread_entry
}

test "a stone whose save is damaged can still be played" {
  set_time_limit(120s)
  tab = open_still("/?stone=4")
  no_plane = `{"normal":{"x":0,"y":0,"z":0},"layer":0}`
  damaged = each(
    "jade",
    `{"number":5}`,
    `{"number":4,"estimate":9}`,
    `{"number":4,"planes":[` + no_plane + "]}",
  )
  tab.store(:local, "stone/4", `{"progress":` + damaged + "}")
  tab.reload()
  slice_like_a_loaf(tab)
  estimate(tab, "30")
  expect shares_and_errors(tab) == unread_figures
}

// Chromium keeps 5,242,880 characters for a site.
test "there's room for 10,000 stones that were turned and read, and for their entries" {
  tilted = Direction { x: -692, y: -187, z: -699 }
  progress = Progress {
    number: 12_345,
    planes: [-20, -10, 15].map(layer => Plane { normal: tilted, layer }),
    estimate: 26,
    readings: readings_of([18, 32, 41]),
  }

  turn = scene.rolled(scene.rolled(Quat.identity(), -0.7, -1.1), 0.9, 0.2)
  saved = json.encode(Save { progress, turn })
  entry = json.encode(Entry { stone: 12_345, report: stone_4_read([18, 32, 41], estimate: 26) })
  expect 10_000 * (key_of(12_345).size + saved.size + entry.size + 1) < 5_242_880
}
