// What earlier versions of the page saved. It's written out as text, so that it can't follow a
// change to today's types.
import test_tabs { css }
import ./figures { errors_and_slips, read_entry, read_figures, unread_entry }
import ./playing {
  clear_ledger, estimate, ledger_cells, open_still, read_all, saw_at, slice_like_a_loaf,
}

with test_tabs

test "a save is read as it was first written, so that an update loses no cuts" {
  set_time_limit(120s)
  tab = open_still("/?stone=4")
  cuts = [-20, 3, 25].map(layer => `{"normal":{"x":961,"y":0,"z":280},"layer":` + "{layer}}")
  tab.store(:session, "progress", `{"number":4,"estimate":28,"planes":[` + cuts.join(",") + "]}")
  tab.reload()
  expect tab.texts(css(".bars .amount")) == ["25.5%", "30.1%", "28.0%"]
}

// The save of a page that allowed smaller faces. After Down, Right and Right, stone 98 has one of
// 67 cells at -31.
fn old_save_of_98(layers: [Int], estimate: Str = "null") -> Text {
  cuts = layers.map(layer => `{"normal":{"x":692,"y":187,"z":699},"layer":` + "{layer}}")
  `{"number":98,"estimate":` + estimate + `,"planes":[` + cuts.join(",") + "]}"
}

test "an old save resumes just before a cut that's now too small" {
  set_time_limit(120s)
  tab = open_still("/?stone=98")
  tab.store(:session, "progress", old_save_of_98([0, -31]))
  tab.reload()
  expect tab.is_visible("Cut 2 of 3") and tab.count(css(".face canvas")) == 1
}

// An old save is taken up by other code than today's, so it's forged in the same two ways.
test "an old save that was edited by hand can't break the rules either" {
  set_time_limit(120s)
  tab = open_still("/?stone=4")
  repeated = [0, 0, 5, 9].map(layer => `{"normal":{"x":1001,"y":0,"z":0},"layer":` + "{layer}}")
  no_plane = `{"normal":{"x":0,"y":0,"z":0},"layer":0}`
  forged = each(
    `{"number":4,"estimate":25,"planes":[` + repeated.join(",") + "]}",
    `{"number":4,"planes":[{"normal":{"x":1001,"y":0,"z":0},"layer":7},` + no_plane + "]}",
  )
  tab.store(:session, "progress", forged)
  tab.reload()
  expect tab.is_visible("Cut 2 of 3")
  expect tab.count(css(".face canvas")) == 1 and tab.count(css(".bars")) == 0
}

test "an old save, which has no turn, is resumed with the saw in its last cut" {
  set_time_limit(120s)
  tab = open_still("/?stone=4")
  normal = each(`{"x":-280,"y":0,"z":961}`, `{"x":-961,"y":0,"z":-280}`)
  tab.store(:session, "progress", `{"number":4,"planes":[{"layer":-15,"normal":` + normal + "}]}")
  tab.reload()
  tab.click("Saw here")
  expect tab.has_text(css(".refusal"), "You've already cut there.")
}

test "a tab's old save is taken up just if nothing is kept for its stone" {
  set_time_limit(120s)
  tab = open_still("/?stone=4")
  is_kept = each(false, true)
  if is_kept {
    for position in [3, 25] { saw_at(tab, position) }
  }

  tab.store(
    :session,
    "progress",
    `{"number":4,"planes":[{"normal":{"x":961,"y":0,"z":280},"layer":-20}]}`,
  )
  tab.visit("/?stone=5")
  tab.close()
  expect open_still("/?stone=4").is_visible(if is_kept { "Cut 3 of 3" } else { "Cut 2 of 3" })
}

test "a save from before there were readings opens as it was, and takes them if it's unfinished" {
  set_time_limit(120s)
  tab = open_still("/?stone=4")
  is_finished = each(false, true)
  cuts = [-20, 3, 25].map(layer => `{"normal":{"x":961,"y":0,"z":280},"layer":` + "{layer}}")
  moves = `"planes":[` + cuts.join(",") + if is_finished { `],"estimate":26` } else { "]" }
  tab.store(
    :local,
    "stone/4",
    `{"progress":{"number":4,` + moves + `,"retries":0,"is_practice":false}}`,
  )
  tab.reload()
  if is_finished {
    expect errors_and_slips(tab) == ["+4.6", "−4.1", "+0.5"]
  } else {
    read_all(tab, [18, 32, 41])
    estimate(tab, "26")
    expect errors_and_slips(tab) == read_figures and ledger_cells(tab) == read_entry
  }
}

const old_ledger = `{"entries":[{"stone":4,"report":{"estimate":30,"faces":301,"truth":255}}]}`

test "a stone in an old ledger is practice, even once that's cleared" {
  set_time_limit(120s)
  tab = open_still("/?stone=4")
  expect not tab.is_visible("Practice")
  tab.store(:local, "ledger", old_ledger)
  expect tab.is_visible("Practice")
  tab.reload()
  expect tab.is_visible("Cut 1 of 3") and tab.is_visible("Practice")
  expect ledger_cells(tab) == unread_entry
  tab.visit("/?stone=5")
  clear_ledger(tab)
  tab.visit("/?stone=4")
  slice_like_a_loaf(tab)
  estimate(tab, "26")
  expect tab.is_visible("Practice") and ledger_cells(tab).is_empty()
}
