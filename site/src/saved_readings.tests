// Readings across reloads, tabs and tries.
import test_tabs { BrowserTab, css }
import ./figures { errors_and_slips, read_entry, read_figures }
import ./planting { copy_save }
import ./playing {
  boxed, estimate, ledger_cells, open_still, read_all, read_face, saw_at, slice_like_a_loaf,
}

with test_tabs

test "readings are kept and shared until the estimate, and trying again empties them" {
  set_time_limit(240s)
  first = open_still("/?stone=4")
  saw_at(first, -20)
  read_face(first, 1, "50")
  first.reload()
  expect boxed(first) == ["50"]
  second = open_still("/?stone=4")
  read_face(second, 1, "18")
  expect boxed(first) == ["18"]
  for position in [3, 25] { saw_at(first, position) }
  read_face(first, 2, "32")
  read_face(second, 3, "41%")
  read_face(second, 2, "")
  expect boxed(first) == ["18", "", "41"] and boxed(second) == ["18", "", "41%"]
  first.reload()
  expect boxed(first) == ["18", "", "41"]
  read_face(first, 2, "32")
  estimate(first, "26")
  for tab in [first, second] {
    expect errors_and_slips(tab) == read_figures and boxed(tab).is_empty()
  }

  second.click("Try this stone again")
  saw_at(second, -10)
  expect boxed(first) == [""] and boxed(second) == [""]
  for position in [12, 25] { saw_at(second, position) }
  read_all(second, [21, 25, 40])
  estimate(second, "31")
  expect second.is_visible("Practice") and second.is_visible("Trust your readings")
  expect ledger_cells(second) == read_entry
}

// A tab that has read stone 4, and one in another browser that starts from the same save.
fn tabs_apart() -> (BrowserTab, BrowserTab) {
  (tab, elsewhere) = (open_still("/?stone=4"), open_still("/?stone=4", browser: "other"))
  slice_like_a_loaf(tab)
  read_all(tab, [18, 32, 41])
  copy_save(tab, elsewhere)
  (tab, elsewhere)
}

test "a tab that missed the estimate can't change a reading" {
  set_time_limit(120s)
  (tab, elsewhere) = tabs_apart()
  estimate(elsewhere, "26")
  copy_save(elsewhere, tab, is_heard: false)
  read_face(tab, 1, "90")
  expect errors_and_slips(tab) == read_figures
  tab.reload()
  expect errors_and_slips(tab) == read_figures
}

test "a reading that's saved at the same moment as the estimate doesn't replace it" {
  set_time_limit(120s)
  (tab, elsewhere) = tabs_apart()
  estimate(tab, "26")
  read_face(elsewhere, 1, "90")
  copy_save(elsewhere, tab)
  expect errors_and_slips(tab) == read_figures
    and errors_and_slips(open_still("/?stone=4")) == read_figures
  expect ledger_cells(tab) == read_entry
}

test "an estimate waits until its tab has shown another's reading" {
  set_time_limit(120s)
  (tab, elsewhere) = tabs_apart()
  read_face(elsewhere, 1, "90")
  copy_save(elsewhere, tab, is_heard: false)
  estimate(tab, "26")
  expect boxed(tab) == ["90", "32", "41"] and tab.value("Percent green") == "26"
}

test "if two tabs change different readings at the same moment, both changes are kept" {
  set_time_limit(120s)
  (tab, elsewhere) = tabs_apart()
  read_face(tab, 1, "")
  read_face(elsewhere, 3, "45")
  copy_save(elsewhere, tab)
  expect boxed(tab) == ["", "32", "45"] and boxed(open_still("/?stone=4")) == ["", "32", "45"]
}

test "readings that the browser wouldn't store are kept, and saved with the next move" {
  set_time_limit(120s)
  tab = open_still("/?stone=4")
  slice_like_a_loaf(tab)
  read_all(tab, [50, 50])
  tab.set_storage_full(true)
  read_all(tab, [18, 32, 41])
  expect boxed(tab) == ["18", "32", "41"] and tab.count(css(".unsaved")) == 1
  tab.set_storage_full(false)
  estimate(tab, "26")
  tab.reload()
  expect errors_and_slips(tab) == read_figures and ledger_cells(tab) == read_entry
}
