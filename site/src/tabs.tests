// Tabs that are open together, and what each does when another saves.
import test_tabs { css, wait }
import ./attempt { Progress }
import ./figures { shares_and_errors, unread_entry, unread_figures }
import ./planting { open_saved, plant_save }
import ./playing { estimate, ledger_cells, open_still, saw_at, slice_like_a_loaf }
import ./samples { at_x }

with test_tabs

test "two tabs share a stone's three cuts and its estimate" {
  set_time_limit(120s)
  (first, second) = (open_still("/?stone=4"), open_still("/?stone=4"))
  saw_at(first, -20)
  saw_at(second, 3)
  saw_at(first, 25)
  for tab in [first, second] {
    expect tab.count(css(".face canvas")) == 3 and tab.is_visible("Dissolve the rind")
  }

  estimate(second, "30")
  for tab in [first, second] {
    expect shares_and_errors(tab) == unread_figures and ledger_cells(tab) == unread_entry
    expect tab.texts(css(".count strong")) == ["18.3%", "32.1%", "40.8%"]
  }
}

test "a tab on another stone doesn't disturb a cut that's lined up" {
  set_time_limit(120s)
  (tab, other) = (open_still("/?stone=4"), open_still("/?stone=5"))
  saw_at(tab, -20)
  tab.type("Slide the saw", "3")
  shown = tab.screen()
  slice_like_a_loaf(other)
  estimate(other, "30")
  expect tab.screen() == shown
}

// The first few of a round's four moves.
fn first_moves(count: Int) -> Progress {
  three = [at_x(-9), at_x(2), at_x(17)]
  Progress {
    number: 4,
    planes: three[..min(count, 3)].list(),
    estimate: if count == 4 { 28 } else { none },
  }
}

test "a page that missed the end of its round gives no move back" {
  set_time_limit(120s)
  tab = open_still("/?stone=4")
  made = each(1, 3)
  plant_save(tab, first_moves(made))
  plant_save(tab, first_moves(4), is_heard: false)
  if made == 1 { saw_at(tab, 5) } else { estimate(tab, "60") }
  expect tab.texts(css(".bars .reading .amount")) == ["28.0%"]
  tab.reload()
  expect tab.texts(css(".bars .reading .amount")) == ["28.0%"]
}

test "a page whose save has moved on shows what a reload would, whatever it had reached" {
  set_time_limit(300s)
  made = each(0..4)
  tab = open_saved(first_moves(made))
  plant_save(tab, first_moves(each(made + 1..5)))
  wait(1s)
  shown = tab.screen()
  tab.reload()
  wait(1s)
  expect shown == tab.screen()
}

test "neither an earlier save nor another stone's changes an open page" {
  set_time_limit(120s)
  tab = open_saved(first_moves(2))
  shown = tab.screen()
  for other in [first_moves(1), Progress { ..first_moves(4), number: 5 }] {
    plant_save(tab, other)
    expect tab.screen() == shown and tab.is_visible("Cut 3 of 3")
  }
}

test "if two tabs cut at the same moment, both cuts are spent" {
  set_time_limit(120s)
  tab = open_still("/?stone=4")
  saw_at(tab, 5)
  plant_save(tab, first_moves(1))
  expect tab.is_visible("Cut 3 of 3") and not tab.is_visible("Practice")
  expect open_still("/?stone=4").is_visible("Cut 3 of 3")
}
