// Back and Forward, and the steps that a new stone adds to them.
import json
import sim { always }
import test_tabs { BrowserTab, css, wait }
import ./ledger { Ledger }
import ./next_stone { next_stones }
import ./playing { estimate, green_places, open_still, saw_at, slice_like_a_loaf }

with test_tabs

test "Back returns to a half-cut stone, and Forward to the one after it" {
  set_time_limit(120s)
  tab = open_still("/?stone=4")
  saw_at(tab, -20)
  tab.click("New stone")
  slice_like_a_loaf(tab)
  estimate(tab, "28")
  wait(1s)
  report = tab.screen()
  tab.back()
  expect tab.address() == "/?stone=4" and tab.is_visible("Stone no. 4")
  expect tab.is_visible("Cut 2 of 3") and tab.count(css(".face canvas")) == 1
  wait(1s)
  expect green_places(tab) == 0

  // The only percent sign is the unit beside the empty box.
  expect not tab.screen().replace(`<Your reading of cut 1: ""> % jade`, "").contains("%")
  tab.forward()
  wait(1s)
  expect tab.screen() == report
}

// Makes the first few of a round's four moves.
fn make_moves(tab: BrowserTab, moves: Int) {
  for position in [-20, 3, 25][..min(moves, 3)] { saw_at(tab, position) }
  if moves == 4 { estimate(tab, "28") }
}

fn settled_screen(tab: BrowserTab) -> Text {
  wait(1s)
  tab.screen()
}

test "Back and Forward show what a reload would, whatever stage each stone had reached" {
  set_time_limit(300s)
  (earlier, later) = each((0, 4), (2, 1), (3, 3), (4, 0), (4, 4))
  tab = open_still("/?stone=4")
  make_moves(tab, earlier)
  tab.reload()
  first = settled_screen(tab)
  tab.click(if earlier == 4 { "Next stone" } else { "New stone" })
  make_moves(tab, later)
  if later == 3 { tab.type("Percent green", "60") }
  tab.back()
  expect settled_screen(tab) == first
  tab.forward()
  second = settled_screen(tab)
  tab.reload()
  expect settled_screen(tab) == second and second != first
}

test "a bare stone's jade isn't shown for a moment on an unfinished one" {
  set_time_limit(300s)
  tab = open_still("/?stone=5")
  tab.click("New stone")
  tab.back()
  make_moves(tab, 4)
  wait(1s)
  expect green_places(tab) >= 5
  if each(false, true) { tab.forward() } else { tab.click("Try this stone again") }
  always(() => green_places(tab) == 0, () => wait(200ms))
}

test "each press is one step, and Back finds the cuts that the browser wouldn't store" {
  set_time_limit(120s)
  tab = open_still("/?stone=4")
  tab.set_storage_full(true)
  saw_at(tab, -20)
  for _ in 0..2 { tab.press_in("New stone", "enter") }
  tab.back()
  expect tab.is_visible("Cut 1 of 3") and tab.count(css(".unsaved")) == 0
  tab.back()
  expect tab.count(css(".unsaved")) == 1
  expect tab.address() == "/?stone=4" and tab.is_visible("Cut 2 of 3")
}

test "a new stone is one that has been neither cut nor estimated" {
  set_time_limit(120s)
  tab = open_still("/?stone=4")
  estimated = next_stones(Set(), none).filter(number => number > 100)
  tab.store(:local, "ledger", json.encode(Ledger { cleared: estimated }))
  saw_at(tab, 0)
  cut = tab.stored(:local, "stone/4") else ""
  for number in 1..100 {
    tab.store(
      :local,
      "stone/{number}",
      cut.replace(`"number":4`, `"number":` + "{number}"),
      is_heard: false,
    )
  }

  tab.click("New stone")
  expect tab.address() == "/?stone=100"
}
