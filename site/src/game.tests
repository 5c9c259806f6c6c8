// Going on to another stone, which takes nothing over from the last.
import test_tabs { css, wait }
import ./playing {
  estimate, ledger_cells, looks_like_rind, open_still, slice_like_a_loaf, stage_color, stage_colors,
}
import ./tally { percent_text }

with test_tabs

test "the next stone starts afresh, with its rind on" {
  set_time_limit(120s)
  tab = open_still("/?stone=4")
  slice_like_a_loaf(tab)
  estimate(tab, "28")
  tab.click("Next stone")
  wait(1s)
  expect tab.address() != "/?stone=4" and tab.is_visible("Cut 1 of 3")
  expect tab.value("Slide the saw") == "0" and tab.count(css(".face canvas")) == 0
  expect looks_like_rind(stage_color(tab, 0.4, 0.5))
  slice_like_a_loaf(tab)
  expect tab.value("Percent green") == ""
}

test "a later stone is drawn, counted and entered as the one that its number names" {
  set_time_limit(120s)
  tab = open_still("/?stone=4")
  first_rind = stage_colors(tab)
  if each(false, true) {
    slice_like_a_loaf(tab)
    estimate(tab, "28")
    tab.click("Next stone")
  } else {
    tab.click("New stone")
  }

  digits = tab.address().strip_prefix("/?stone=") else ""
  named = StoneNumber.of(digits.to_int() else 0) else panic("the address names a stone")
  expect tab.is_visible("Stone no. {named}")
  friend = open_still(tab.address(), browser: "friend")
  expect stage_colors(tab) == stage_colors(friend) and stage_colors(tab) != first_rind

  for player in [tab, friend] {
    slice_like_a_loaf(player)
    estimate(player, "28")
  }

  counted = boulder.quarry(named).stone().whole
  expect tab.texts(css(".step"))
    == ["{counted.green.with_commas()} of {counted.cells.with_commas()} cells are green"]
  expect tab.texts(css(".count")) == friend.texts(css(".count"))
  expect tab.texts(css(".sellers strong")) == friend.texts(css(".sellers strong"))
  expect stage_colors(tab) == stage_colors(friend)
  expect ledger_cells(tab)[..2] == ["No. {named}", percent_text(counted.share())]
}

test "a stone that's put aside in the middle of a cut leaves nothing on the next" {
  set_time_limit(120s)
  tab = open_still("/?stone=4")
  tab.set_reduced_motion(false)
  tab.set_frame_rate(4)
  tab.click("Saw here")
  wait(600ms)
  tab.click("New stone")
  wait(3s)
  expect tab.is_visible("Cut 1 of 3") and tab.is_enabled("Saw here")
  expect stage_color(tab, 0.15, 0.5).a == 0
}
