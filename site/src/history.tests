import test_tabs { css, wait }
import ./playing { estimate, green_places, open_still, saw_at, slice_like_a_loaf }

with test_tabs

test "Back returns to a half-cut stone, and Forward to the one after it" {
  set_time_limit(120s)
  tab = open_still("/?stone=4")
  saw_at(tab, -20)
  tab.click("New stone")
  slice_like_a_loaf(tab)
  estimate(tab, "28")
  wait(1s)
  report = tab.screen()
  tab.back()
  expect tab.address() == "/?stone=4" and tab.is_visible("Stone no. 4")
  expect tab.is_visible("Cut 2 of 3") and tab.count(css(".face canvas")) == 1
  wait(1s)
  expect green_places(tab) == 0 and not tab.screen().contains("%")
  tab.forward()
  wait(1s)
  expect tab.screen() == report
}
