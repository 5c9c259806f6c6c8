import test_tabs { css }
import ./playing { estimate, open_still, saw_at }

with test_tabs

test "a reload doesn't spoil parallel cuts" {
  set_time_limit(120s)
  tab = open_still("/?stone=4")
  tab.click("Quarter turn")
  saw_at(tab, -15)
  if each(false, true) { tab.reload() }
  expect tab.value("Slide the saw") == "-15"
  for position in [0, 15] { saw_at(tab, position) }
  estimate(tab, "26")
  expect tab.texts(css(".count"))
    == ["24.2% 614 of 2,542 cells", "29.5% 1,081 of 3,664 cells", "21.7% 609 of 2,801 cells"]
  expect tab.texts(css(".errors .amount")) == ["+0.1", "+0.4", "+0.5"]
}
