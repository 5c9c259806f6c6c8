import test_tabs { css }
import ./playing { estimate, open_still, saw_at, stage_colors }

with test_tabs

test "a reload doesn't spoil parallel cuts" {
  set_time_limit(120s)
  tab = open_still("/?stone=4")
  tab.click("Quarter turn")
  saw_at(tab, -15)
  if each(false, true) { tab.reload() }
  expect tab.value("Slide the saw") == "-15"
  for position in [0, 15] { saw_at(tab, position) }
  estimate(tab, "26")
  expect tab.texts(css(".count"))
    == ["24.2% 614 of 2,542 cells", "29.5% 1,081 of 3,664 cells", "21.7% 609 of 2,801 cells"]
  expect tab.texts(css(".errors .amount")) == ["+0.1", "+0.4", "+0.5"]
}

type Route = reload | new_tab | open_tab | back

test "by any route, a stone is resumed lying as it did for its last cut" {
  set_time_limit(300s)
  route = each(Route.reload, Route.new_tab, Route.open_tab, Route.back)
  var tab = open_still("/?stone=4")
  watching = open_still("/?stone=4")
  saw_at(tab, -20)
  for key in ["up", "left", "up"] { tab.press_in(css("#stage"), key) }
  tab.click("Tip it over")
  saw_at(tab, 7)
  tab.click("Line up the next cut")
  as_cut = stage_colors(tab)
  tab.click("Quarter turn")
  tab.type("Slide the saw", "20")
  match route {
    :reload => tab.reload()
    :new_tab => tab = open_still("/?stone=4")
    :open_tab => tab = watching
    :back => {
      tab.click("New stone")
      saw_at(tab, 3)
      tab.back()
    }
  }

  expect stage_colors(tab) == as_cut and tab.value("Slide the saw") == "7"
  tab.click("Saw here")
  expect tab.has_text(css(".refusal"), "You've already cut there.")
}
