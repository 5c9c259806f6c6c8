// The stone that an address names.
import test_tabs { css }
import ./boulder { StoneNumber }
import ./playing { open_still }

with test_tabs

test "an address that names no stone is given one" {
  set_time_limit(120s)
  tab = open_still(each("/", "/?stone=0", "/?stone=jade"))
  named = tab.address().strip_prefix("/?stone=") else ""
  expect StoneNumber.of(named.to_int() else 0) is not none
  expect tab.is_visible("Stone no. {named}")
}

test "the address still names the stone after going back over a fragment" {
  set_time_limit(120s)
  tab = open_still("/?stone=4")
  tab.visit("/?stone=4#top")
  tab.click("New stone")
  for _ in 0..2 {
    tab.back()
    expect tab.texts(css(".stone-number")) == ["Stone no. 4"] and tab.address() == "/?stone=4"
  }
}
