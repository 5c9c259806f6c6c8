import test_tabs { BrowserTab, css }
import ./playing { estimate, ledger_cells, open_still, saw_at }

with test_tabs

// The stone's share, the faces' and the estimate, and then the sampling error, reading and miss.
fn figures(tab: BrowserTab) -> List<Text> { tab.texts(css(".panel .amount")) }

const first_figures: List<Text> = ["25.5%", "30.1%", "30.0%", "+4.6", "−0.1", "+4.5"]
const first_entry: List<Text> = ["No. 4", "25.5%", "30%", "+4.6", "−0.1", "+4.5"]

// Cuts stone 4 twice and stone 5 once, and then finishes stone 4 in a new tab.
fn play_two_stones() -> BrowserTab {
  first = open_still("/?stone=4")
  for position in [-20, 3] { saw_at(first, position) }
  first.visit("/?stone=5")
  saw_at(first, 0)
  first.close()

  tab = open_still("/?stone=4")
  expect tab.is_visible("Cut 3 of 3") and tab.count(css(".face canvas")) == 2
  saw_at(tab, 25)
  estimate(tab, "30")
  tab
}

test "a stone keeps its cuts while another is cut, and in a new tab" {
  set_time_limit(120s)
  tab = play_two_stones()
  expect figures(tab) == first_figures and ledger_cells(tab) == first_entry
  tab.visit("/?stone=5")
  expect tab.is_visible("Cut 2 of 3")
}

test "two tabs share a stone's three cuts and its estimate" {
  set_time_limit(120s)
  (first, second) = (open_still("/?stone=4"), open_still("/?stone=4"))
  saw_at(first, -20)
  saw_at(second, 3)
  saw_at(first, 25)
  for tab in [first, second] {
    expect tab.count(css(".face canvas")) == 3 and tab.is_visible("Dissolve the rind")
  }

  estimate(second, "30")
  for tab in [first, second] {
    expect figures(tab) == first_figures and ledger_cells(tab) == first_entry
    expect tab.texts(css(".count strong")) == ["18.3%", "32.1%", "40.8%"]
  }
}
