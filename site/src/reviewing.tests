import json
import test_tabs { BrowserTab, css }
import ./ledger { Ledger }
import ./playing { estimate, open_still, slice_like_a_loaf }

with test_tabs

fn cells(tab: BrowserTab) -> List<Text> { tab.texts(css(".ledger tbody td")) }

test "a stone goes in the ledger once, even if two tabs play it at the same time" {
  set_time_limit(120s)
  (first, second) = (open_still("/?stone=4"), open_still("/?stone=4"))
  slice_like_a_loaf(first)
  second.type("Percent green", "25")
  estimate(first, "28")
  expect not second.is_visible("Dissolve the rind")
  second.click("Ledger")
  expect cells(second) == ["No. 4", "25.5%", "28%", "+4.6", "−2.1", "+2.5"]
}

test "the ledger averages and plots the errors, and is only cleared on purpose" {
  set_time_limit(120s)
  tab = open_still("/?stone=4")
  entries = [
    Entry { stone: 11, report: Report { estimate: 40, faces: 350, truth: 180 } },
    Entry { stone: 12, report: Report { estimate: 10, faces: 160, truth: 190 } },
  ]
  tab.store(:local, "ledger", json.encode(Ledger { entries }))
  tab.click("Ledger")
  expect cells(tab)[..6] == ["No. 12", "19.0%", "10%", "−3.0", "−6.0", "−9.0"]
  expect cells(tab)[6..] == ["No. 11", "18.0%", "40%", "+17.0", "+5.0", "+22.0"]
  expect tab.texts(css(".habits .amount")) == ["10.0", "5.5"]
  expect tab.texts(css(".habits small")) == ["It leans 7.0 points high.", "It leans neither way."]
  expect tab.texts(css(".habits h3")) == ["Eye and sampling both need work"]

  // The largest error is plotted 85 units out, so each point is 5 units.
  expect tab.attribute(css(".target circle:first-of-type"), "cx") == "85"
  expect tab.attribute(css(".target circle:first-of-type"), "cy") == "-25"
  expect tab.attribute(css(".target .good"), "width") == "30"

  (last_cell, ledger) = (tab.bounding_boxes(css(".ledger td"))[5], tab.bounding_box(css(".ledger")))
  expect last_cell.x + last_cell.width < ledger.x + ledger.width

  tab.click("Clear the ledger")
  tab.click("Cancel")
  expect cells(tab).size == 12
  tab.click("Clear the ledger")
  tab.click("Clear it")
  expect tab.has_text(css(".ledger"), "There's nothing here yet.")
}
