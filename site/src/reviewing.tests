import json
import test_tabs { BrowserTab, css }
import ./ledger { Ledger }
import ./playing { estimate, open_still, read_all, saw_at, shown_cells, slice_like_a_loaf }

with test_tabs

test "a stone goes in the ledger once, even if two tabs play it at the same time" {
  set_time_limit(120s)
  (first, second) = (open_still("/?stone=4"), open_still("/?stone=4"))
  slice_like_a_loaf(first)
  second.type("Percent green", "25")
  estimate(first, "28")
  expect not second.is_visible("Dissolve the rind")
  second.click("Ledger")
  expect shown_cells(second) == ["No. 4", "25.5%", "28%", "+4.6", "−2.1", "—", "—", "+2.5"]
}

test "the ledger averages and plots the errors, and is only cleared on purpose" {
  set_time_limit(120s)
  tab = open_still("/?stone=4")
  entries = [
    Entry { stone: 11, report: Report { estimate: 40, faces: 350, truth: 180 } },
    Entry { stone: 12, report: Report { estimate: 10, faces: 160, truth: 190 } },
  ]
  tab.store(:local, "ledger", json.encode(Ledger { entries }))
  tab.click("Ledger")
  expect shown_cells(tab)[..8] == ["No. 12", "19.0%", "10%", "−3.0", "−6.0", "—", "—", "−9.0"]
  expect shown_cells(tab)[8..] == ["No. 11", "18.0%", "40%", "+17.0", "+5.0", "—", "—", "+22.0"]
  expect tab.texts(css(".habits .amount")) == ["10.0", "5.5", "0.0"]
  expect tab.texts(css(".habits small")) == [
    "It leans 7.0 points high.",
    "Your eye leans neither way.",
    "Your allowance changed nothing on average.",
  ]
  expect tab.texts(css(".habits h3")) == ["Eye and sampling both need work"]

  // The largest error is plotted 85 units out, so each point is 5 units.
  expect tab.attribute(css(".target circle:first-of-type"), "cx") == "85"
  expect tab.attribute(css(".target circle:first-of-type"), "cy") == "-25"
  expect tab.attribute(css(".target .good"), "width") == "30"
  expect tab.count(css(".readings-plot circle")) == 0
    and tab.has_text(css(".overview"), "Read a stone's faces")

  tab.resize(each(1280, 800), 800)
  (last_cell, ledger) = (tab.bounding_boxes(css(".ledger td"))[7], tab.bounding_box(css(".ledger")))
  expect last_cell.x + last_cell.width < ledger.x + ledger.width
  for words in tab.bounding_boxes(css(".ledger td:last-child span, .ledger th:last-child button")) {
    expect words.x + words.width + 10.0 <= last_cell.x + last_cell.width
  }

  tab.click("Clear the ledger")
  tab.click("Cancel")
  expect shown_cells(tab).size == 16
  tab.click("Clear the ledger")
  tab.click("Clear it")
  expect tab.has_text(css(".ledger"), "There's nothing here yet.")
}

// Saws a stone at -20, 0 and 20, reads its faces and estimates it.
fn finish_stone(tab: BrowserTab, stone: Int, readings: [Int], percent: Str) {
  tab.visit("/?stone={stone}")
  for position in [-20, 0, 20] { saw_at(tab, position) }
  read_all(tab, readings)
  estimate(tab, percent)
}

// Where a plot's dot is, across and up.
fn dot(tab: BrowserTab, plot: Str, place: Int) -> (F64, F64) {
  circle = css(".{plot} circle:nth-of-type({place + 1})")
  coordinates = ["cx", "cy"].map(
    name => (tab.attribute(circle, name) else "").to_float() else panic("a dot has a place")
  )
  (coordinates[0], -coordinates[1])
}

test "stones with readings join an old ledger, whose figures are unchanged" {
  set_time_limit(240s)
  tab = open_still("/?stone=5")
  tab.store(
    :local,
    "ledger",
    `{"entries":[{"stone":4,"report":{"estimate":30,"faces":301,"truth":255}}],"cleared":[]}`,
  )
  finish_stone(tab, 5, [62, 63, 55], "55")
  expect tab.texts(css(".errors .amount")) == ["+5.0", "+0.6", "+6.2", "−5.6", "+5.6"]
  expect tab.is_visible("Your average slip is 6.2.") and tab.is_visible("It saved 5.6 points.")
  expect tab.is_visible("Eye and sampling both need work")
  expect tab.texts(css(".profile .top")) == ["70%", "70%", "70%"]
  finish_stone(tab, 7, [22, 45, 20], "34")
  expect tab.texts(css(".errors .amount")) == ["−2.2", "+6.9", "+4.8", "+2.1", "+4.7"]
  expect tab.is_visible("Your average slip is 4.7.") and tab.is_visible("It cost 2.1 points.")

  tab.reload()
  tab.click("Ledger")
  expect tab.texts(css(".ledger th"))[4..] == ["Reading", "Eye", "Allowance", "Miss"]
  expect shown_cells(tab)[..8] == ["No. 7", "29.3%", "34%", "−2.2", "+6.9", "+4.8", "+2.1", "+4.7"]
  expect shown_cells(tab)[16..] == ["No. 4", "25.5%", "30%", "+4.6", "−0.1", "—", "—", "+4.5"]
  expect tab.texts(css(".habits .amount")) == ["3.9", "3.7", "−1.2"]
  expect tab.texts(css(".habits small")) == [
    "It leans 2.5 points high.",
    "Your eye leans 3.6 points high.",
    "Your allowance saved 1.2 points on average.",
  ]
  expect tab.texts(css(".habits h3")) == ["Eye and sampling both need work"]

  // A dot's height is the eye, at 8.5 units to a point.
  for place, eye in [-0.1, 6.2, 4.8] { expect dot(tab, "target", place).1.is_near(8.5 * eye, 0.01) }

  // The readings are plotted up to 70%, and all six are above their faces' shares.
  expect tab.count(css(".readings-plot circle")) == 6
  for place, percent in [62.0, 63.0, 55.0, 22.0, 45.0, 20.0] {
    (across, up) = dot(tab, "readings-plot", place)
    expect up.is_near(percent / 70.0 * 200.0, 0.01) and across < up
  }
}

test "a first stone is headed cut by cut, and its costly allowance is the ledger's lesson too" {
  set_time_limit(120s)
  tab = open_still("/?stone=4")
  headings = ["How much of this stone is jade?", "Is that face typical?", "One cut left"]
  for place, position in [-10, 12, 25] {
    expect tab.texts(css(".panel h2")) == [headings[place]]
    saw_at(tab, position)
  }

  read_all(tab, [21, 25, 40])
  estimate(tab, "31")
  expect tab.texts(css(".coaching"))
    == ["Your readings beat your estimate. Leave them only if you can say how your faces mislead."]
  tab.click("Ledger")
  expect tab.texts(css(".habits .step, .habits h3")) == ["Your first stone", "Trust your readings"]
  expect tab.texts(css(".habits .amount")) == ["1.5", "0.4", "+4.0"]
}
