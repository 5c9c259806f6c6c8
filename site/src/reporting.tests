import test_tabs { BrowserTab, css }
import ./boulder
import ./playing { estimate, open_still, read_all, saw_at, slice_like_a_loaf }
import ./survey

with test_tabs

fn widths(tab: BrowserTab, part: Str) -> List<F64> {
  tab.bounding_boxes(css(".track {part}")).map(box => box.width)
}

// The counts here were made by a separate loop over the stone's cells, and the shares by hand.
test "the report gives the counts, and splits the miss" {
  set_time_limit(120s)
  tab = open_still("/?stone=4")
  slice_like_a_loaf(tab)
  expect not tab.screen().contains("cells") and tab.count(css(".sellers")) == 0
  estimate(tab, "28")
  expect tab.texts(css(".step")) == ["36,771 of 144,429 cells are green"]
  expect tab.texts(css(".count"))
    == ["18.3% 359 of 1,958 cells", "32.1% 920 of 2,865 cells", "40.8% 664 of 1,626 cells"]
  expect tab.texts(css(".bars .amount")) == ["25.5%", "30.1%", "28.0%"]
  expect tab.texts(css(".errors .sampling .amount")) == ["+4.6"]
  expect tab.texts(css(".errors .reading .amount")) == ["−2.1"]
  expect tab.texts(css(".errors .total .amount")) == ["+2.5"]
  expect tab.texts(css(".errors small")) == [
    "Your faces were greener than the stone.",
    "You saw less green than they had.",
    "You'd have paid too much.",
  ]
  expect tab.is_focused(css("h2", text: "Your sampling needs the work"))

  expect tab.has_text(css(".coaching"), "A cut along a vein")
  expect tab.has_text(css(".caption"), "A veined stone")
  seller = survey.sellers_cut(boulder.quarry(4).stone()) else panic("a boulder has large faces")
  expect tab.texts(css(".sellers strong")) == ["{percent_text(seller.face.share())} green"]

  // The bars are to one scale, and only the estimate's has lost a part.
  drawn = widths(tab, ".kept") + widths(tab, ".change").filter(width => width > 0.0)
  for place, share in [25.5, 25.5, 28.0, 4.6, 2.1] {
    expect (drawn[place] / drawn[0] * 25.5).is_near(share, 0.1)
  }

  expect tab.count(css(".lost")) == 1 and tab.count(css(".reading .lost")) == 1
}

test "an estimate has to be given, and be a percentage" {
  set_time_limit(120s)
  tab = open_still("/?stone=4")
  slice_like_a_loaf(tab)
  expect tab.is_disabled("Dissolve the rind")
  for typed in ["101", "-1", "12.5", "lots", ""] {
    tab.type("Percent green", typed)
    tab.press("enter")
    expect tab.count(css(".bars")) == 0
    expect tab.is_visible("Give a whole number from 0 to 100.") == (typed != "")
  }

  tab.type("Percent green", "28%")
  expect tab.value("Slide to your estimate") == "28" and tab.is_enabled("Dissolve the rind")
  tab.type("Slide to your estimate", "100")
  expect tab.value("Percent green") == "100"
  tab.click("Dissolve the rind")
  expect tab.texts(css(".errors .amount")) == ["+4.6", "+69.9", "+74.5"]
  expect tab.is_visible("Your eye needs the work")
}

// The sampling error, the reading error, its eye and allowance, and the miss.
fn errors(tab: BrowserTab) -> List<Text> { tab.texts(css(".panel .errors .amount")) }

fn slips(tab: BrowserTab) -> List<Text> { tab.texts(css(".slip strong")) }

test "a bid below handsome faces is an allowance, and the eye isn't blamed" {
  set_time_limit(120s)
  tab = open_still("/?stone=4")
  slice_like_a_loaf(tab)
  read_all(tab, [18, 32, 41])
  estimate(tab, "26")
  expect tab.texts(css(".bars .amount")) == ["25.5%", "30.1%", "30.0%", "26.0%"]
  expect errors(tab) == ["+4.6", "−4.1", "−0.1", "−4.0", "+0.5"]
  expect tab.is_visible("It saved 4.0 points.") and tab.is_visible("Your average slip is 0.2.")
  expect tab.is_visible("Your sampling needs the work")
    and not tab.screen().contains("hid each other")
  expect slips(tab) == ["−0.3", "−0.1", "+0.2"] and tab.has_text(css(".cut-1"), "You read 18%")

  // Each bar changes from the one above it.
  drawn = widths(tab, ".kept") + widths(tab, ".change").filter(width => width > 0.0)
  for place, share in [25.5, 25.5, 30.0, 26.0, 4.6, 0.1, 4.0] {
    expect (drawn[place] / drawn[0] * 25.5).is_near(share, 0.05)
  }

  tab.type("Slices parallel to cut 1", "-10")
  expect tab.texts(css(".cut-1 .count strong")) == ["21.0%"] and slips(tab) == ["−0.1", "+0.2"]
  expect not tab.has_text(css(".cut-1"), "You read")
  tab.click("Back to cut 1")
  expect slips(tab) == ["−0.3", "−0.1", "+0.2"]
}

test "opposite slips don't cancel, and the worst-read face is named" {
  set_time_limit(120s)
  tab = open_still("/?stone=4")
  tab.click("Quarter turn")
  for position in [-15, 0, 15] { saw_at(tab, position) }
  read_all(tab, [34, 20, 25])
  estimate(tab, "26")
  expect tab.texts(css(".bars .amount")) == ["25.5%", "25.6%", "25.5%", "26.0%"]
  expect errors(tab) == ["+0.1", "+0.4", "−0.1", "+0.5", "+0.5"]
  expect slips(tab) == ["+9.8", "−9.5", "+3.3"]
  expect tab.is_visible("It cost 0.5 points.") and tab.is_visible("Your average slip is 7.7.")
  expect tab.is_visible("Your eye needs the work")
    and tab.has_text(css(".coaching"), "misread cut 1")
}

test "an allowance that costs over three points is the lesson" {
  set_time_limit(120s)
  (bid, allowance, verdict) =
    each((30, "3.0", "A true eye, and fair cuts"), (31, "4.0", "Trust your readings"))
  tab = open_still("/?stone=4")
  for position in [-10, 12, 25] { saw_at(tab, position) }
  read_all(tab, [21, 25, 40])
  estimate(tab, "{bid}")
  expect tab.texts(css(".bars .eye .amount")) == ["27.0%"]
  expect errors(tab)[..4] == ["+1.5", "+{allowance}", "0.0", "+{allowance}"]
  expect tab.texts(css(".count strong")) == ["21.0%", "24.5%", "40.8%"]
  expect slips(tab) == ["0.0", "+0.5", "−0.8"]
  expect tab.is_visible("It cost {allowance} points.")
    and tab.is_visible("Your average slip is 0.4.")
  expect tab.is_visible(verdict) and not tab.screen().contains("exactly")
}

const nearer_the_middle =
  "These faces had too little of the green heart. Move a cut nearer the middle."

const toward_the_ends = "Cuts through the middle flatter a green heart. Give the ends their turn."

test "the tip for a green heart sends the saw toward what the faces lacked" {
  set_time_limit(120s)
  (positions, bid, error, verdict, tip) = each(
    ([-28, 25, 28], 2, "−7.2", "Your sampling needs the work", nearer_the_middle),
    ([-28, 25, 28], 12, "−7.2", "Eye and sampling both need work", nearer_the_middle),
    ([-2, 0, 2], 22, "+13.1", "Your sampling needs the work", toward_the_ends),
  )
  tab = open_still("/?stone=2")
  for position in positions { saw_at(tab, position) }
  estimate(tab, "{bid}")
  expect errors(tab)[0] == error and tab.texts(css(".panel h2, .coaching")) == [verdict, tip]
}

test "the tip on sampling goes by how the stone's jade lies" {
  set_time_limit(120s)
  (stone, bid, caption, error, tip) = each(
    (
      1,
      15,
      "A clouded stone",
      "−15.5",
      "Clouds thicken toward one side. Spread your cuts from one end to the other.",
    ),
    (
      8,
      20,
      "A skin-deep stone",
      "+5.1",
      "End cuts flatter a green skin, and middle cuts slight it. Take some of each.",
    ),
    (
      99_999,
      31,
      "A pocketed stone",
      "+14.2",
      "A pocket is easy to hit twice, or to miss. Space your cuts evenly, as in a loaf.",
    ),
  )
  tab = open_still("/?stone={stone}")
  for position in [-28, -26, -24] { saw_at(tab, position) }
  estimate(tab, "{bid}")
  expect tab.texts(css(".caption strong")) == [caption] and errors(tab)[0] == error
  expect tab.texts(css(".panel h2, .coaching")) == ["Your sampling needs the work", tip]
}

test "faces that are just like the stone are called so, and may still be luck" {
  set_time_limit(120s)
  tab = open_still("/?stone=8")
  for position in [-2, 0, 2] { saw_at(tab, position) }
  estimate(tab, "14")
  expect errors(tab)[0] == "0.0" and tab.is_visible("Your faces were just like the stone.")
  expect tab.texts(css(".panel h2, .coaching")) == [
    "A true eye, and fair cuts",
    "Try the same cuts on a few more stones, to tell method from luck.",
  ]
}

test "an allowance that makes up for the faces can leave no miss at all" {
  set_time_limit(120s)
  tab = open_still("/?stone=18")
  for position in [-20, 0, 20] { saw_at(tab, position) }
  read_all(tab, [13, 45, 4])
  estimate(tab, "27")
  expect errors(tab) == ["−4.0", "+4.0", "+0.1", "+3.9", "0.0"]
  expect tab.is_visible("You'd have paid just what it's worth.")
}
