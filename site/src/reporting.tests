import test_tabs { BrowserTab, css }
import ./boulder
import ./playing { estimate, open_still, slice_like_a_loaf }
import ./survey

with test_tabs

fn widths(tab: BrowserTab, part: Str) -> List<F64> {
  tab.bounding_boxes(css(".track {part}")).map(box => box.width)
}

// The counts here were made by a separate loop over the stone's cells, and the shares by hand.
test "the report gives the counts, and splits the miss" {
  set_time_limit(120s)
  tab = open_still("/?stone=4")
  slice_like_a_loaf(tab)
  expect not tab.screen().contains("cells") and tab.count(css(".sellers")) == 0
  estimate(tab, "28")
  expect tab.texts(css(".step")) == ["36,771 of 144,429 cells are green"]
  expect tab.texts(css(".count"))
    == ["18.3% 359 of 1,958 cells", "32.1% 920 of 2,865 cells", "40.8% 664 of 1,626 cells"]
  expect tab.texts(css(".bars .amount")) == ["25.5%", "30.1%", "28.0%"]
  expect tab.texts(css(".errors .sampling .amount")) == ["+4.6"]
  expect tab.texts(css(".errors .reading .amount")) == ["−2.1"]
  expect tab.texts(css(".errors .total .amount")) == ["+2.5"]
  expect tab.texts(css(".errors small")) == [
    "Your faces were greener than the stone.",
    "You saw less green than they had.",
    "You'd have paid too much.",
  ]
  expect tab.is_focused(css("h2", text: "Your sampling needs the work"))

  expect tab.has_text(css(".coaching"), "A cut along a vein")
  expect tab.has_text(css(".caption"), "A veined stone")
  seller = survey.sellers_cut(boulder.quarry(4).stone()) else panic("a boulder has large faces")
  expect tab.texts(css(".sellers strong")) == ["{percent_text(seller.face.share())} green"]

  // The bars are to one scale, and only the estimate's has lost a part.
  drawn = widths(tab, ".kept") + widths(tab, ".change").filter(width => width > 0.0)
  for place, share in [25.5, 25.5, 28.0, 4.6, 2.1] {
    expect (drawn[place] / drawn[0] * 25.5).is_near(share, 0.1)
  }

  expect tab.count(css(".lost")) == 1 and tab.count(css(".reading .lost")) == 1
}

test "an estimate has to be given, and be a percentage" {
  set_time_limit(120s)
  tab = open_still("/?stone=4")
  slice_like_a_loaf(tab)
  expect tab.is_disabled("Dissolve the rind")
  for typed in ["101", "-1", "12.5", "lots", ""] {
    tab.type("Percent green", typed)
    tab.press("enter")
    expect tab.count(css(".bars")) == 0
    expect tab.is_visible("Give a whole number from 0 to 100.") == (typed != "")
  }

  tab.type("Percent green", "28%")
  expect tab.value("Slide to your estimate") == "28" and tab.is_enabled("Dissolve the rind")
  tab.type("Slide to your estimate", "100")
  expect tab.value("Percent green") == "100"
  tab.click("Dissolve the rind")
  expect tab.texts(css(".errors .amount")) == ["+4.6", "+69.9", "+74.5"]
  expect tab.is_visible("Your eye needs the work")
}
