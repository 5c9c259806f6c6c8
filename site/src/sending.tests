// Links that are copied from one browser's report and opened in another.
import test_tabs { BrowserTab, css }
import ./playing {
  boxed, drag_stone, estimate, ledger_cells, loaf_link, open_still, read_all, refusal, saw_at,
  slice_like_a_loaf,
}

with test_tabs

const button = "Copy a link to these cuts"

// A whole link's path and query, which is what a test's tab opens.
fn without_site(address: Str) -> Text {
  ["http:" | "https:", "", _, rest] = address.split('/').list() else panic("a link names its site")
  "/{rest}"
}

fn copied_link(tab: BrowserTab) -> Text {
  tab.click(button)
  expect tab.is_visible("Link copied.") and tab.count(css(".uncopied")) == 0
  without_site(tab.copied() else "")
}

// A friend opens the tab's link in a fresh browser, and estimates without readings.
fn judged_by_a_friend(tab: BrowserTab) -> BrowserTab {
  friend = open_still(copied_link(tab), browser: "friend")
  estimate(friend, "30")
  friend
}

test "a friend reads the same three faces, as practice" {
  set_time_limit(120s)
  tab = open_still("/?stone=4")
  slice_like_a_loaf(tab)
  read_all(tab, [18, 32, 41])
  expect not tab.is_visible(button)
  estimate(tab, "26")
  expect copied_link(tab) == loaf_link

  friend = open_still(loaf_link, browser: "friend")
  expect boxed(friend) == ["", "", ""] and not friend.is_visible(button)
  read_all(friend, [22, 35, 45])
  expect friend.texts(css(".combined")) == ["Your readings come to 33.6%."]
  estimate(friend, "33")
  expect friend.texts(css(".bars .sampling .amount")) == ["30.1%"]
  expect friend.texts(css(".errors .amount")) == ["+4.6", "+2.9", "+3.5", "−0.6", "+7.5"]
  expect friend.is_visible("Practice") and copied_link(friend) == loaf_link
  expect ledger_cells(friend).is_empty() and ledger_cells(tab).size == 8
}

test "the link is the same whatever was read, estimated or slid, or was in the address" {
  set_time_limit(120s)
  tab = open_still("/?stone=4&from=chat#top")
  slice_like_a_loaf(tab)
  estimate(tab, "40")
  tab.type("Slices parallel to cut 1", "-10")
  expect tab.is_visible("Beside cut 1") and copied_link(tab) == loaf_link
}

test "cuts in a stone that was turned arrive in order" {
  set_time_limit(120s)
  tab = open_still("/?stone=7")
  saw_at(tab, -10)
  tab.click("Quarter turn")
  saw_at(tab, 5)
  tab.click("Tip it over")
  saw_at(tab, -8)
  estimate(tab, "30")
  expect judged_by_a_friend(tab).texts(css(".count"))
    == ["41.3% 1,190 of 2,884 cells", "19.5% 619 of 3,171 cells", "29.4% 885 of 3,006 cells"]
}

test "so do cuts in a stone that was dragged, or turned right round" {
  set_time_limit(120s)
  tab = open_still("/?stone=58")
  is_dragged = each(true, false)
  for position in [-12, 4, 9] {
    if is_dragged {
      drag_stone(tab, 83.0, 30.0 + 5.0 * F64(position))
    } else {
      for _ in 0..2 { tab.click("Quarter turn") }
    }

    saw_at(tab, position)
  }

  estimate(tab, "30")
  expect judged_by_a_friend(tab).texts(css(".count")) == tab.texts(css(".count"))
}

test "a practice try's link has that try's cuts" {
  set_time_limit(120s)
  tab = open_still("/?stone=4")
  slice_like_a_loaf(tab)
  estimate(tab, "26")
  expect copied_link(tab) == loaf_link
  tab.click("Try this stone again")
  for position in [-10, 12, 25] { saw_at(tab, position) }
  estimate(tab, "26")
  expect judged_by_a_friend(tab).texts(css(".bars .sampling .amount")) == ["27.0%"]
}

test "a link that's moved to another stone isn't used, and that stone still counts" {
  set_time_limit(120s)
  tab = open_still("/?stone=5")
  tab.click("Quarter turn")
  for position in [0, 15, -30] { saw_at(tab, position) }
  estimate(tab, "30")
  friend = open_still(copied_link(tab).replace("stone=5", "stone=4"), browser: "friend")
  expect friend.is_visible(refusal)
  expect friend.is_visible("Cut 1 of 3") and not friend.is_visible("Practice")
  slice_like_a_loaf(friend)
  estimate(friend, "30")
  expect ledger_cells(friend)[..3] == ["No. 4", "25.5%", "30%"]
}

type RefusingCopier {}

RefusingCopier is Copier {
  fn write(self, _text: Str) -> Copier.write { :refused }
}

test "a link that can't be copied is shown, and fits a phone" with Copier = RefusingCopier {} {
  set_time_limit(120s)
  tab = open_still("/?stone=4")
  tab.resize(320, 640)
  slice_like_a_loaf(tab)
  estimate(tab, "26")
  tab.click(button)
  field = "Copy this link by hand"
  expect without_site(tab.value(field)) == loaf_link and tab.is_focused(field)
  expect not tab.is_visible("Link copied.")
  expect not tab.overflows_horizontally(css("html, .uncopied textarea"))
  for target in [button, field] {
    box = tab.bounding_box(target)
    expect box.x >= 0.0 and box.x + box.width <= 320.0
    expect box.y >= 0.0 and box.y + box.height <= 640.0
  }

  tab.click("Try this stone again")
  for position in [-10, 12, 25] { saw_at(tab, position) }
  estimate(tab, "26")
  expect tab.count(css(".uncopied")) == 0
}
