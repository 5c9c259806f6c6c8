// What a link does in the browser that opens it.
import sim { always }
import test_tabs { BrowserTab, css, wait }
import ./link { Link }
import ./playing {
  boxed, estimate, green_places, ledger_cells, loaf_link, notices, open_still, other_link, read_all,
  read_face, refusal, saw_at, slice_like_a_loaf, stage_colors, under_way,
}
import ./samples { at_x }

with test_tabs

const loaf_shares: List<Text> = ["18.3%", "32.1%", "40.8%"]
const other_shares: List<Text> = ["21.0%", "24.5%", "40.8%"]

fn expect_just_linked(tab: BrowserTab) {
  expect tab.count(css(".face canvas")) == 3 and boxed(tab) == ["", "", ""]
  expect tab.value("Percent green") == "" and tab.is_visible("Practice")
  expect tab.address() == "/?stone=4" and not tab.is_visible(refusal)
  wait(1s)
  expect green_places(tab) == 0
}

test "a link's round is kept like any other, and trying again leaves the stone uncut" {
  set_time_limit(120s)
  tab = open_still(loaf_link)
  expect_just_linked(tab)
  read_face(tab, 1, "22")
  tab.reload()
  expect tab.count(css(".face canvas")) == 3 and boxed(tab) == ["22", "", ""]
  tab.click("New stone")
  expect not tab.is_visible("Practice")
  tab.back()
  expect boxed(tab) == ["22", "", ""] and tab.is_visible("Practice")

  read_all(tab, [22, 35, 45])
  estimate(tab, "33")
  expect tab.texts(css(".count strong")) == loaf_shares
  tab.click("Try this stone again")
  expect tab.is_visible("Cut 1 of 3") and tab.is_visible("Practice")
  slice_like_a_loaf(tab)
  estimate(tab, "26")
  expect ledger_cells(tab).is_empty()
}

test "a damaged link, or one with a cut that's refused, leaves a stone that still counts" {
  set_time_limit(120s)
  too_small = Link { number: 4, planes: [at_x(1), at_x(2), at_x(40)] }
  tab = open_still(each("/?stone=4&cuts=junk", "/?stone=4&cuts=", "/{too_small.query()}"))
  expect notices(tab) == [refusal] and tab.address() == "/?stone=4"
  expect tab.is_visible("Cut 1 of 3") and not tab.is_visible("Practice")
  expect tab.stored(:local, "stone/4") is none
  slice_like_a_loaf(tab)
  estimate(tab, "30")
  expect ledger_cells(tab)[..3] == ["No. 4", "25.5%", "30%"] and not tab.is_visible(refusal)
}

test "a link's cuts aren't made in any stone but its own" {
  set_time_limit(120s)
  tab = open_still(loaf_link.replace("stone=4&", each("", "stone=0&", "stone=7&")))
  wait(1s)
  expect tab.is_visible(refusal) and tab.is_visible("Cut 1 of 3")
  tab.click("New stone")
  expect not tab.is_visible(refusal)
}

test "a link opens a stone that has been estimated, in every tab, and leaves its entry alone" {
  set_time_limit(120s)
  first = open_still("/?stone=4")
  for position in [-10, 12, 25] { saw_at(first, position) }
  read_all(first, [21, 25, 40])
  estimate(first, "31")
  entry = ledger_cells(first)
  first.visit("/?stone=4&cuts=junk")
  expect first.is_visible(refusal) and first.is_visible("Try this stone again")

  tab = open_still(loaf_link)
  expect_just_linked(tab)

  // These still aren't the faces of the first tab's link.
  expect notices(first) == [refusal] and first.is_visible("Practice")
  first.reload()
  expect_just_linked(first)
  estimate(tab, "26")
  expect tab.texts(css(".count strong")) == loaf_shares
  expect entry.size == 8 and ledger_cells(tab) == entry
}

test "a link gives back no cut of a half-played stone, and works once that's finished" {
  set_time_limit(120s)
  tab = open_still("/?stone=4")
  saw_at(tab, -10)
  read_face(tab, 1, "21")
  tab.visit(loaf_link)
  expect notices(tab) == under_way
  expect boxed(tab) == ["21"] and not tab.is_visible("Practice") and tab.address() == "/?stone=4"
  for position in [12, 25] { saw_at(tab, position) }
  read_all(tab, [21, 25, 40])
  estimate(tab, "31")
  expect ledger_cells(tab)[..3] == ["No. 4", "25.5%", "31%"]
  tab.visit(loaf_link)
  expect_just_linked(tab)
}

test "a refusal is in sight on a phone, however far the stone has been played" {
  set_time_limit(120s)
  tab = open_still("/?stone=4")
  tab.resize(390, 700)
  moves = each(0, 3, 4)
  if moves >= 3 { slice_like_a_loaf(tab) }
  if moves == 4 { estimate(tab, "30") }
  tab.visit("/?stone=4&cuts=junk")
  wait(1s)
  notice = tab.bounding_box(css(".unused-link"))
  expect notice.y >= 0.0 and notice.y + notice.height <= 700.0
}

test "a link that's opened again finds its readings, and then its report" {
  set_time_limit(120s)
  tab = open_still(loaf_link)
  read_all(tab, [22, 35])
  tab.visit(loaf_link)
  expect boxed(tab) == ["22", "35", ""] and tab.is_visible("Practice") and notices(tab).is_empty()
  read_face(tab, 3, "45")
  estimate(tab, "33")
  tab.visit(loaf_link)
  expect tab.texts(css(".panel .total .amount")) == ["+7.5"] and notices(tab).is_empty()
  expect ledger_cells(tab).is_empty()

  tab.visit(other_link)
  expect_just_linked(tab)
  tab.visit(loaf_link)
  expect notices(tab) == under_way
  estimate(tab, "30")
  expect tab.texts(css(".count strong")) == other_shares
}

test "a link leaves a first try alone, though it has that try's cuts" {
  set_time_limit(120s)
  tab = open_still("/?stone=4")
  saw_at(tab, 3)
  read_face(tab, 1, "32")
  tab.visit(loaf_link)
  expect notices(tab) == under_way and tab.is_visible("Cut 2 of 3")
  expect boxed(tab) == ["32"] and not tab.is_visible("Practice")

  for position in [-20, 25] { saw_at(tab, position) }
  read_all(tab, [32, 18, 41])
  tab.visit(loaf_link)
  expect notices(tab).is_empty() and not tab.is_visible("Practice")
  expect boxed(tab) == ["32", "18", "41"]

  estimate(tab, "26")
  entry = ledger_cells(tab)
  expect entry.size == 8
  for shown in [open_still(loaf_link), tab] {
    expect shown.texts(css(".panel .total .amount")) == ["+0.5"] and notices(shown).is_empty()
    expect shown.is_visible("Your sampling needs the work") and not shown.is_visible("Practice")
    expect shown.texts(css(".count strong")) == ["32.1%", "18.3%", "40.8%"]
    expect ledger_cells(shown) == entry
  }
}

test "the player's own link opens her stone as the plain address would, lying as it did" {
  set_time_limit(120s)
  tab = open_still("/?stone=4")
  tab.click("Tip it over")
  slice_like_a_loaf(tab)
  estimate(tab, "26")
  tab.click("Copy a link to these cuts")
  (_, query) = (tab.copied() else "").cut('?')
  saved = tab.stored(:local, "stone/4")
  tab.reload()
  plain = (stage_colors(tab), tab.screen())
  tab.visit("/?{query else ""}")
  expect (stage_colors(tab), tab.screen()) == plain and tab.stored(:local, "stone/4") == saved
}

test "a link opens a report on its cuts from the other side, which keeps its own link" {
  set_time_limit(120s)
  tab = open_still("/?stone=4")
  for _ in 0..2 { tab.click("Quarter turn") }
  for position in [20, -3, -25] { saw_at(tab, position) }
  estimate(tab, "26")
  tab.visit(loaf_link)
  expect tab.texts(css(".panel .total .amount")) == ["+0.5"]
  expect verdict(tab) == "Eye and sampling both need work"
  expect not tab.is_visible("Practice") and notices(tab).is_empty()
  tab.click("Copy a link to these cuts")
  expect (tab.copied() else "").ends_with(
    "/?stone=4&cuts=-961.0.-280.20_-961.0.-280.-3_-961.0.-280.-25_2816195788"
  )
}

test "a refusal lasts until a reload, or until the player has made the link's cuts herself" {
  set_time_limit(120s)
  tab = open_still("/?stone=4")
  always(
    () => not tab.is_visible("Practice"),
    () => {
      saw_at(tab, 3)
      tab.visit(loaf_link[..loaf_link.size - 1])
      expect notices(tab) == [refusal]
      tab.visit(loaf_link)
      expect notices(tab) == under_way
      tab.reload()
      expect notices(tab).is_empty()
      tab.visit(loaf_link)
      saw_at(tab, -20)
      expect notices(tab) == under_way
      saw_at(tab, 25)
      expect notices(tab).is_empty()
    },
  )
}

test "a link opens in a browser that won't store it" {
  set_time_limit(120s)
  tab = open_still("/?stone=5")
  tab.set_storage_full(true)
  tab.visit(loaf_link)
  expect_just_linked(tab)
  expect tab.has_text(css(".unsaved"), "couldn't be saved")
  estimate(tab, "33")
  expect tab.texts(css(".count strong")) == loaf_shares
}

fn verdict(tab: BrowserTab) -> Text { tab.texts(css(".panel h2"))[0] }

test "cuts that a link chose are the sender's sampling, and the same cuts by hand are the player's" {
  set_time_limit(120s)
  tab = open_still(loaf_link)
  read_all(tab, [18, 32, 41])
  estimate(tab, "30")
  expect tab.texts(css(".errors .sampling .amount")) == ["+4.6"]
  expect verdict(tab) == "The sender's sampling needs the work"
  tab.reload()
  expect verdict(tab) == "The sender's sampling needs the work"
  tab.click("Try this stone again")
  slice_like_a_loaf(tab)
  estimate(tab, "30")
  expect verdict(tab) == "Your sampling needs the work"
}

test "the verdict on the player's eye and the sender's sampling fits a phone" {
  set_time_limit(120s)
  tab = open_still(loaf_link)
  tab.resize(320, 640)
  read_all(tab, [22, 35, 45])
  estimate(tab, "33")
  expect verdict(tab) == "Your eye and the sender's sampling need work"
  expect not tab.overflows_horizontally(css("html, .panel, .panel h2"))
}

// Stone 4's faces are 18.3%, 32.1% and 40.8% green, which is 4.6 points more than the whole.
test "whoever chose the cuts answers for the sampling, by whatever route the report is reached" {
  set_time_limit(240s)
  (is_sent, percents, expected) = each(
    (true, [18, 32, 41], "The sender's sampling needs the work"),
    (true, [22, 35, 45], "Your eye and the sender's sampling need work"),
    (true, [48, 62, 71], "Your eye needs the work"),
    (false, [18, 32, 41], "Your sampling needs the work"),
    (false, [22, 35, 45], "Eye and sampling both need work"),
  )

  // This tab hears of the try from the other.
  watcher = open_still("/?stone=4")
  tab = open_still(if is_sent { loaf_link } else { "/?stone=4" })
  if not is_sent { slice_like_a_loaf(tab) }
  read_all(watcher, percents)
  tab.visit(loaf_link)
  estimate(tab, "30")
  expect verdict(tab) == expected and verdict(watcher) == expected
  tab.click("Next stone")
  tab.back()
  expect verdict(tab) == expected
  for address in ["/?stone=4", loaf_link] {
    watcher.visit(address)
    expect verdict(watcher) == expected
  }
}

test "a link's try that an earlier version saved keeps that version's verdict" {
  set_time_limit(120s)
  tab = open_still("/?stone=5")
  cuts = [-20, 3, 25].map(layer => `{"normal":{"x":961,"y":0,"z":280},"layer":` + "{layer}}")
  moves = `"planes":[` + cuts.join(",") + `],"retries":1,"is_practice":true`
  tab.store(:local, "stone/4", `{"progress":{"number":4,` + moves + "}}")
  tab.visit(loaf_link)
  estimate(tab, "30")
  expect verdict(tab) == "Your sampling needs the work" and tab.is_visible("Practice")
}
