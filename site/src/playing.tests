// Steps and readings that the page's tests share.
import test_tabs { BrowserTab, TestColor, css, open_blank_tab, wait }
import ./pixels { is_green }

// Opens the page with its animations off, which are slow to paint.
pub fn open_still(address: Str, browser: Str = "tab") -> BrowserTab {
  tab = open_blank_tab(browser: browser)
  tab.set_reduced_motion(true)
  tab.visit(address)
  tab
}

// Presses the mouse on the stone, and keeps it down.
pub fn grab_stone(tab: BrowserTab) {
  tab.point_at(css("#stage"), 200.0, 200.0)
  tab.pointer_down()
}

// Moves the mouse this many pixels from where it grabbed the stone, and lets go.
pub fn let_go(tab: BrowserTab, across: F64, down: F64) {
  tab.point_at(css("#stage"), 200.0 + across, 200.0 + down)
  tab.pointer_up()
}

pub fn drag_stone(tab: BrowserTab, across: F64, down: F64) {
  grab_stone(tab)
  let_go(tab, across, down)
}

pub fn saw_at(tab: BrowserTab, position: Int) {
  tab.type("Slide the saw", "{position}")
  tab.click("Saw here")
}

// Makes three parallel cuts across the stone's length.
pub fn slice_like_a_loaf(tab: BrowserTab) {
  for position in [-20, 3, 25] { saw_at(tab, position) }
}

// The link to those cuts in stone 4.
pub const loaf_link = "/?stone=4&cuts=961.0.280.-20_961.0.280.3_961.0.280.25_268117746"

// A link to the cuts at -10, 12 and 25 in the same stone.
pub const other_link = "/?stone=4&cuts=961.0.280.-10_961.0.280.12_961.0.280.25_3010697200"

// What a tab says of a link that it couldn't use.
pub const refusal = "This link's cuts couldn't be used."

pub const under_way: List<Text> = [
  "{refusal} A try at this stone is under way. Finish it, and then open the link again.",
]

pub fn notices(tab: BrowserTab) -> List<Text> { tab.texts(css(".unused-link")) }

// `number` counts the cuts from 1.
pub fn read_face(tab: BrowserTab, number: Int, text: Str) {
  tab.type("Your reading of cut {number}", text)
}

pub fn read_all(tab: BrowserTab, percents: [Int]) {
  for place, percent in percents { read_face(tab, place + 1, "{percent}") }
}

// What's in each card's box.
pub fn boxed(tab: BrowserTab) -> List<Text> {
  List.filled_by(
    tab.count(css(".face input[inputmode]")),
    place => tab.value("Your reading of cut {place + 1}"),
  )
}

pub fn estimate(tab: BrowserTab, percent: Str) {
  tab.type("Percent green", percent)
  tab.click("Dissolve the rind")
}

// The open ledger's table, with eight cells for each stone, and the latest stone first.
pub fn shown_cells(tab: BrowserTab) -> List<Text> { tab.texts(css(".ledger tbody td")) }

// Opens the ledger for its cells, and closes it again.
pub fn ledger_cells(tab: BrowserTab) -> List<Text> {
  tab.click("Ledger")
  cells = shown_cells(tab)
  tab.press("escape")
  cells
}

pub fn clear_ledger(tab: BrowserTab) {
  for label in ["Ledger", "Clear the ledger", "Clear it", "Close"] { tab.click(label) }
}

// `across` and `down` are fractions of the stage's size.
pub fn stage_color(tab: BrowserTab, across: F64, down: F64) -> TestColor {
  box = tab.bounding_box(css("#stage"))
  tab.color_at(css("#stage"), across * box.width, down * box.height)
}

pub fn looks_like_rind(color: TestColor) -> Bool { color.a == 255 and color.g < color.r + 30 }

// The colors at nine places in a row across the stone, at this moment.
fn row_of_colors(tab: BrowserTab) -> List<TestColor> {
  List.filled_by(9, place => stage_color(tab, 0.34 + 0.04 * F64(place), 0.45))
}

// Those colors, once the stage has been painted.
pub fn stage_colors(tab: BrowserTab) -> List<TestColor> {
  wait(1s)
  row_of_colors(tab)
}

// How many of those places are plainly green.
pub fn green_places(tab: BrowserTab) -> Int {
  row_of_colors(tab).count(color => color.a == 255 and is_green(color.r, color.g, margin: 50))
}
