// Links to one stone that are opened together, so that each tab saves before it hears of the
// others.
import test_tabs { BrowserTab, css }
import ./playing { estimate, loaf_link, open_still, other_link }

with test_tabs

const under_way: List<Text> = [
  "This link's cuts couldn't be used. A try at this stone is under way. Finish it, and then open the link again.",
]

fn notices(tab: BrowserTab) -> List<Text> { tab.texts(css(".unused-link")) }

// The tabs are in different browsers, so that the test chooses when each hears of another's save.
fn hear(tab: BrowserTab, of: BrowserTab) {
  tab.store(:local, "stone/4", of.stored(:local, "stone/4"))
}

test "of two links that are opened together, the one that loses says so" {
  set_time_limit(120s)
  (loser, winner) = (open_still(loaf_link), open_still(other_link, browser: "other"))
  hear(loser, winner)
  hear(winner, loser)
  expect notices(loser) == under_way and notices(winner).is_empty()
  estimate(loser, "26")
  expect loser.texts(css(".bars .sampling .amount")) == ["27.0%"] and notices(loser).is_empty()
}
