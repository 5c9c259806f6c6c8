// Ways for a test to put a stone's save in a browser, as another tab would.
import json
import test_tabs { BrowserTab }
import ./attempt { Progress }
import ./playing { open_still }
import ./saves { Save }

// A tab that hasn't heard of a save only finds it at its next move, or on a reload.
pub fn plant_save(tab: BrowserTab, progress: Progress, is_heard: Bool = true) {
  tab.store(:local, "stone/{progress.number}", json.encode(Save { progress }), is_heard: is_heard)
}

// Copies stone 4's save between two browsers, so that the test chooses when one hears of the other.
pub fn copy_save(from: BrowserTab, to: BrowserTab, is_heard: Bool = true) {
  to.store(:local, "stone/4", from.stored(:local, "stone/4"), is_heard: is_heard)
}

// Opens a stone that was left with this progress.
pub fn open_saved(progress: Progress) -> BrowserTab {
  tab = open_still("/?stone={progress.number}")
  plant_save(tab, progress, is_heard: false)
  tab.reload()
  tab
}
