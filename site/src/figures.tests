// The figures of the two reports that the tests of saves come back to. Both are on stone 4, sawn at
// -20, 3 and 25.
import test_tabs { BrowserTab, css }

// The stone's share, the faces' and the estimate, and then the sampling error, reading and miss.
pub fn shares_and_errors(tab: BrowserTab) -> List<Text> { tab.texts(css(".panel .amount")) }

// Those, and the ledger's cells, for an estimate of 30 with no readings.
pub const unread_figures: List<Text> = ["25.5%", "30.1%", "30.0%", "+4.6", "−0.1", "+4.5"]
pub const unread_entry: List<Text> = ["No. 4", "25.5%", "30%", "+4.6", "−0.1", "—", "—", "+4.5"]

// The sampling error, the reading error, its eye and allowance, the miss, and the three slips.
pub fn errors_and_slips(tab: BrowserTab) -> List<Text> {
  tab.texts(css(".panel .errors .amount, .slip strong"))
}

// Those, and the ledger's cells, for readings of 18, 32 and 41 and an estimate of 26.
pub const read_figures: List<Text> = [
  "+4.6", "−4.1", "−0.1", "−4.0", "+0.5", "−0.3", "−0.1", "+0.2",
]

pub const read_entry: List<Text> = ["No. 4", "25.5%", "26%", "+4.6", "−4.1", "−0.1", "−4.0", "+0.5"]
