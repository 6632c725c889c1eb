// Steps and questions that the page tests share.
import test_tabs { BrowserTab, css, open_tab }

// This puzzle has 3 handfuls on Barn–Oak and 2 on Barn–School, and Gran needs 3 afternoons for it.
pub const barn_puzzle = "/?village=1&code=b0668449"

pub fn send_from(tab: BrowserTab, start: Str, gates: [Str]) {
  tab.click(start)
  if tab.is_visible("Open all") { tab.click("Open all") }
  for gate in gates { tab.click(gate) }
  tab.click("Send her home")
  tab.click("Skip to the end")
}

// Whether the map has a line of this class on each of these lanes, and on no other.
pub fn draws(tab: BrowserTab, class: Str, lanes: [Str]) -> Bool {
  tab.count(css(".{class}")) == lanes.size
    and lanes.all(lane => tab.count(css(".{class}[data-lane='{lane}']")) == 1)
}

// How many of a lane's pips are full, and how many it has.
pub fn pips(tab: BrowserTab, lane: Str) -> (Int, Int) {
  (
    tab.count(css("[aria-label='{lane}'] .pip.certain")),
    tab.count(css("[aria-label='{lane}'] .pip")),
  )
}

// These three afternoons leave only the true hiding.
pub fn solve_barn_puzzle(tab: BrowserTab) {
  send_from(tab, "School", [])
  send_from(tab, "Barn", ["Home–Oak"])
  send_from(tab, "School", ["Barn–Oak", "Pond–School"])
}

pub fn click_each(tab: BrowserTab, labels: [Str]) {
  for label in labels { tab.click(label) }
}
