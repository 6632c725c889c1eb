// Steps and questions that the page tests share.
import test_tabs { BrowserTab, css, wait }

// This puzzle has 3 handfuls on Barn–Oak and 2 on Barn–School, and Gran needs 3 afternoons for it.
pub const barn_puzzle = "/?village=1&code=b0668449"

pub fn send_from(tab: BrowserTab, start: Str, gates: [Str]) {
  tab.click(start)
  if tab.is_visible("Open all") { tab.click("Open all") }
  for gate in gates { tab.click(gate) }
  tab.click("Send her home")
  tab.click("Skip to the end")
}

// Whether the map has a line of this class on each of these lanes, and on no other.
pub fn draws(tab: BrowserTab, class: Str, lanes: [Str]) -> Bool {
  tab.count(css(".{class}")) == lanes.size
    and lanes.all(lane => tab.count(css(".{class}[data-lane='{lane}']")) == 1)
}

// How many of a lane's pips are full, and how many it has.
pub fn pips(tab: BrowserTab, lane: Str) -> (Int, Int) {
  (
    tab.count(css("[aria-label='{lane}'] .pip.certain")),
    tab.count(css("[aria-label='{lane}'] .pip")),
  )
}

// Each press is a lane in a patch's list, such as "3 on Barn–Oak".
pub fn pencil_in(tab: BrowserTab, presses: [Str]) {
  tab.click("Patches")
  click_each(tab, presses)
}

pub fn standing(tab: BrowserTab) -> Text { tab.texts(css(".hunch p")).join("") }

// Each marked place and the number that it shows, such as "Church 2".
pub fn forks(tab: BrowserTab) -> List<Text> {
  tab.texts(css(".place .name")).flat_map(
    name => tab.texts(css(".place[aria-label='{name}'] .fork")).map(ways => "{name} {ways}")
  )
}

pub const no_hunch = "Press a lane to pencil its patch there."

// These three afternoons leave only the true hiding.
pub fn solve_barn_puzzle(tab: BrowserTab) {
  send_from(tab, "School", [])
  send_from(tab, "Barn", ["Home–Oak"])
  send_from(tab, "School", ["Barn–Oak", "Pond–School"])
}

// This walk has all of the barn puzzle's berries. If the notebook can't promise that, the page is
// left asking whether to chance it.
pub const barn_picking: List<Str> = ["Go picking", "School", "Barn", "Oak", "Home", "Set out"]

pub fn pick_by_the_barn(tab: BrowserTab) { click_each(tab, barn_picking) }

// This walk gathers 3 of the 5 handfuls that the barn puzzle needs.
pub fn pick_too_few(tab: BrowserTab) {
  click_each(tab, ["Go picking", "Barn", "Oak", "Home", "Set out", "Chance it"])
}

// The pages count from 1, and the diary lists its latest first.
pub fn diary_page(page: Int) -> Text { css(".diary li:nth-last-child({page}) .entry") }

pub const question = "What would Gran have tried?"
pub const warning = "Before the picking, her advice costs the third rosette."

// What Gran says that she'd have tried.
pub fn answer(tab: BrowserTab) -> List<Text> { tab.texts(css(".hindsight p")) }

// Just after Tansy gets home, the question takes no click, since that may be meant for Skip.
pub fn wait_until_gran_can_be_asked() { wait(2s) }

pub fn click_each(tab: BrowserTab, labels: [Str]) {
  for label in labels { tab.click(label) }
}

pub fn deal_again(tab: BrowserTab) {
  tab.click("New puzzle")
  if tab.is_visible("Start afresh") { tab.click("Start afresh") }
}
