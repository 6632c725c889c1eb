// The proof in rules/secrecy.stet stops at the game. These tests play two puzzles side by side, and
// compare what the page draws and says.
import test_tabs { BrowserTab, css, open_tab }
import ./playing { click_each, pips, question, wait_until_gran_can_be_asked }
import ./rules/levels { Level, levels }

with test_tabs

// All the elements, whether or not they show, and then each kind that depends on the game.
const counted = [
  "*", ".tree", ".pip", ".certain", ".handful", ".narrowed", ".closed", ".footprints", ".trail",
  ".passed-up", ".better-walk", ".picking", ".picked", ".possible", ".primary", ".good-news",
  ".hatching", ".pencilled", ".spot", ".fork", ".tick", ".half-moon", ".cross",
]

fn attribute_of(tab: BrowserTab, selector: Str, name: Str) -> Text {
  if tab.count(css(selector)) == 0 { "" } else { tab.attribute(css(selector), name) else "" }
}

fn lane_as_drawn(tab: BrowserTab, lane: Str) -> Text {
  sign = ".sign[aria-label='{lane}']"
  said = attribute_of(tab, sign, "aria-description")
  blush = attribute_of(tab, "{sign} .pip-board", "fill")
  dots = attribute_of(tab, ".footprints[data-lane='{lane}']", "stroke-width")
  "{lane}: {said}, {pips(tab, lane)}, {blush}, {dots}, {tab.count(css("[data-lane='{lane}']"))}"
}

fn map_as_drawn(tab: BrowserTab, level: Level) -> List<Text> {
  level.village.lane_ids().map(id => lane_as_drawn(tab, level.lane_name(id)))
    + counted.map(selector => "{tab.count(css(selector))} of {selector}")
    + [attribute_of(tab, ".tansy", "transform")]
}

// The screen's first line is left out. It's the address, which has the puzzle's code.
fn all_that_shows(tab: BrowserTab, level: Level) -> List<Text> {
  said = tab.screen().lines()[1..].map(line => "{line}")
  forecast = List.filled_by(
    tab.count(css(".shares > *")),
    way => attribute_of(tab, ".shares > :nth-child({way + 1})", "data-tip"),
  )
  said + forecast + map_as_drawn(tab, level)
}

// In each pair, the berries are on different lanes, and Gran needs a different number of
// afternoons. But her first two plans send Tansy the same ways. The hunch is right in just the
// first.
test "until the picking, two puzzles that send her the same ways look the same" {
  set_time_limit(240s)
  (village, puzzles, hunch, walk) = each(
    (1, [0, 22], "3 on Barn–Oak", ["Pond", "Barn", "Oak", "Home"]),
    (2, [43, 1763], "4 on Barn–Forge", ["Well", "Dovecote", "Mill", "Home"]),
    (3, [1234, 57586], "5 on Barn–Hives", ["Pond", "Oak", "Orchard", "Home"]),
  )
  level = levels[village - 1]
  tabs = puzzles.map(puzzle => open_tab("/?village={village}&puzzle={puzzle}", browser: "{puzzle}"))
  moves: List<List<Str>> = [
    [],
    ["Patches", hunch],
    ["Ask Gran", "Send her home"],
    ["Skip to the end", "Lanes"],
    ["Next afternoon", "Ask Gran", "Send her home", "Skip to the end"],
    ["Next afternoon", "Ask Gran", "Diary"],
    ["Patches", "Go picking"] + walk,
    ["Set out"],
  ]
  for labels in moves {
    for tab in tabs { click_each(tab, labels) }
    expect all_that_shows(tabs[0], level) == all_that_shows(tabs[1], level)
  }

  // The picking gives it away, which shows that a difference would have been seen.
  for tab in tabs { tab.click("Chance it") }
  expect tabs[0].texts(css(".report p"))[0] != tabs[1].texts(css(".report p"))[0]
  expect map_as_drawn(tabs[0], level) != map_as_drawn(tabs[1], level)
  expect tabs[0].is_visible("Your hunch was right.") and tabs[1].is_visible("Your hunch was wrong.")
}

test "so does what Gran would have tried, and the warning before it" {
  tabs = [0, 22].map(puzzle => open_tab("/?village=1&puzzle={puzzle}", browser: "{puzzle}"))
  for label in ["Pond", "Send her home", "Skip to the end", question] {
    for tab in tabs { tab.click(label) }
    expect all_that_shows(tabs[0], levels[0]) == all_that_shows(tabs[1], levels[0])
    if label == "Skip to the end" { wait_until_gran_can_be_asked() }
  }

  expect tabs[0].has_text(css(".hindsight"), "at most 26 of 72 hidings, and yours 70.")
}
