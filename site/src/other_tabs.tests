import test_tabs { BrowserTab, css, open_tab }
import ./playing {
  barn_picking, barn_puzzle, click_each, diary_page, pick_too_few, question, send_from,
  solve_barn_puzzle, warning,
}
import ./stored { miss_saves, store_games, stored_games }

with test_tabs

test "two tabs on one puzzle share its afternoons" {
  (one, other) = (open_tab(barn_puzzle), open_tab(barn_puzzle))
  send_from(one, "School", [])
  send_from(other, "Barn", ["Home–Oak"])
  expect one.count(css(".entry")) == 2 and one.texts(css(".hidings b")) == ["6"]
}

// All that shows, but for the warning about a rosette that Gran's help has already cost.
fn all_but_the_warning(tab: BrowserTab) -> Text { tab.screen().replace(" {warning}", "") }

test "another tab that neither watches nor picks changes nothing here, whatever I'm doing" {
  set_time_limit(120s)
  here: List<List<Str>> = [
    [diary_page(1), question],
    ["Home"],
    ["Mill", "Home–Mill"],
    ["Church", "Send her home"],
    ["Go picking", "Barn", "Oak", "Mill"],
  ]
  there: List<List<Str>> = [
    ["Next afternoon", "Ask Gran"],
    [question],
    ["Amblewick", "Little Dawdle"],
  ]
  tab = open_tab(barn_puzzle)
  send_from(tab, "School", ["Barn–Oak", "Pond–School"])
  send_from(tab, "School", [])
  click_each(tab, each(here))
  before = all_but_the_warning(tab)
  click_each(open_tab(barn_puzzle), each(there))
  expect all_but_the_warning(tab) == before
}

test "a game isn't wiped when another tab, which has forgotten it, starts the same puzzle" {
  (one, other) = (open_tab(barn_puzzle), open_tab("/?village=1&puzzle=71"))
  solve_barn_puzzle(one)
  store_games(other, none)
  other.visit(barn_puzzle)
  expect one.count(css(".entry")) == 3 and other.count(css(".entry")) == 3
}

test "a tab that's behind can't undo a picking, and takes up the finished game" {
  elsewhere = open_tab(barn_puzzle, browser: "elsewhere")
  pick_too_few(elsewhere)

  tab = open_tab(barn_puzzle)
  miss_saves(tab, elsewhere)
  moves: List<List<Str>> = [
    ["Send her home"],
    ["Ask Gran"],
    ["Amblewick", "Little Dawdle"],
    barn_picking + ["Chance it"],
  ]
  click_each(tab, each(moves))
  expect tab.is_visible("You picked 3 handfuls, and needed 5.")
  tab.reload()
  expect tab.is_visible("You picked 3 handfuls, and needed 5.") and tab.count(css(".earned")) == 0
}

test "a tab that's ahead keeps its game when it finds a save that it had missed" {
  tab = open_tab(barn_puzzle)
  tab.click("Ask Gran")
  early = stored_games(tab)
  send_from(tab, "School", [])
  store_games(tab, early, is_heard: false)
  send_from(tab, "Barn", ["Home–Oak"])
  tab.reload()
  expect tab.count(css(".entry")) == 2 and tab.texts(css(".hidings b")) == ["6"]
}

test "a guess that's being asked about is dropped if another tab finishes first" {
  (one, other) = (open_tab(barn_puzzle), open_tab(barn_puzzle))
  click_each(one, ["Go picking", "Oak", "Home", "Set out"])
  pick_too_few(other)
  one.click("Chance it")
  expect one.is_visible("You picked 3 handfuls, and needed 5.")
}
