import test_tabs { BrowserTab, css, open_blank_tab, open_tab }
import ./playing {
  barn_puzzle, click_each, deal_again, pick_by_the_barn, send_from, solve_barn_puzzle,
}
import ./stored { open_with, store_games, stored_shelf, ten_begun }

with test_tabs

test "a reload in the middle of her walk still spends the afternoon" {
  tab = open_tab(barn_puzzle)
  tab.click("Send her home")
  tab.visit("/")
  expect tab.is_visible("Afternoon 1: a detour of 3 minutes")
  expect tab.texts(css(".hidings b")) == ["20"]
}

test "a game that's been played outlasts ten new puzzles" {
  set_time_limit(120s)
  tab = open_tab("/?village=1&puzzle=1")
  send_from(tab, "School", [])
  for _ in 0..10 { deal_again(tab) }
  tab.visit("/?village=1&puzzle=1")
  expect tab.texts(css(".hidings b")) == ["20"] and tab.count(css(".entry")) == 1
}

fn kept_puzzles(tab: BrowserTab) -> List<Size> {
  stored_shelf(tab).games.map(saved => saved.puzzle)
}

test "a full village drops its finished game, and then the one that was just dealt" {
  tab = open_with(ten_begun(), "/")
  deal_again(tab)
  dealt = kept_puzzles(tab)[0]
  expect kept_puzzles(tab)[1..] == [0, 3, 5, 7, 10, 12, 13, 16, 17]
  expect tab.attribute("Little Dawdle", "aria-description") == "3 of 3 rosettes won"

  deal_again(tab)
  expect not kept_puzzles(tab).has(dealt)
  expect kept_puzzles(tab)[1..] == [0, 3, 5, 7, 10, 12, 13, 16, 17]
}

test "a game that's only opened, by its link, is no longer the oldest" {
  tab = open_with(ten_begun(), "/")
  tab.visit("/?village=1&puzzle=17")
  expect kept_puzzles(tab) == [17, 0, 3, 5, 7, 10, 12, 13, 1, 16]
}

test "leaving a game that isn't begun costs no begun one, though another tab has dropped it" {
  (tab, other) = (open_with(ten_begun(), "/"), open_blank_tab())
  tab.visit("/?village=1&puzzle=71")
  other.visit(barn_puzzle)
  send_from(other, "School", [])
  tab.click("Amblewick")
  expect kept_puzzles(tab)[1..] == [1, 0, 3, 5, 7, 10, 12, 13, 16, 17]
}

test "a win is remembered, and can be sent to a friend" {
  tab = open_tab(barn_puzzle)
  solve_barn_puzzle(tab)
  pick_by_the_barn(tab)
  tab.visit("/")
  expect tab.is_visible("Jam for tea!")
  tab.click("Challenge a friend")
  expect tab.copied() is some(link) and link.starts_with("http") and link.ends_with(barn_puzzle)

  tab.click("On to Amblewick")
  expect tab.count(css(".best .earned")) == 3
  expect tab.attribute("Little Dawdle", "aria-description") == "3 of 3 rosettes won"
}

test "an afternoon that couldn't be saved is lost on a reload, unless a later one is saved" {
  tab = open_tab(barn_puzzle)
  send_from(tab, "School", [])
  tab.set_storage_full(true)
  send_from(tab, "Barn", ["Home–Oak"])
  expect tab.is_visible("Your changes couldn't be saved on this device.")
  expect tab.texts(css(".hidings b")) == ["6"]

  tab.set_storage_full(false)
  (plays_on, afternoons, hidings) = each((false, 1, "20"), (true, 3, "1"))
  if plays_on { send_from(tab, "School", ["Barn–Oak", "Pond–School"]) }
  tab.reload()
  expect tab.count(css(".entry")) == afternoons and tab.texts(css(".hidings b")) == [hidings]
}

test "a reload doesn't hide that Gran was asked" {
  tab = open_tab(barn_puzzle)
  tab.click("Ask Gran")
  tab.reload()
  click_each(tab, ["Go picking", "Oak", "Home", "Set out", "Chance it"])
  expect tab.has_text(css(".report"), "with Gran's help")
}

// This is what the first version of the game saved, so don't bring it up to date.
const old_shelf = `{"games":[`
  + `{"village":"Amblewick","puzzle":43,"was_helped":true,"walk":null,`
  + `"plans":[{"start":9,"closed":[6,7,12]},{"start":9,"closed":[0,10,16]}]},`
  + `{"village":"Long Tarrying","puzzle":57586,"was_helped":false,`
  + `"plans":[{"start":11,"closed":[0,9,22]}],"walk":{"start":13,"route":[22,21,20,12]}}`
  + `],"best":{"Long Tarrying":1}}`

test "old saves in the larger villages come back as they were played" {
  tab = open_blank_tab()
  store_games(tab, old_shelf)
  tab.visit("/")
  expect tab.texts(css(".entry b"))
    == ["School → Church → Dovecote → Mill → Home", "School → Church → Well → Oak → Mill → Home"]
  expect tab.attribute("Long Tarrying", "aria-description") == "1 of 3 rosettes won"

  tab.click("Long Tarrying")
  expect tab.texts(css(".entry b")) == ["School → Barn → Hives → Oak → Orchard → Home"]
  expect tab.texts(css(".report p")) == [
    "You picked 12 handfuls, and ate the 1 that wouldn't fit.",
    "You watched for 1 afternoon. Gran alone needs 5.",
  ]
}
