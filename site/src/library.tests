import test_tabs { css, open_tab, wait }
import ./playing { barn_puzzle, click_each, send_from, solve_barn_puzzle }

with test_tabs

test "a reload in the middle of her walk still spends the afternoon" {
  tab = open_tab(barn_puzzle)
  tab.click("Send her home")
  tab.visit("/")
  expect tab.is_visible("Afternoon 1: a detour of 3 minutes")
  expect tab.texts(css(".hidings b")) == ["20"]
}

test "each village keeps its own game, and a walk isn't carried between them" {
  tab = open_tab(barn_puzzle)
  send_from(tab, "School", [])
  click_each(tab, ["Go picking", "Barn", "Oak", "Amblewick"])
  expect tab.is_visible("Afternoon 1 of 10") and tab.texts(css(".hidings b")) == ["1,872"]
  tab.click("Go picking")
  expect tab.count(css(".picking")) == 0

  tab.reload()
  expect tab.attribute("Amblewick", "aria-pressed") == "true"
  tab.click("Little Dawdle")
  expect tab.texts(css(".hidings b")) == ["20"] and tab.address().ends_with(barn_puzzle)
}

test "leaving for another village stops her walk" {
  tab = open_tab(barn_puzzle)
  click_each(tab, ["Send her home", "Amblewick"])
  wait(10s)
  expect tab.is_visible("Afternoon 1 of 10") and tab.count(css(".trail")) == 0
}

test "a new puzzle asks before it takes the place of one that's under way" {
  tab = open_tab(barn_puzzle)
  send_from(tab, "School", [])
  click_each(tab, ["New puzzle", "Cancel"])
  expect tab.count(css(".entry")) == 1
  click_each(tab, ["New puzzle", "Start afresh"])
  tab.reload()
  expect tab.count(css(".entry")) == 0 and not tab.address().ends_with(barn_puzzle)
}

test "a win is remembered, and can be sent to a friend" {
  tab = open_tab(barn_puzzle)
  solve_barn_puzzle(tab)
  click_each(tab, ["Go picking", "School", "Barn", "Oak", "Home", "Set out"])
  tab.visit("/")
  expect tab.is_visible("Jam for tea!")
  tab.click("Challenge a friend")
  expect tab.copied() is some(link) and link.starts_with("http") and link.ends_with(barn_puzzle)

  tab.click("On to Amblewick")
  expect tab.count(css(".best .earned")) == 3
  expect tab.attribute("Little Dawdle", "aria-description") == "3 of 3 rosettes won"
}

test "two tabs on one puzzle share its afternoons" {
  (one, other) = (open_tab(barn_puzzle), open_tab(barn_puzzle))
  send_from(one, "School", [])
  send_from(other, "Barn", ["Home–Oak"])
  expect one.count(css(".entry")) == 2 and one.texts(css(".hidings b")) == ["6"]
}

test "a guess that's being asked about is dropped if another tab finishes first" {
  (one, other) = (open_tab(barn_puzzle), open_tab(barn_puzzle))
  click_each(one, ["Go picking", "Oak", "Home", "Set out"])
  click_each(other, ["Go picking", "Barn", "Oak", "Home", "Set out", "Chance it"])
  one.click("Chance it")
  expect one.is_visible("You picked 3 handfuls, and needed 5.")
}

test "a link that makes no sense still opens a game" {
  tab = open_tab(each("/?village=0", "/?village=9&puzzle=x", "/?puzzle=72", "/?puzzle=-1"))
  expect tab.is_visible("Afternoon 1 of 7")
}

test "a reload doesn't hide that Gran was asked" {
  tab = open_tab(barn_puzzle)
  tab.click("Ask Gran")
  tab.reload()
  click_each(tab, ["Go picking", "Oak", "Home", "Set out", "Chance it"])
  expect tab.has_text(css(".report"), "with Gran's help")
}
