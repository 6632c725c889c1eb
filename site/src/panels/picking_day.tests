import test_tabs { css, open_tab }
import ../playing { barn_puzzle, click_each, draws, send_from, solve_barn_puzzle }

with test_tabs

test "a walk is drawn by places or lanes, and says what it may gather" {
  tab = open_tab(barn_puzzle)
  send_from(tab, "School", [])
  click_each(tab, ["Go picking", "School", "Barn", "Barn–Oak"])
  expect tab.has_text(css(".report"), "10 of 22 minutes, and not home yet")

  tab.click("Home")
  expect tab.texts(css(".route")) == ["School → Barn → Oak → Home"]
  expect draws(tab, "picking", ["Barn–School", "Barn–Oak", "Home–Oak"])
  expect tab.texts(css(".report p")) == [
    "15 of 22 minutes",
    "It gathers 3–5 handfuls, and you need 5. It gets them in 6 of 20 hidings.",
  ]
  expect tab.count(css(".basket .picked")) == 3 and tab.count(css(".basket .possible")) == 2
}

test "a step that can't be taken is explained, and changes nothing" {
  tab = open_tab(barn_puzzle)
  click_each(tab, ["Go picking", "Barn–Oak"])
  expect tab.texts(css(".notice")) == ["Choose a place to start from first."]

  click_each(tab, ["Pond", "School", "Barn", "Pond", "Home"])
  expect tab.texts(css(".notice")) == ["That would make the walk longer than 22 minutes."]
  tab.click("School")
  expect tab.texts(css(".notice")) == ["You've already picked along that lane."]
  tab.click("Home–Mill")
  expect tab.texts(css(".notice")) == ["Go on by a lane from where you've got to: Pond."]
  expect tab.texts(css(".route")) == ["Pond → School → Barn → Pond"]
}

test "a walk can be taken back to its start, and begun somewhere else" {
  tab = open_tab(barn_puzzle)
  click_each(tab, ["Go picking", "School", "Barn", "Oak", "Barn"])
  expect tab.texts(css(".route")) == ["School → Barn"]
  click_each(tab, ["Step back", "Mill"])
  expect tab.texts(css(".route")) == ["Mill"]
  tab.click("Step back")
  expect tab.count(css(".route")) == 0 and tab.is_disabled("Step back")
}

test "the walk and the gates both wait while the player looks at the other" {
  tab = open_tab(barn_puzzle)
  click_each(tab, ["Barn–Oak", "Go picking", "Barn", "Oak"])
  expect tab.count(css(".closed")) == 0
  tab.click("Keep watching")
  expect tab.count(css(".closed")) == 1 and draws(tab, "picking", [])
  tab.click("Go picking")
  expect draws(tab, "picking", ["Barn–Oak"])
}

test "the page says when the notebook knows enough, and not before" {
  tab = open_tab(barn_puzzle)
  expect tab.count(css(".good-news")) == 0
  solve_barn_puzzle(tab)
  expect tab.count(css(".good-news")) == 1
  click_each(tab, ["Go picking", "School", "Barn", "Oak"])
  expect tab.is_visible("It's sure to fill the basket.")
}
