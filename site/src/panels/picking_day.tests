import test_tabs { css, open_tab }
import ../playing { barn_puzzle, click_each, draws, pencil_in, send_from, solve_barn_puzzle }

with test_tabs

test "a walk is drawn by places or lanes, and says what it may gather" {
  tab = open_tab(barn_puzzle)
  send_from(tab, "School", [])
  click_each(tab, ["Go picking", "School", "Barn", "Barn–Oak"])
  expect tab.has_text(css(".report"), "10 of 22 minutes, and not home yet")

  tab.click("Home")
  expect tab.texts(css(".route")) == ["School → Barn → Oak → Home"]
  expect draws(tab, "picking", ["Barn–School", "Barn–Oak", "Home–Oak"])
  expect tab.texts(css(".report p")) == [
    "15 of 22 minutes",
    "It gathers 3–5 handfuls, and you need 5. It gets them in 6 of 20 hidings.",
  ]
  expect tab.count(css(".basket .picked")) == 3 and tab.count(css(".basket .possible")) == 2
}

test "a step that can't be taken is explained, and changes nothing" {
  tab = open_tab(barn_puzzle)
  click_each(tab, ["Go picking", "Barn–Oak"])
  expect tab.texts(css(".notice")) == ["Choose a place to start from first."]

  click_each(tab, ["Pond", "School", "Barn", "Pond", "Home"])
  expect tab.texts(css(".notice")) == ["That would make the walk longer than 22 minutes."]
  tab.click("School")
  expect tab.texts(css(".notice")) == ["You've already picked along that lane."]
  tab.click("Home–Mill")
  expect tab.texts(css(".notice")) == ["Go on by a lane from where you've got to: Pond."]
  expect tab.texts(css(".route")) == ["Pond → School → Barn → Pond"]
}

test "a walk can be taken back to its start, and begun somewhere else" {
  tab = open_tab(barn_puzzle)
  click_each(tab, ["Go picking", "School", "Barn", "Oak", "Barn"])
  expect tab.texts(css(".route")) == ["School → Barn"]
  click_each(tab, ["Step back", "Mill"])
  expect tab.texts(css(".route")) == ["Mill"]
  tab.click("Step back")
  expect tab.count(css(".route")) == 0 and tab.is_disabled("Step back")
}

test "the walk and the gates both wait while the player looks at the other" {
  tab = open_tab(barn_puzzle)
  click_each(tab, ["Barn–Oak", "Go picking", "Barn", "Oak"])
  expect tab.count(css(".closed")) == 0
  tab.click("Keep watching")
  expect tab.count(css(".closed")) == 1 and draws(tab, "picking", [])
  tab.click("Go picking")
  expect draws(tab, "picking", ["Barn–Oak"])
}

test "the page says when the notebook knows enough, and not before" {
  tab = open_tab(barn_puzzle)
  expect tab.count(css(".good-news")) == 0
  solve_barn_puzzle(tab)
  expect tab.count(css(".good-news")) == 1
  click_each(tab, ["Go picking", "School", "Barn", "Oak"])
  expect tab.is_visible("It's sure to fill the basket.")
}

test "a place that no lane leads to from the walk's end is refused" {
  tab = open_tab(barn_puzzle)
  click_each(tab, ["Go picking", "School", "Barn", "Mill"])
  expect tab.texts(css(".notice")) == ["Go on by a lane from where you've got to: Barn."]
  expect tab.texts(css(".route")) == ["School → Barn"]
}

test "a walk that misses the berries is asked about, even when the notebook knows enough" {
  tab = open_tab(barn_puzzle)
  solve_barn_puzzle(tab)
  click_each(tab, ["Go picking", "Barn", "Oak", "Home", "Set out"])
  expect tab.is_visible("Chance it?")
}

// Each needs a long walk, which comes late in the list of walks home.
test "in the larger villages, the page knows enough on just the afternoon that Gran would" {
  set_time_limit(120s)
  (address, par, walk, basket, in_hedges) = each(
    ("/?village=2&puzzle=43", 6, "Barn Forge Well Dovecote Mill Home", 9, 4 + 3 + 2),
    ("/?village=3&puzzle=1234", 8, "Oak Forge Barn Hives Oak Orchard Home", 11, 5 + 4 + 3 + 2),
  )
  tab = open_tab(address)
  for _ in 0..par {
    expect tab.count(css(".good-news")) == 0
    click_each(tab, ["Ask Gran", "Send her home", "Skip to the end", "Next afternoon"])
  }

  expect tab.count(css(".good-news")) == 1
  tab.click("Go picking")
  for place in walk.words() { tab.click(place) }
  tab.click("Set out")
  expect tab.is_visible("Jam for tea!") and tab.count(css(".basket .picked")) == basket
  expect tab.count(css(".handful")) == in_hedges
}

test "the outlook adds what the walk gathers if the hunch is right, while any hiding fits it" {
  tab = open_tab(barn_puzzle)
  pencil_in(tab, ["3 on Mill–Pond"])
  send_from(tab, "School", [])
  click_each(tab, ["Go picking", "School", "Barn", "Oak", "Home"])
  outlook: List<Text> = [
    "15 of 22 minutes",
    "It gathers 3–5 handfuls, and you need 5. It gets them in 6 of 20 hidings.",
  ]
  expect tab.texts(css(".report p")) == outlook
  tab.click("3 on Barn–Oak")
  expect tab.texts(css(".report p"))
    == outlook + ["If your hunch is right, it gathers 3–5 handfuls."]
  tab.click("2 on Barn–School")
  expect tab.texts(css(".report p")) == outlook + ["If your hunch is right, it gathers 5 handfuls."]
  tab.click("2 on Oak–Pond")
  expect tab.texts(css(".report p")) == outlook + ["If your hunch is right, it gathers 3 handfuls."]
  tab.click("Rub out all")
  expect tab.texts(css(".report p")) == outlook
}
