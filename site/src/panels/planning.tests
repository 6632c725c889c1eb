import test_tabs { BrowserTab, css, open_tab }
import ../playing { barn_puzzle, click_each, draws, send_from }

with test_tabs

test "gates that are being set up outlast a look at the diary" {
  tab = open_tab(barn_puzzle)
  send_from(tab, "School", [])
  click_each(tab, ["Mill", "Home–Mill", "Oak–Pond", css(".entry"), "Next afternoon"])
  expect tab.texts(css(".setup span")) == ["From the Mill, with 2 of 3 gates closed"]
}

test "a walk that's half drawn outlasts a move in another tab" {
  (tab, other) = (open_tab(barn_puzzle), open_tab(barn_puzzle))
  click_each(tab, ["Go picking", "Barn", "Oak"])
  other.click("Ask Gran")
  expect tab.texts(css(".route")) == ["Barn → Oak"]
}

// All that can happen in a game that isn't a change to this tab's plan or walk.
type Aside =
  | diary
  | lanes
  | help
  | refused_press
  | kept_puzzle
  | kept_game
  | other_asks
  | other_watches

fn step_aside(tab: BrowserTab, other: BrowserTab, aside: Aside) {
  match aside {
    :diary => tab.click(css(".entry"))
    :lanes => tab.click("Lanes")
    :help => click_each(tab, ["How to play", "Got it"])
    :refused_press => click_each(tab, [css(".entry"), "Home", "Church–School"])
    :kept_puzzle => click_each(tab, ["New puzzle", "Cancel"])
    :kept_game => click_each(tab, ["Your games", css("[aria-current]")])
    :other_asks => click_each(other, ["Next afternoon", "Ask Gran"])
    :other_watches => send_from(other, "Barn", ["Home–Oak"])
  }
}

test "only the player's own changes alter their plan and their walk" {
  (tab, other) = (open_tab(barn_puzzle), open_tab(barn_puzzle))
  send_from(tab, "Pond", ["Barn–School", "Pond–School"])
  other.reload()
  click_each(tab, ["Go picking", "Barn", "Oak", "Keep watching", "Open all", "Mill", "Home–Mill"])
  if each(true, false) { tab.click("Go picking") }

  step_aside(tab, other, each(Aside.all))
  for way_back in ["Next afternoon", "Keep watching"] {
    if tab.is_visible(way_back) { tab.click(way_back) }
  }

  expect tab.texts(css(".setup span")) == ["From the Mill, with 1 of 3 gates closed"]
  expect tab.attribute("Home–Mill", "aria-pressed") == "true"
  tab.click("Go picking")
  expect draws(tab, "picking", ["Barn–Oak"])
}

test "after a reload, the next afternoon starts from the last one's plan" {
  tab = open_tab(barn_puzzle)
  send_from(tab, "School", [])
  send_from(tab, "Barn", ["Home–Oak"])
  tab.reload()
  tab.click("Next afternoon")
  expect tab.texts(css(".setup span")) == ["From the Barn, with 1 of 3 gates closed"]
}

test "planning stops when another tab spends the last afternoon" {
  tab = open_tab(barn_puzzle)
  plans = List.filled(7, `{"start":6,"closed":[]}`).join(",")
  shelf = `{"games":[{"village":"Little Dawdle","puzzle":1,"plans":[` + plans + "]}]}"
  tab.store(:local, "the-long-way-home", shelf)
  expect tab.texts(css(".today button")) == ["Go picking"]
}

test "the forecast's ways can be read with the keys alone" {
  tab = open_tab(barn_puzzle)
  tab.press_in("Pond", "enter")
  tab.press_in("2 ways", "enter")
  expect tab.texts(css("dialog li"))
    == ["Pond → Home, in 70 of 72 hidings", "Pond → Oak → Home, in 2 of 72 hidings"]
  tab.press("escape")
  expect tab.count(css("dialog li")) == 0 and tab.is_focused("2 ways")
}

// A tooltip shows for the keys only on something that takes the focus.
test "at each stage, whatever a tooltip says can be found out without a pointer" {
  tab = open_tab(each(barn_puzzle, "/?village=2&puzzle=43"))
  moves: List<List<Str>> = [
    ["Lanes"],
    ["Ask Gran"],
    ["Send her home"],
    ["Skip to the end"],
    ["Next afternoon"],
    ["Go picking", "Oak", "Home"],
    ["Set out", "Chance it"],
  ]
  for labels in moves {
    click_each(tab, labels)
    for_pointer = tab.count(css("[data-tip]:not(button, [tabindex='0'])"))
    has_list = tab.count(css(".forecast button")) > 0
    if has_list { tab.press_in(css(".forecast button"), "enter") }
    listed = tab.texts(css("dialog li"))
    expect listed.size == for_pointer
    for line in listed { expect tab.count(css("[data-tip='{line}']")) == 1 }
    if has_list { tab.press("escape") }
  }
}
