import test_tabs { BrowserTab, css, open_tab }
import ../playing {
  barn_puzzle, click_each, draws, forks, pencil_in, pick_by_the_barn, send_from, standing,
}
import ../screens { with_finger }
import ../stored { barn_shelf, from_the_school, store_shelf }

with test_tabs

test "gates that are being set up outlast a look at the diary" {
  tab = open_tab(barn_puzzle)
  send_from(tab, "School", [])
  click_each(tab, ["Mill", "Home–Mill", "Oak–Pond", css(".entry"), "Next afternoon"])
  expect tab.texts(css(".setup span")) == ["From the Mill, with 2 of 3 gates closed"]
}

test "Ask Gran sets up her plan and says so, until the next press" {
  tab = open_tab(barn_puzzle)
  tab.click("Ask Gran")
  expect tab.texts(css(".notice")) == ["“Try it like this, dear,” says Gran."]
  for pressed in ["School", "Barn–Oak", "Pond–School"] {
    expect tab.attribute(pressed, "aria-pressed") == "true"
  }

  expect tab.count(css(".lane.closed")) == 2
  tab.click("Mill")
  expect tab.texts(css(".notice")) == [""]
  expect tab.texts(css(".setup span")) == ["From the Mill, with 2 of 3 gates closed"]
}

test "unlike a refusal, what she says doesn't scroll the page" {
  screen = with_finger(320, 568)
  tab = screen.open(barn_puzzle)
  tab.tap("Lanes")
  tab.tap("Ask Gran")
  expect tab.has_text(css(".notice"), "says Gran")
  expect not screen.shows_all_of(tab.bounding_box(css(".notice")))
}

test "a walk that's half drawn outlasts a move in another tab" {
  (tab, other) = (open_tab(barn_puzzle), open_tab(barn_puzzle))
  click_each(tab, ["Go picking", "Barn", "Oak"])
  other.click("Ask Gran")
  expect tab.texts(css(".route")) == ["Barn → Oak"]
}

// All that can happen in a game that isn't a change to this tab's plan or walk.
type Aside =
  | diary
  | lanes
  | help
  | refused_press
  | kept_puzzle
  | kept_game
  | other_asks
  | other_watches

fn step_aside(tab: BrowserTab, other: BrowserTab, aside: Aside) {
  match aside {
    :diary => tab.click(css(".entry"))
    :lanes => tab.click("Lanes")
    :help => click_each(tab, ["How to play", "Got it"])
    :refused_press => click_each(tab, [css(".entry"), "Home", "Church–School"])
    :kept_puzzle => click_each(tab, ["New puzzle", "Cancel"])
    :kept_game => click_each(tab, ["Your games", css("[aria-current]")])
    :other_asks => click_each(other, ["Next afternoon", "Ask Gran"])
    :other_watches => send_from(other, "Barn", ["Home–Oak"])
  }
}

test "only the player's own changes alter their plan and their walk" {
  (tab, other) = (open_tab(barn_puzzle), open_tab(barn_puzzle))
  send_from(tab, "Pond", ["Barn–School", "Pond–School"])
  other.reload()
  click_each(tab, ["Go picking", "Barn", "Oak", "Keep watching", "Open all", "Mill", "Home–Mill"])
  if each(true, false) { tab.click("Go picking") }

  step_aside(tab, other, each(Aside.all))
  for way_back in ["Next afternoon", "Keep watching"] {
    if tab.is_visible(way_back) { tab.click(way_back) }
  }

  expect tab.texts(css(".setup span")) == ["From the Mill, with 1 of 3 gates closed"]
  expect tab.attribute("Home–Mill", "aria-pressed") == "true"
  tab.click("Go picking")
  expect draws(tab, "picking", ["Barn–Oak"])
}

test "after a reload, the next afternoon starts from the last one's plan" {
  tab = open_tab(barn_puzzle)
  send_from(tab, "School", [])
  send_from(tab, "Barn", ["Home–Oak"])
  tab.reload()
  tab.click("Next afternoon")
  expect tab.texts(css(".setup span")) == ["From the Barn, with 1 of 3 gates closed"]
}

test "planning stops when another tab spends the last afternoon" {
  tab = open_tab(barn_puzzle)
  store_shelf(tab, barn_shelf(List.filled(7, from_the_school)))
  expect tab.texts(css(".today button")) == ["Go picking", "What would Gran have tried?"]
}

test "the forecast's ways can be read with the keys alone" {
  tab = open_tab(barn_puzzle)
  tab.press_in("Pond", "enter")
  tab.press_in("2 ways", "enter")
  expect tab.texts(css("dialog li"))
    == ["Pond → Home, in 70 of 72 hidings", "Pond → Oak → Home, in 2 of 72 hidings"]
  tab.press("escape")
  expect tab.count(css("dialog li")) == 0 and tab.is_focused("2 ways")
}

// A tooltip shows for the keys only on something that takes the focus.
test "at each stage, whatever a tooltip says can be found out without a pointer" {
  tab = open_tab(each(barn_puzzle, "/?village=2&puzzle=43"))
  moves: List<List<Str>> = [
    ["Lanes"],
    ["Ask Gran"],
    ["Send her home"],
    ["Skip to the end"],
    ["Next afternoon"],
    ["Go picking", "Oak", "Home"],
    ["Set out", "Chance it"],
  ]
  for labels in moves {
    click_each(tab, labels)
    for_pointer = tab.count(css("[data-tip]:not(button, [tabindex='0'])"))
    has_list = tab.count(css(".forecast button")) > 0
    if has_list { tab.press_in(css(".forecast button"), "enter") }
    listed = tab.texts(css("dialog li"))
    expect listed.size == for_pointer
    for line in listed { expect tab.count(css("[data-tip='{line}']")) == 1 }
    if has_list { tab.press("escape") }
  }
}

fn trial(tab: BrowserTab) -> List<Text> { tab.texts(css(".trial")) }

fn listed_ways(tab: BrowserTab) -> List<Text> {
  tab.click(css(".forecast button"))
  ways = tab.texts(css("dialog li"))
  tab.click("Close")
  ways
}

// What a place's mark says, and how many signs of this shape it has.
fn mark(tab: BrowserTab, place: Str, shape: Str) -> (Text, Int) {
  said = tab.attribute(place, "aria-description") else ""
  (said, tab.count(css(".place[aria-label='{place}'] .{shape}")))
}

test "the forecast and the marks say whether an afternoon could settle the hunch" {
  tab = open_tab(barn_puzzle)
  send_from(tab, "School", [])
  tab.click("Next afternoon")
  expect trial(tab) == [] and tab.count(css(".map .settling")) == 0
  pencil_in(tab, ["3 on Barn–Oak"])
  expect trial(tab) == ["This afternoon can't settle your hunch."]
  expect listed_ways(tab)
    == ["School → Barn → Oak → Home, in 20 of 20 hidings. Your hunch fits 7 of the 20."]

  tab.click("Church")
  expect forks(tab) == ["Church 2"] and trial(tab) == ["This afternoon can't settle your hunch."]
  expect listed_ways(tab) == [
    "Church → Pond → Home, in 14 of 20 hidings. Your hunch fits 5 of the 14.",
    "Church → Mill → Home, in 6 of 20 hidings. Your hunch fits 2 of the 6.",
  ]

  click_each(tab, ["Home–Oak", "Barn"])
  expect forks(tab) == ["Barn 2", "Church 2", "School 2"]
  expect mark(tab, "Barn", "half-moon") == ("2 ways, might settle your hunch", 1)
  expect mark(tab, "School", "half-moon") == ("2 ways, might settle your hunch", 1)
  expect mark(tab, "Church", "cross") == ("2 ways, can't settle your hunch", 1)
  expect trial(tab) == ["This afternoon might settle your hunch."]
  expect listed_ways(tab) == [
    "Barn → Pond → Home, in 14 of 20 hidings. Your hunch fits 1 of the 14.",
    "Barn → Oak → Pond → Home, in 6 of 20 hidings. Your hunch fits 6 of the 6.",
  ]
}

test "a hunch that's certain or ruled out has nothing left to settle" {
  tab = open_tab(barn_puzzle)
  pencil_in(tab, [each("3 on Barn–Oak", "3 on Home–Oak")])
  send_from(tab, "School", [])
  send_from(tab, "Barn", ["Home–Oak"])
  click_each(tab, ["Church"])
  expect forks(tab).has("Church 2") and tab.count(css(".map .settling")) == 0 and trial(tab) == []
  expect listed_ways(tab)
    == ["Church → Pond → Home, in 4 of 6 hidings", "Church → Mill → Home, in 2 of 6 hidings"]
}

test "an afternoon that will settle the hunch does, and the hunch costs no rosette" {
  tab = open_tab(barn_puzzle)
  send_from(tab, "School", [])
  send_from(tab, "Barn", ["Home–Oak"])
  pencil_in(tab, ["2 on Barn–School"])
  expect standing(tab) == "Your hunch fits 1 of 6 hidings."
  click_each(tab, ["School", "Open all", "Barn–Oak", "Pond–School"])
  expect forks(tab) == ["Church 2", "School 3"]
  expect mark(tab, "Church", "half-moon") == ("2 ways, might settle your hunch", 1)
  expect mark(tab, "School", "tick") == ("3 ways, will settle your hunch", 1)
  expect trial(tab) == ["This afternoon will settle your hunch."]

  click_each(tab, ["Send her home", "Skip to the end"])
  expect standing(tab) == "Your hunch is certain."
  tab.click("Next afternoon")
  expect forks(tab) == []
  pick_by_the_barn(tab)
  expect tab.count(css(".won")) == 3 and tab.is_visible("Your hunch was right.")
}

test "once the player knows enough, the forecast stays only while there's a hunch to settle" {
  tab = open_tab("/?village=1&puzzle=71")
  while tab.is_visible("Ask Gran") {
    click_each(tab, ["Ask Gran", "Send her home", "Skip to the end", "Next afternoon"])
  }

  expect tab.count(css(".good-news")) == 1 and tab.count(css(".forecast")) == 0
  pencil_in(tab, [css("[data-patch='3'] li:first-child button")])
  expect standing(tab) == "Your hunch fits 2 of 3 hidings."
  expect tab.count(css(".good-news")) == 1 and tab.count(css(".forecast, .trial")) == 2
}
