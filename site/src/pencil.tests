import test_tabs { BrowserTab, css, open_blank_tab, open_tab, role }
import ./playing {
  barn_puzzle, click_each, deal_again, draws, no_hunch, pencil_in, send_from, standing,
}
import ./rules/shelf { Shelf }
import ./stored {
  barn_number, from_the_school, miss_saves, open_with, saved_game, store_hunches, store_shelf,
  stored_games, stored_hunches, ten_begun,
}

with test_tabs

fn has_pencil_on(tab: BrowserTab, lanes: [Str]) -> Bool { draws(tab, "hatching", lanes) }

test "a hunch is kept with its game, doesn't begin it, and isn't in its link" {
  set_time_limit(120s)
  tab = open_tab(barn_puzzle)
  games = stored_games(tab)
  pencil_in(tab, ["3 on Barn–Oak"])
  expect stored_games(tab) == games
  tab.reload()
  expect standing(tab) == "Your hunch fits 8 of 72 hidings." and tab.address() == barn_puzzle
  tab.click("Your games")
  expect tab.texts(css(".games li")) == ["Not begun Open now"]

  click_each(tab, ["Close", "New puzzle"])
  expect standing(tab) == "" and has_pencil_on(tab, [])
  click_each(tab, ["Your games", css(".games li:nth-child(2) button")])
  expect has_pencil_on(tab, ["Barn–Oak"]) and tab.address() == barn_puzzle
  tab.click("Amblewick")
  expect has_pencil_on(tab, [])
  tab.click("Little Dawdle")
  expect has_pencil_on(tab, ["Barn–Oak"])
  expect has_pencil_on(open_tab(barn_puzzle, browser: "friend"), [])
}

test "two tabs share a hunch, and the latest change stands" {
  (one, other) = (open_tab(barn_puzzle), open_tab(barn_puzzle))
  pencil_in(one, ["3 on Barn–Oak"])
  send_from(other, "School", [])
  one.click("3 on Home–Oak")
  if each(false, true) { one.reload() } else { one.click("Diary") }
  for tab in [one, other] {
    expect tab.count(css(".entry")) == 1 and has_pencil_on(tab, ["Home–Oak"])
    expect standing(tab) == "Your hunch fits 6 of 20 hidings."
  }

  other.click("Rub out all")
  expect has_pencil_on(one, []) and has_pencil_on(other, [])
  send_from(one, "Barn", ["Home–Oak"])
  other.reload()
  expect has_pencil_on(one, []) and has_pencil_on(other, [])
}

test "pencilling in one tab leaves another's plan, walk and page alone" {
  (tab, other) = (open_tab(barn_puzzle), open_tab(barn_puzzle))
  click_each(tab, ["Send her home"])
  pencil_in(other, ["3 on Barn–Oak"])
  expect tab.is_visible("Skip to the end") and standing(tab) == "Your hunch fits 8 of 72 hidings."
  click_each(tab, ["Skip to the end", "Mill", "Home–Mill", "Go picking", "Barn", "Oak"])
  other.click("3 on Home–Oak")
  pencil_in(tab, ["2 on Barn–Oak"])
  expect tab.texts(css(".route")) == ["Barn → Oak"]
  tab.click("Keep watching")
  expect tab.texts(css(".setup span")) == ["From the Mill, with 1 of 3 gates closed"]
}

test "a tab that's behind changes the hunch without costing an afternoon" {
  (tab, elsewhere) = (open_tab(barn_puzzle), open_tab(barn_puzzle, browser: "elsewhere"))
  send_from(elsewhere, "School", [])
  pencil_in(elsewhere, ["2 on Home–Oak"])
  miss_saves(tab, elsewhere)
  pencil_in(tab, ["3 on Home–Oak"])
  if each(false, true) { tab.reload() }
  expect standing(tab) == "Your hunch fits 6 of 20 hidings." and has_pencil_on(tab, ["Home–Oak"])
}

test "a tab that's behind plays on without undoing a later hunch" {
  set_time_limit(120s)
  (tab, elsewhere) = (open_tab(barn_puzzle), open_tab(barn_puzzle, browser: "elsewhere"))
  pencil_in(tab, ["3 on Barn–Oak"])
  pencil_in(elsewhere, ["3 on Home–Oak"])
  miss_saves(tab, elsewhere)
  moves: List<List<Str>> = [
    ["Send her home"],
    ["Ask Gran"],
    ["Amblewick", "Little Dawdle"],
    ["Go picking", "Oak", "Home", "Set out", "Chance it"],
  ]
  click_each(tab, each(moves))
  expect has_pencil_on(tab, ["Home–Oak"])
  tab.reload()
  expect has_pencil_on(tab, ["Home–Oak"])
}

test "a tab that's behind can't change a hunch after the picking" {
  set_time_limit(120s)
  (tab, elsewhere) = (open_tab(barn_puzzle), open_tab(barn_puzzle, browser: "elsewhere"))
  pencil_in(tab, ["2 on Barn–School"])
  pencil_in(elsewhere, ["3 on Home–Oak"])
  click_each(elsewhere, ["Go picking", "Oak", "Home", "Set out", "Chance it"])
  miss_saves(tab, elsewhere)
  tab.click(each("3 on Barn–Oak", "Rub out all"))
  expect tab.is_visible("Your hunch was wrong.") and has_pencil_on(tab, ["Home–Oak"])
  tab.reload()
  expect tab.is_visible("Your hunch was wrong.") and has_pencil_on(tab, ["Home–Oak"])
}

test "a game that's dropped takes its hunch with it" {
  set_time_limit(120s)
  tab = open_with(ten_begun(), "/")
  tab.visit("/?village=1&puzzle=71")
  pencil_in(tab, ["3 on Barn–Oak"])
  deal_again(tab)
  tab.visit("/?village=1&puzzle=71")
  expect has_pencil_on(tab, []) and stored_hunches(tab) == `{"by_game":{}}`
}

test "a hunch stays in its tab when another drops the game, and is saved with the next move" {
  set_time_limit(120s)
  (tab, other) = (open_with(ten_begun(), "/"), open_blank_tab())
  tab.visit("/?village=1&puzzle=71")
  pencil_in(tab, ["3 on Barn–Oak"])
  other.visit(barn_puzzle)
  send_from(other, "School", [])
  expect has_pencil_on(tab, ["Barn–Oak"])

  games = stored_games(tab)
  if each(false, true) {
    tab.click("Send her home")
  } else {
    click_each(tab, ["3 on Home–Oak", "3 on Barn–Oak"])
    expect stored_games(tab) == games
  }

  tab.reload()
  expect has_pencil_on(tab, ["Barn–Oak"])
}

// This is how hunches were first saved, so don't bring it up to date.
fn hunches_with(barn_hunch: Str) -> Text {
  `{"by_game":{"Little Dawdle 0":[{"patch":2,"lane":7},{"patch":3,"lane":0}],"Little Dawdle 1":`
    + barn_hunch
    + "}}"
}

fn open_barn_puzzle_with(hunches: Str?) -> BrowserTab {
  tab = open_blank_tab()
  games = [saved_game(0, []), saved_game(barn_number, [from_the_school])]
  store_shelf(tab, Shelf { games })
  store_hunches(tab, hunches)
  tab.visit(barn_puzzle)
  tab
}

test "a saved hunch comes back, even if it's been ruled out" {
  tab = open_barn_puzzle_with(hunches_with(`[{"patch":3,"lane":9}]`))
  expect standing(tab) == "Your hunch was ruled out on afternoon 1."
  expect has_pencil_on(tab, ["Mill–Pond"])
}

const damaged: List<Text> = [
  `"Barn–Oak"`,
  `null`,
  `[{"patch":3}]`,
  `[{"patch":3,"lane":-1}]`,
  `[{"patch":3,"lane":12}]`,
  `[{"patch":3,"lane":4}]`,  // That's a road.
  `[{"patch":0,"lane":0}]`,
  `[{"patch":4,"lane":0}]`,
  `[{"patch":3,"lane":0},{"patch":2,"lane":0}]`,
  `[{"patch":3,"lane":0},{"patch":3,"lane":7}]`,
]

test "a damaged hunch is dropped, and its game is kept, and so are the other hunches" {
  tab = open_barn_puzzle_with(hunches_with(each(damaged)))
  expect tab.count(css(".entry")) == 1 and standing(tab) == "" and has_pencil_on(tab, [])
  tab.visit("/?village=1&puzzle=0")
  expect has_pencil_on(tab, ["Barn–Oak", "Home–Oak"])
}

test "a game opens with no hunch if it's an old save, or if no hunch can be read" {
  saves: List<Text?> = [none, "7", `{"by_game":[`]
  tab = open_barn_puzzle_with(each(saves))
  expect tab.count(css(".entry")) == 1 and not tab.is_visible(role(:alert))
  tab.click("Patches")
  expect standing(tab) == no_hunch
  tab.click("3 on Barn–Oak")
  tab.reload()
  expect standing(tab) == "Your hunch fits 7 of 20 hidings."
}

test "a hunch still works when it can't be saved" {
  tab = open_tab(barn_puzzle)
  pencil_in(tab, ["3 on Home–Oak"])
  tab.set_storage_full(true)
  click_each(tab, ["3 on Barn–Oak", "2 on Barn–School"])
  send_from(tab, "School", [])
  tab.click("2 on Barn–School")
  expect standing(tab) == "Your hunch fits 7 of 20 hidings."
}

// All that the page says of the game itself. A tooltip's second sentence is about the hunch.
fn the_game_itself(tab: BrowserTab) -> List<Text> {
  said = tab.texts(css(".today h2, .setup, .report p, .hidings, .limits td, .fork-ways, .won"))
  ways = List.filled_by(tab.count(css(".shares > *")), way => {
    tip = tab.attribute(css(".shares > :nth-child({way + 1})"), "data-tip") else ""
    "{tip.cut('.').0}"
  })

  said.filter(line => not line.contains("hunch")) + ways
}

test "a game goes the same way with a hunch, right or wrong, as with none" {
  set_time_limit(120s)
  tabs = [open_tab(barn_puzzle), open_tab(barn_puzzle, browser: "elsewhere")]
  pencil_in(tabs[0], [each("3 on Barn–Oak", "3 on Mill–Pond"), "2 on Barn–School"])
  moves: List<List<Str>> = [
    ["Lanes"],
    ["Ask Gran"],
    ["Send her home", "Skip to the end"],
    ["Next afternoon", "Ask Gran"],
    ["Go picking", "School", "Barn", "Oak", "Home"],
    ["Set out", "Chance it"],
  ]
  for labels in moves {
    for tab in tabs { click_each(tab, labels) }
    expect the_game_itself(tabs[0]) == the_game_itself(tabs[1])
  }

  expect stored_games(tabs[0]) == stored_games(tabs[1])
}
