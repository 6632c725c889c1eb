// What's in the browser's storage, for the page tests that read or write it directly.
import json
import test_tabs { BrowserTab, open_blank_tab }
import ./rules/dawdle { dawdle, lanes, place }
import ./rules/shelf { SavedGame, SavedPlan, SavedWalk, Shelf }

// Players' saves are under these keys, so they're pinned here and not taken from the program.
const games_key = "the-long-way-home"
const hunches_key = "the-long-way-home-hunches"

pub fn stored_games(tab: BrowserTab) -> Text? { tab.stored(:local, games_key) }

pub fn stored_hunches(tab: BrowserTab) -> Text? { tab.stored(:local, hunches_key) }

pub fn stored_shelf(tab: BrowserTab) -> Shelf {
  json.decode<Shelf>(stored_games(tab) else panic("nothing is kept"))
}

// The page takes each of these for another tab's save.
pub fn store_games(tab: BrowserTab, text: Str?, is_heard: Bool = true) {
  tab.store(:local, games_key, text, is_heard: is_heard)
}

pub fn store_hunches(tab: BrowserTab, text: Str?, is_heard: Bool = true) {
  tab.store(:local, hunches_key, text, is_heard: is_heard)
}

pub fn store_shelf(tab: BrowserTab, shelf: Shelf) { store_games(tab, json.encode(shelf)) }

// It's as if the tab had been frozen while the other made its saves, and so didn't hear of them.
pub fn miss_saves(tab: BrowserTab, elsewhere: BrowserTab) {
  store_games(tab, stored_games(elsewhere), is_heard: false)
  store_hunches(tab, stored_hunches(elsewhere), is_heard: false)
}

pub fn open_with(shelf: Shelf, address: Str) -> BrowserTab {
  tab = open_blank_tab()
  store_shelf(tab, shelf)
  tab.visit(address)
  tab
}

// These build saves in Little Dawdle, where the barn puzzle has this number.
pub const barn_number = 1

pub fn saved_game(puzzle: Size, plans: [SavedPlan]) -> SavedGame {
  SavedGame { village: dawdle.name, puzzle, plans }
}

pub fn saved_plan(start: Str, gates: [Str]) -> SavedPlan {
  SavedPlan { start: place(start), closed: lanes(gates) }
}

pub const from_the_school = saved_plan("School", [])
pub const from_nowhere = SavedPlan { start: 99, closed: [] }

// These are the afternoons of `solve_barn_puzzle`.
pub const barn_solution: List<SavedPlan> = [
  from_the_school,
  saved_plan("Barn", ["Home–Oak"]),
  saved_plan("School", ["Barn–Oak", "Pond–School"]),
]

// It has only the barn puzzle, after these afternoons.
pub fn barn_shelf(plans: [SavedPlan]) -> Shelf { Shelf { games: [saved_game(barn_number, plans)] } }

// Little Dawdle is full, with puzzle 0 as its latest game and 17 as its oldest. The third oldest is
// the barn puzzle, which won three rosettes, and the others have had one afternoon each.
pub fn ten_begun() -> Shelf {
  walk = SavedWalk { start: place("School"), route: lanes(["Barn–School", "Barn–Oak", "Home–Oak"]) }
  won = SavedGame { ..saved_game(barn_number, barn_solution), walk }
  games = [0, 3, 5, 7, 10, 12, 13, barn_number, 16, 17].map(puzzle => if puzzle == barn_number {
    won
  } else {
    saved_game(puzzle, [from_the_school])
  })

  var shelf = Shelf { games }
  shelf.best[dawdle.name] = 3
  shelf
}
