import ./dawdle { dawdle, lanes, place }

const finished = SavedGame {
  village: "Little Dawdle",
  puzzle: 1,
  plans: [SavedPlan { start: place("Barn"), closed: lanes(["Home–Oak"]) }],
  was_helped: true,
  walk: SavedWalk { start: place("Barn"), route: lanes(["Barn–Oak", "Home–Oak"]) },
}

test "a game comes back as it was saved" {
  game = restore(finished) else panic("it wasn't restored")
  expect saved_form(game) == finished and game.picking?.handfuls == 3
}

test "a save may leave out the moves that it doesn't have, and the best results" {
  expect json.decode<Shelf>(`{"games":[{"village":"Little Dawdle","puzzle":0}]}`)
    == Shelf { games: [SavedGame { village: "Little Dawdle", puzzle: 0 }] }
}

test "a save that breaks the rules is refused" {
  shut_in = SavedPlan { start: 0, closed: lanes(["Home–Mill", "Home–Oak", "Home–Pond"]) }
  expect restore(SavedGame { ..finished, plans: [shut_in] }) is none
  expect restore(SavedGame { ..finished, plans: List.filled(8, finished.plans[0]) }) is none
  expect restore(SavedGame { ..finished, walk: SavedWalk { start: 0, route: [0] } }) is none
  at_home = SavedPlan { start: place("Home"), closed: [] }
  expect restore(SavedGame { ..finished, plans: [at_home] }) is none
  expect restore(SavedGame { ..finished, village: "Nowhere" }) is none
}

test "no save can cause a panic" (plans: List<SavedPlan>, walk: SavedWalk?) {
  saved = SavedGame { ..finished, plans, walk }
  if restore(saved) is some(game) { expect saved_form(game) == saved }
}

test "a village keeps its ten latest games and its best result, and crowds out no other's" {
  var shelf = Shelf {}
  shelf.put(SavedGame { village: "Amblewick", puzzle: 0 }, 1)
  for number in 0..12 {
    shelf.put(SavedGame { ..finished, puzzle: number }, if number == 0 { 3 } else { 2 })
  }

  shelf.put(SavedGame { ..finished, puzzle: 5 }, 0)
  expect shelf.games_in(dawdle).map(saved => saved.puzzle) == [5, 11, 10, 9, 8, 7, 6, 4, 3, 2]
  expect shelf.games.size == 11 and shelf.best.get("Little Dawdle") == 3
}

type Reached = nothing | help | afternoon | picking

fn game_at(puzzle: Size, reached: Reached) -> SavedGame {
  fresh = SavedGame { village: "Little Dawdle", puzzle }
  match reached {
    :nothing => fresh
    :help => SavedGame { ..fresh, was_helped: true }
    :afternoon => SavedGame { ..fresh, plans: finished.plans }
    :picking => SavedGame { ..fresh, walk: finished.walk }
  }
}

// The model has the oldest game first. Each step opens a puzzle, which is new if it isn't kept.
test "the shelf drops the games that a plain list would" (
  first: [Reached; 10],
  steps: List<(u8, Reached)>,
) {
  var shelf = Shelf {}, model = List<(Size, Reached)>()
  all_steps = List.filled_by(10, at => (u8(at), first[at])) + steps
  for (number, reached) in all_steps {
    puzzle: Size = number % 16
    opened = copy model.first_where(game => game.0 == puzzle) else (puzzle, reached)
    shelf.put(game_at(opened.0, opened.1), 0)

    model.retain(game => game.0 != puzzle)
    if model.size == 10 {
      not_begun = model.find_where(game => game.1 == :nothing)
      _ = model.remove(not_begun else model.find_where(game => game.1 == :picking) else 0)
    }

    model.push(opened)
    expect shelf.games == model.reversed().map(game => game_at(game.0, game.1))
  }
}

test "of two versions of a game, the one that has got further stays on the shelf" {
  fresh = SavedGame { village: "Little Dawdle", puzzle: 1 }
  versions = [
    SavedGame { ..finished, plans: List.filled(8, finished.plans[0]) },  // This one is damaged.
    fresh,
    SavedGame { ..fresh, was_helped: true },
    SavedGame { ..fresh, plans: finished.plans },
    SavedGame { ..finished, plans: [] },
  ]
  (first, second) = (each(0..5), each(1..5))
  var shelf = Shelf {}
  shelf.put(versions[first], 0)
  shelf.put(versions[second], 0)
  expect shelf.games == [versions[max(first, second)]]
}
