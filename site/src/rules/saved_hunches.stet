// Hunches as they're kept in the browser. They're apart from the shelf, so that neither saving one
// nor damage to one can cost a game anything.
import json { Json }
import ./game { Game }
import ./hunch { Hunch, Pencilled }
import ./shelf { Shelf }

// Each is a list of Pencilled. It's left unread until its game is opened, so that a damaged one
// spoils no other. One that's been rubbed out is an empty list, which tells the other tabs so.
pub data SavedHunches { by_game: Map<Text, json.RawJson> = Map() }

pub SavedHunches is Json

// A hunch that's ready to be saved.
pub data SavedHunch { game: Text, pencilled: List<Pencilled> }

pub fn saved_hunch(game: Game, hunch: Hunch) -> SavedHunch {
  SavedHunch { game: key_of(game.level.name, game.puzzle.number), pencilled: hunch.pencilled }
}

fn key_of(village: Str, puzzle: Size) -> Text { "{village} {puzzle}" }

pub fn SavedHunches.put(edit self, saved: SavedHunch) {
  @by_game[saved.game] = json.encode_raw(saved.pencilled)
}

// Keeps hunches for just the games on the shelf. The open game's may have been forgotten when
// another tab dropped that game, and then it's put back, but it never replaces a later one.
pub fn SavedHunches.follow(edit self, shelf: Shelf, open: SavedHunch) {
  if not @by_game.has(open.game) and not open.pencilled.is_empty() { @put(open) }
  kept = shelf.games.map(saved => key_of(saved.village, saved.puzzle))
  @by_game.retain((game, _) => kept.has(game))
}

// It's none if nothing is saved for this game. A damaged hunch comes back empty.
pub fn SavedHunches.find(self, game: Game) -> Hunch? {
  saved = try @by_game.get(key_of(game.level.name, game.puzzle.number))
  restore(game, saved.text()) else Hunch()
}

// The lists offer only hunches that some hiding fits, so any other has been damaged.
fn restore(game: Game, text: Str) -> Hunch? {
  village = game.level.village
  pencilled = try json.try_decode<List<Pencilled>>(text)
  var hunch = Hunch()
  for mark in pencilled {
    if mark.lane >= village.lanes.size { return none }
    hunch = hunch.toggled(mark.patch, mark.lane)
  }

  is_possible = game.notebook_after(0).hidings.any(hiding => hunch.is_true_of(village, hiding))
  if is_possible and hunch.pencilled == pencilled { hunch } else { none }
}
