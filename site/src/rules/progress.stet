// How far a game has got. This is all that a list of games is told about one.
import ./game { Game }
import ./rosettes
import ./shelf { SavedGame, restore, saved_form }

pub type Progress =
  | not_begun
  | under_way(afternoons: Size, hidings_left: Size)
  | finished(rosettes: Size)
  | damaged

// The hidings that are left go by the first `days_written` afternoons.
pub fn progress(game: Game, days_written: Size) -> Progress {
  require days_written <= game.diary.size

  if game.picking is not none { return :finished(rosettes.won(game).size) }
  if not saved_form(game).is_begun() { return :not_begun }
  :under_way(game.diary.size, game.findings_after(days_written).hidings_left)
}

pub fn played_back(saved: SavedGame) -> Progress {
  game = restore(saved) else return :damaged
  progress(game, game.diary.size)
}
