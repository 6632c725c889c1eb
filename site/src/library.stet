// Which game opens first, and switching to another.
import widgets/dialog
import ./address
import ./notice
import ./other_tabs
import ./play
import ./rules/game { Game }
import ./rules/levels { Level, levels }
import ./rules/puzzle
import ./rules/shelf { SavedGame, restore }
import ./saves

pub fn first_game() -> Game {
  level = address.linked_level() else return latest_game(last_level())
  linked_game(level) else latest_game(level)
}

task keep_first_game { saves.keep(play.game) }

fn last_level() -> Level {
  name = saves.shelf.games.first()?.village else ""
  levels.first_where(level => level.name == name) else levels[0]
}

fn linked_game(level: Level) -> Game? {
  number = try address.linked_puzzle(level)
  if saves.shelf.find(level, number) is some(saved) and restore(saved) is some(game) { return game }
  Game(level, try puzzle.numbered(level, number))
}

fn latest_game(level: Level) -> Game {
  if saves.shelf.games_in(level).first() is some(saved) and restore(saved) is some(game) {
    return game
  }

  fresh_game(level)
}

fn fresh_game(level: Level, except: [Size] = []) -> Game {
  kept = saves.shelf.games_in(level).map(saved => saved.puzzle)
  Game(level, puzzle.deal(level, Random.below(1_000_000_000), except: kept + except))
}

// Saving the open game brings the shelf up to date, so the next one is chosen after that.
fn switch_to(next_game: fn() -> Game) {
  saves.keep(play.game, is_leaving: true)
  game = next_game()
  saves.keep(game)
  play.begin(game)
  address.name_open_game()
}

pub fn visit(level: Level) {
  if level.name != play.level.name { switch_to(() => latest_game(level)) }
}

pub action deal_again() {
  skip if running

  if play.game.picking is none and not play.game.diary.is_empty() {
    detail = "This game stays in Your games, and you'll start a fresh notebook."
    if not await dialog.confirm("Try a new puzzle?", detail: detail, accept: "Start afresh") {
      return
    }
  }

  switch_to(() => fresh_game(play.level, except: [play.game.puzzle.number]))
}

// The latest comes first.
pub live other_games =
  saves.shelf.games_in(play.level).filter(saved => saved.puzzle != play.game.puzzle.number)

pub fn reopen(saved: SavedGame) {
  game = restore(saved) else return notice.explain("That game's save is damaged.")
  switch_to(() => game)
  other_tabs.settle_game()  // The list may have missed another tab's save.
}
