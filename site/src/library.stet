// Which game is open, and keeping each one for next time.
import router
import storage
import worker
import widgets/dialog
import ./pencil
import ./play
import ./rules/codes { code_of, number_of }
import ./rules/game { Game }
import ./rules/hunch { Hunch }
import ./rules/levels { Level, levels }
import ./rules/progress { Progress, played_back }
import ./rules/puzzle
import ./rules/rosettes
import ./rules/saved_hunches { SavedHunches, saved_hunch }
import ./rules/shelf { SavedGame, Shelf, restore, saved_form }

live slot = storage.slot("the-long-way-home", Shelf {}, on.outside_change: catch_up())

live hunch_slot =
  storage.slot("the-long-way-home-hunches", SavedHunches {}, on.outside_change: pencil.catch_up())

pub live best_rosettes = @slot.value.best

// This may find that another tab has got further, and open that game, so call it last.
pub fn keep(game: Game) {
  (saved, won) = (saved_form(game), rosettes.won(game).size)
  @slot.change(it => it.put(saved, won))
  tidy_hunches()
}

// Another tab may have opened a later game in this village, or dropped this one.
fn put_back(game: Game) {
  (saved, won) = (saved_form(game), rosettes.won(game).size)
  @slot.change(it => it.put_back(saved, won))
  tidy_hunches()
}

fn tidy_hunches() {
  (shelf, open) = (@slot.value, saved_hunch(play.game, pencil.hunch))
  @hunch_slot.change(it => it.follow(shelf, open))
}

pub fn keep_hunch(hunch: Hunch) {
  saved = saved_hunch(play.game, hunch)
  @hunch_slot.change(it => it.put(saved))
}

pub fn kept_hunch() -> Hunch? { @hunch_slot.value.find(play.game) }

// Takes up whatever other tabs have saved without this one hearing of it.
pub fn look_again() {
  @slot.read_again()
  @hunch_slot.read_again()
}

// Another tab may have played on in this same puzzle, or begun it again once it was off the shelf.
fn catch_up() {
  saved = @slot.value.find(play.level, play.game.puzzle.number) else return
  ours = saved_form(play.game)
  if ours.is_further_than(saved) { return keep(play.game) }
  if saved != ours and restore(saved) is some(game) { play.catch_up(game) }
}

// The address may name a village and a puzzle, as in ?village=2&code=f75b068a.
pub fn first_game() -> Game {
  level = linked_level() else return latest_game(last_level())
  linked_game(level) else latest_game(level)
}

fn linked_level() -> Level? { levels.get((try number_in_address("village")) - 1) }

fn last_level() -> Level {
  name = @slot.value.games.first()?.village else ""
  levels.first_where(level => level.name == name) else levels[0]
}

fn linked_game(level: Level) -> Game? {
  number = try linked_number(level)
  if @slot.value.find(level, number) is some(saved) and restore(saved) is some(game) { return game }
  Game(level, try puzzle.numbered(level, number))
}

// An old link has the puzzle's number, which counts only if there's no code.
fn linked_number(level: Level) -> Size? {
  number_of(level, router.query("code") else return number_in_address("puzzle"))
}

fn number_in_address(name: Str) -> Size? { Size.of(try (try router.query(name)).to_int()) }

fn latest_game(level: Level) -> Game {
  if @slot.value.games_in(level).first() is some(saved) and restore(saved) is some(game) {
    return game
  }

  fresh_game(level)
}

fn fresh_game(level: Level, except: [Size] = []) -> Game {
  kept = @slot.value.games_in(level).map(saved => saved.puzzle)
  Game(level, puzzle.deal(level, Random.below(1_000_000_000), except: kept + except))
}

pub live village_number = 1 + (levels.find_where(level => level.name == play.level.name) else 0)

live code = code_of(play.level, play.game.puzzle.number)

// The open game's link, from the question mark on.
pub live link: Href = "?village={@village_number}&code={@code}"

live is_in_address = number_in_address("village") == @village_number
  and router.query("code") == @code
  and router.query("puzzle") is none

// The address is the way back to a game, and the way to pass it on. Every page test checks this.
tested claim @is_in_address

task keep_first_game { keep(play.game) }

task name_first_game {
  if @is_in_address { return }
  is_link = router.query("code") is not none or router.query("puzzle") is not none
  is_followed = linked_level() is some(level) and linked_number(level) == play.game.puzzle.number
  if is_link and not is_followed {
    play.tell("That link doesn't lead to a puzzle, so here's another.")
  }

  router.replace(@link)
}

fn switch_to(next_game: fn() -> Game) {
  put_back(play.game)
  game = next_game()
  keep(game)
  play.begin(game)
  router.replace(@link)
}

pub fn visit(level: Level) {
  if level.name != play.level.name { switch_to(() => latest_game(level)) }
}

pub action deal_again() {
  skip if running

  if play.game.picking is none and not play.game.diary.is_empty() {
    detail = "This game stays in Your games, and you'll start a fresh notebook."
    if not await dialog.confirm("Try a new puzzle?", detail: detail, accept: "Start afresh") {
      return
    }
  }

  switch_to(() => fresh_game(play.level, except: [play.game.puzzle.number]))
}

// The latest comes first.
pub live other_games =
  @slot.value.games_in(play.level).filter(saved => saved.puzzle != play.game.puzzle.number)

pub fn reopen(saved: SavedGame) {
  game = restore(saved) else return play.tell("That game's save is damaged.")
  switch_to(() => game)
  catch_up()  // The list may have missed another tab's save.
}

var progress_of = Map<SavedGame, Progress>()

pub fn known_progress(saved: SavedGame) -> Progress? {
  if saved.is_begun() { @progress_of.get(saved) } else { :not_begun }
}

// Playing back a game in the largest village takes half a second, so a list of nine would hold up
// the page for a long time without a worker.
pub action work_out_progress(saved: SavedGame) {
  skip if running for saved

  if known_progress(saved) is not none { return }
  found = await worker.run(() => played_back(saved)) else played_back(saved)
  @progress_of[saved] = found
}
