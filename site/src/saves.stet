// The games and the hunches that the browser keeps.
import storage
import ./other_tabs
import ./pencil
import ./play
import ./rules/game { Game }
import ./rules/hunch { Hunch }
import ./rules/rosettes
import ./rules/saved_hunches { SavedHunches, saved_hunch }
import ./rules/shelf { Shelf, saved_form }

live game_slot =
  storage.slot("the-long-way-home", Shelf {}, on.outside_change: other_tabs.settle_game())

live hunch_slot = storage.slot(
  "the-long-way-home-hunches",
  SavedHunches {},
  on.outside_change: other_tabs.follow_hunch(),
)

pub live shelf = @game_slot.value

// This may find that another tab has got further, and take up that game, so call it last. A game
// that's being left may have been dropped by another tab, and then it has less claim to a place.
pub fn keep(game: Game, is_leaving: Bool = false) {
  (saved, won) = (saved_form(game), rosettes.won(game).size)
  @game_slot.change(it => if is_leaving { it.put_back(saved, won) } else { it.put(saved, won) })
  tidy_hunches()
}

fn tidy_hunches() {
  (kept, open) = (@shelf, saved_hunch(play.game, pencil.hunch))
  @hunch_slot.change(it => it.follow(kept, open))
}

pub fn keep_hunch(hunch: Hunch) {
  saved = saved_hunch(play.game, hunch)
  @hunch_slot.change(it => it.put(saved))
}

pub fn kept_hunch() -> Hunch? { @hunch_slot.value.find(play.game) }

// Takes up whatever other tabs have saved without this one hearing of it.
pub fn look_again() {
  @game_slot.read_again()
  @hunch_slot.read_again()
}
