// All that another tab's save sets off in this one. saves.stet calls these when it hears of such a
// save, or comes across one that it had missed.
import ./pencil
import ./play
import ./rules/shelf { restore, saved_form }
import ./saves

// Another tab may have played on in this same puzzle, or begun it again once it was off the shelf.
// The version that has got further stands, in both tabs.
pub fn settle_game() {
  theirs = saves.shelf.find(play.level, play.game.puzzle.number) else return
  ours = saved_form(play.game)
  if ours.is_further_than(theirs) { return saves.keep(play.game) }
  if theirs != ours and restore(theirs) is some(game) { play.carry_on_with(game) }
}

// The latest change to the hunch stands. If the other tab has only dropped this game, ours stays.
pub fn follow_hunch() {
  if saves.kept_hunch() is some(latest) { pencil.replace_hunch(latest) }
}
