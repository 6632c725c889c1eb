// How much of the game is shown, at the stage that the player is in.
import ./play
import ./rules/game { Afternoon }
import ./rules/notebook_page { NotebookPage }

// The game knows her whole route as she sets off, but the notebook waits until she's home.
pub live days_written: Size = play.game.diary.size - (if play.stage == :walking { 1 } else { 0 })

pub live page: NotebookPage = match (play.stage, play.game.picking) {
  (:looking_back(day), _) => :after(day + 1)
  (_, some(picking)) => :revealed(picking)
  else => :after(@days_written)
}

pub live findings = @page.findings(play.game)
pub live notebook = @page.notebook(play.game)

// The one that's drawn on the map.
pub live afternoon: Afternoon? = match play.stage {
  :walking => play.game.diary.last()
  :looking_back(day) => play.game.diary.get(day)
  else => none
}
