// A page of the notebook, and all that can be read from it.
import ./game { Findings, Game, Picking, sums_up }
import ./hunch { Hunch }
import ./notebook { Notebook }
import ./standing { Standing, standing_after, standing_now }

// A page goes by the game's first few afternoons, or else by the secret that the picking let out.
pub type NotebookPage = after(days: Size) | revealed(Picking)

spec fn NotebookPage.is_in(self, game: Game) -> Bool {
  match self {
    :after(days) => days <= game.diary.size
    :revealed(picking) => game.picking == picking
  }
}

pub fn NotebookPage.notebook(self, game: Game) -> Notebook {
  match self {
    :after(days) => game.notebook_after(days)
    :revealed(picking) => picking.notebook()
  }
}

pub fn NotebookPage.findings(self, game: Game) -> Findings {
  // The limits and the figures are those of the same page's hidings.
  claim if @is_in(game) { sums_up(result, game.level.village, @notebook(game).hidings) }

  match self {
    :after(days) => game.findings_after(days)
    :revealed(picking) => picking.revealed(game.level.village)
  }
}

pub fn NotebookPage.standing(self, game: Game, hunch: Hunch) -> Standing {
  match self {
    :after(days) => standing_after(game, hunch, days)
    :revealed(_) => standing_now(game, hunch)
  }
}
