// The prizes for a finished game. Each needs the one before it.
import ./game { Game }

pub table Rosette | label: Str {
  full            | "A full basket"
  sure            | "No guesswork"
  swift           | "As quick as Gran"
}

pub fn won(game: Game) -> List<Rosette> {
  picking = game.picking else return []
  if picking.handfuls < game.level.basket { return [] }
  if not picking.was_sure { return [:full] }
  if game.was_helped or game.diary.size > game.puzzle.par { return [:full, :sure] }
  [:full, :sure, :swift]
}
