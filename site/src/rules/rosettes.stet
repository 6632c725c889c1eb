// The prizes for a finished game. Each needs the one before it.
import ./game { Game }

pub table Rosette | label: Str {
  full            | "A full basket"
  sure            | "No guesswork"
  swift           | "As quick as Gran"
}

pub fn won(game: Game) -> List<Rosette> {
  claim result.has(:full)
    == (game.picking is some(picking) and picking.handfuls >= game.level.basket)
  claim result.has(:sure) == (game.picking is some(picking) and picking.was_sure)
  claim result.has(:swift)
    == (result.has(:sure) and not game.was_helped and game.diary.size <= game.puzzle.par)

  // A village's best result is the size of this list.
  claim result.size == Rosette.all.count(rosette => result.has(rosette))

  picking = game.picking else return []
  if picking.handfuls < game.level.basket { return [] }
  if not picking.was_sure { return [:full] }
  if game.was_helped or game.diary.size > game.puzzle.par { return [:full, :sure] }
  [:full, :sure, :swift]
}
