// How a hunch stands on a page of the diary.
import ./game { Game, still_possible }
import ./hidings { Hiding, all_hidings }
import ./hunch { Hunch, fits }
import ./village { Village }

// `afternoon` counts from 1. It's 0 for a hunch that no hiding could ever have fitted.
pub type Standing =
  | open(fitting: Size, hidings: Size)
  | certain
  | ruled_out(afternoon: Size)
  | ruled_out_by_picking

// The berries are where the puzzle's number says.
pub spec fn is_right(game: Game, hunch: Hunch) -> Bool {
  all_hidings(game.level).get(game.puzzle.number) is some(secret)
    and fits(game.level.village, secret, hunch)
}

// Some of the hidings fit the hunch, and some don't.
pub spec fn is_undecided(village: Village, hidings: [Hiding], hunch: Hunch) -> Bool {
  (any hiding in hidings { fits(village, hiding, hunch) })
    and any hiding in hidings { not fits(village, hiding, hunch) }
}

spec fn count_after(game: Game, hunch: Hunch, days: Int) -> Int {
  still_possible(all_hidings(game.level), game.diary[..days])
    .count(hiding => fits(game.level.village, hiding, hunch))
}

// This goes by the first `days` afternoons alone.
pub fn standing_after(game: Game, hunch: Hunch, days: Size) -> Standing {
  require days <= game.diary.size
  spec left = still_possible(all_hidings(game.level), game.diary[..days]).size
  claim match result {
    :open(fitting, hidings) =>
      fitting == count_after(game, hunch, days) and hidings == left and 0 < fitting < left
    :certain => count_after(game, hunch, days) == left
    :ruled_out(afternoon) => afternoon <= days
      and count_after(game, hunch, days) == 0
      and count_after(game, hunch, afternoon) == 0
      and every earlier in 0..afternoon { count_after(game, hunch, earlier) > 0 }
    :ruled_out_by_picking => false
  }

  // The notebook never misleads the player.
  claim if result == :certain { is_right(game, hunch) }
  claim if result is :ruled_out(_) { not is_right(game, hunch) }

  fitting = fitting_after(game, hunch, days)
  hidings = game.notebook_after(days).hidings.size
  if fitting == hidings { return :certain }
  if fitting > 0 { return :open(fitting, hidings) }
  for day in 0..days {
    if fitting_after(game, hunch, day) == 0 { return :ruled_out(day) }
  }

  :ruled_out(days)
}

fn fitting_after(game: Game, hunch: Hunch, days: Size) -> Size {
  require days <= game.diary.size
  claim result == count_after(game, hunch, days)

  game.notebook_after(days).hidings.count(hiding => hunch.is_true_of(game.level.village, hiding))
}

// This goes by all that's known, which after the picking is everything.
pub fn standing_now(game: Game, hunch: Hunch) -> Standing {
  claim if result == :certain { is_right(game, hunch) }
  claim if result is :ruled_out(_) | :ruled_out_by_picking { not is_right(game, hunch) }
  claim if game.picking is none { result == standing_after(game, hunch, game.diary.size) }
  claim (result is :open(_, _))
    == (game.picking is none and is_undecided(game.level.village, game.notebook.hidings, hunch))

  seen = standing_after(game, hunch, game.diary.size)
  picking = game.picking else return seen
  if seen is not :open(_, _) { return seen }
  if hunch.is_true_of(game.level.village, picking.secret) {
    :certain
  } else {
    :ruled_out_by_picking
  }
}
