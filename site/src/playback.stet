// How far each kept game has got, for Your games. That's found by playing its save back.
import worker
import ./rules/progress { Progress, played_back }
import ./rules/shelf { SavedGame }

var progress_of = Map<SavedGame, Progress>()

pub fn known_progress(saved: SavedGame) -> Progress? {
  if saved.is_begun() { @progress_of.get(saved) } else { :not_begun }
}

// Playing back a game in the largest village takes half a second, so a list of nine would hold up
// the page for a long time without a worker.
pub action work_out_progress(saved: SavedGame) {
  skip if running for saved

  if known_progress(saved) is not none { return }
  found = await worker.run(() => played_back(saved)) else played_back(saved)
  @progress_of[saved] = found
}
