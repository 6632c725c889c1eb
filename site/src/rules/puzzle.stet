// Choosing where the berries are, so that they can be found without guessing.
import random
import ./gran
import ./hidings { all_hidings }
import ./levels { Level }
import ./notebook { Notebook }
import ./picking { Walk, walks_home }
import ./village { Minutes }

// A person gets at least this many more afternoons than Gran needs.
const spare_afternoons = 3

// A puzzle that's over sooner than this is dull.
const least_afternoons = 3

// `number` is the hiding's position in `all_hidings`, and `par` is how many afternoons it takes to
// be sure of a full basket by doing just as Gran says.
pub data Puzzle { number: Size, par: Int }

// It's none if there's no such hiding, or if that one wouldn't make a fair puzzle.
pub fn numbered(level: Level, number: Size) -> Puzzle? {
  hidings = all_hidings(level)
  secret = copy try hidings.get(number)
  walks = walks_home(level)
  if not walks.any(walk => walk.harvest(level.village, secret) >= level.basket) { return none }

  par = try follow_gran(level, Notebook(level.village.lanes.size, hidings), walks, secret)
  if par < least_afternoons { return none }
  Puzzle { number, par }
}

pub fn deal(level: Level, seed: Int, except: [Size] = []) -> Puzzle {
  var numbers = List.filled_by(all_hidings(level).size, number => Size(number))
  var rng = random.new(seed)
  rng.shuffle(edit numbers)
  for number in numbers {
    if except.has(number) { continue }
    if numbered(level, number) is some(puzzle) { return puzzle }
  }

  panic("every level has a fair puzzle")
}

fn follow_gran(level: Level, take notebook: Notebook, walks: [Walk], secret: [Minutes]) -> Int? {
  for afternoon in 1..=level.afternoons - spare_afternoons {
    plan = try gran.suggest(level.village, notebook)
    notebook.record(plan, plan.route(secret))
    if walks.any(walk => walk.is_sure(level, notebook.hidings)) { return afternoon }
  }

  none
}
