// Choosing where the berries are, so that they can be found without guessing.
import random
import ./gran
import ./hidings { Hiding, all_hidings }
import ./levels { Level }
import ./notebook { Notebook }
import ./picking { Walk, gets_home_in_time, walks_home }
import ./picking_rules { handfuls_along }
import ./plan { Plan }
import ./village { Minutes, Route }

// A person gets at least this many more afternoons than Gran needs.
const spare_afternoons = 3

// A puzzle that's over sooner than this is dull.
const least_afternoons = 3

// `number` is the hiding's position in `all_hidings`, and `par` is how many afternoons it takes to
// be sure of a full basket by doing just as Gran says.
pub data Puzzle { number: Size, par: Int }

// One afternoon's plan, and the way that she went.
spec data Sighting { plan: Plan, route: Route }
spec data Solution { seen: List<Sighting>, walk: Walk }

spec fn fits(level: Level, hiding: [Minutes], seen: [Sighting]) -> Bool {
  every sighting in seen {
    sighting.plan.village == level.village and sighting.plan.sends_her_along(hiding, sighting.route)
  }
}

// She really goes those ways, and the walk fills the basket in every hiding that would send her so.
spec fn solves(level: Level, hidings: [Hiding], secret: [Minutes], solution: Solution) -> Bool {
  Solution { seen, walk } = solution
  fits(level, secret, seen) and gets_home_in_time(level, walk) and every hiding in hidings {
    if fits(level, hiding, seen) {
      handfuls_along(level.village, hiding, walk.route) >= level.basket
    }
  }
}

spec fn needs_no_guess(
  level: Level,
  hidings: [Hiding],
  secret: [Minutes],
  afternoons: Int,
) -> Bool {
  any solution: Solution {
    solution.seen.size == afternoons and solves(level, hidings, secret, solution)
  }
}

pub spec fn is_fair(level: Level, puzzle: Puzzle) -> Bool {
  3 <= puzzle.par <= level.afternoons - 3
    and all_hidings(level).get(puzzle.number) is some(secret)
    and needs_no_guess(level, all_hidings(level), secret, puzzle.par)
}

// It's none if there's no such hiding, or if that one wouldn't make a fair puzzle.
pub fn numbered(level: Level, number: Size) -> Puzzle? {
  claim if result is some(puzzle) { puzzle.number == number and is_fair(level, puzzle) }

  hidings = all_hidings(level)
  secret = copy try hidings.get(number)
  walks = walks_home(level)
  if not walks.any(walk => walk.harvest(level.village, secret) >= level.basket) { return none }

  par = try follow_gran(level, Notebook(level.village.lanes.size, hidings), walks, secret)
  if par < least_afternoons { return none }
  Puzzle { number, par }
}

pub fn deal(level: Level, seed: Int, except: [Size] = []) -> Puzzle {
  claim is_fair(level, result) and not except.has(result.number)

  var numbers = List.filled_by(all_hidings(level).size, number => Size(number))
  var rng = random.new(seed)
  rng.shuffle(edit numbers)
  for number in numbers {
    if except.has(number) { continue }
    if numbered(level, number) is some(puzzle) { return puzzle }
  }

  panic("every level has a fair puzzle")
}

fn follow_gran(level: Level, take notebook: Notebook, walks: [Walk], secret: [Minutes]) -> Int? {
  proved require every walk in walks { gets_home_in_time(level, walk) }
  claim if result is some(par) {
    par <= level.afternoons - spare_afternoons
      and needs_no_guess(level, notebook.hidings, secret, par)
  }

  spec hidings = notebook.hidings
  spec var seen: List<Sighting> = []
  for afternoon in 1..=level.afternoons - spare_afternoons {
    invariant seen.size == afternoon - 1 and fits(level, secret, seen)
    invariant every hiding in hidings {
      if fits(level, hiding, seen) { notebook.hidings.has(hiding) }
    }

    plan = try gran.suggest(level.village, notebook)
    route = plan.route(secret)
    notebook.record(plan, route)
    spec seen = seen + [Sighting { plan, route }]
    if walks.first_where(walk => walk.is_sure(level, notebook.hidings)) is some(sure) {
      prove solves(level, hidings, secret, Solution { seen, walk: sure })
      return afternoon
    }
  }

  none
}
