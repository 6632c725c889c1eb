import random
import ./dawdle { dawdle, lane, lanes, place }
import ./game { Game }
import ./levels { levels }
import ./model
import ./picking { Walk }
import ./plan { Plan }
import ./puzzle { Puzzle }
import ./standing { Standing, standing_after, standing_now }

fn hunch_of(marks: [(Handfuls, Str)]) -> Hunch {
  var hunch = Hunch()
  for (patch, name) in marks { hunch = hunch.toggled(patch, lane(name)) }
  hunch
}

// There are 3 on Barn–Oak and 2 on Barn–School. These afternoons leave 20 hidings, and then 6.
fn barn_game() -> Game {
  var game = Game(dawdle, Puzzle { number: 1, par: 3 })
  game.watch(Plan(dawdle.village, place("School"), []))
  game.watch(Plan(dawdle.village, place("Barn"), lanes(["Home–Oak"])))
  game
}

test "a second press on a lane rubs the patch out, and a press on another moves it" {
  expect hunch_of([(3, "Barn–Oak"), (3, "Barn–Oak")]).is_empty()
  expect hunch_of([(3, "Barn–Oak"), (2, "Oak–Pond"), (3, "Home–Oak")])
    == hunch_of([(2, "Oak–Pond"), (3, "Home–Oak")])
}

test "a hunch stands as the afternoons so far have left it" {
  game = barn_game()
  (marks, pages): (List<(Handfuls, Str)>, List<Standing>) = each(
    ([(3, "Barn–Oak")], [:open(8, 72), :open(7, 20), :certain]),
    ([(3, "Home–Oak")], [:open(8, 72), :open(6, 20), :ruled_out(2)]),
    ([(3, "Mill–Pond")], [:open(8, 72), :ruled_out(1), :ruled_out(1)]),
    ([(3, "Barn–Oak"), (2, "Barn–School")], [:open(1, 72), :open(1, 20), :open(1, 6)]),
  )
  expect List.filled_by(3, days => standing_after(game, hunch_of(marks), days)) == pages
}

test "the picking settles a hunch that the afternoons didn't" {
  var game = barn_game(), walk = Walk(place("Oak"))
  walk.step(dawdle, lane("Home–Oak"))
  game.pick(walk)
  expect standing_now(game, hunch_of([(2, "Barn–School")])) == :certain
  expect standing_now(game, hunch_of([(2, "Home–Mill")])) == :ruled_out_by_picking
  expect standing_now(game, hunch_of([(3, "Home–Oak")])) == :ruled_out(2)
}

test "on every page of a random game, the lists and the standing are the model's" {
  set_time_limit(120s)
  (index, seed) = each((0, 1), (0, 2), (0, 3), (0, 4), (1, 1), (1, 2), (1, 3), (2, 1))
  level = levels[index]
  var rng = random.new(seed), pages: List<List<Hiding>> = [model.hidings(level)]
  number = rng.below(pages[0].size)
  var game = Game(level, Puzzle { number, par: 0 })
  for day in 0..3 {
    start = rng.below(level.places.size)
    closed: List<LaneId> = [rng.below(level.village.lanes.size)]
    game.watch(Plan(level.village, start, closed))
    routes = model.routes_home(level, start, closed)
    route = model.her_choice(routes, pages[0][number])
    pages.push(pages[day].filter(felt => model.her_choice(routes, felt) == route))
  }

  var hunch = Hunch(), guess = Map<Int, LaneId>()
  for _ in 0..12 {
    (days, patch) = (rng.below(pages.size), level.patches[rng.below(level.patches.size)])
    spots = hunch.spots(level, game.notebook_after(days), patch)
    expect spots.map(spot => (level.lane_name(spot.lane), Int(spot.hidings)))
      == model.patch_list(level, pages[days], guess, patch)
    if spots.is_empty() { continue }

    id = spots[rng.below(spots.size)].lane
    hunch = hunch.toggled(patch, id)
    if guess.get(patch) == id { _ = guess.swap_remove(patch) } else { guess[patch] = id }
    counts = pages.map(possible => model.fitting(level, possible, guess).size)
    for page, count in counts {
      expected: Standing = if count == 0 {
        :ruled_out(counts.find(0) else never)
      } else if count == pages[page].size {
        :certain
      } else {
        :open(count, pages[page].size)
      }

      expect standing_after(game, hunch, page) == expected
    }
  }
}
