import random
import ./levels { levels }
import ./model
import ./puzzle { Puzzle }
import ./standing { standing_now }

test "all through a random game, each place's trial is the model's, and comes true" {
  set_time_limit(120s)
  seed = each(0..24)
  level = levels[if seed < 20 { 0 } else { 1 }]
  var rng = random.new(seed)
  var game = Game(level, Puzzle { number: rng.below(model.hidings(level).size), par: 0 })
  while game.can_watch() {
    possible = copy game.notebook.hidings
    var hunch = Hunch(), guess = Map<Int, LaneId>()
    for patch in level.patches {
      if not guess.is_empty() and rng.below(3) > 0 { continue }
      spots = hunch.spots(level, game.notebook, patch)
      id = spots[rng.below(spots.size)].lane
      hunch = hunch.toggled(patch, id)
      guess[patch] = id
    }

    closed: List<LaneId> = [rng.below(level.village.lanes.size)]
    plan = Plan(level.village, rng.below(level.places.size), closed)
    ways_from = forecasts(plan, possible)
    found = trials(plan, game.notebook, ways_from, hunch)
    for start, ways in ways_from {
      fitting = model.ways(level, start, closed, model.fitting(level, possible, guess))
      expect found[start].fitting == ways.map(way => fitting.get(way.route) else 0)
      expect found[start].settling.word == model.settling(level, start, closed, possible, guess)
    }

    game.watch(plan)
    is_open = standing_now(game, hunch) is :open(_, _)
    if is_open {
      expect found[plan.start].settling != :will
    } else {
      expect found[plan.start].settling != :cannot
    }
  }
}
