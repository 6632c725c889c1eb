import random
import ./dawdle { dawdle, lanes, place }
import ./forecast { forecasts }
import ./gran
import ./levels { levels }
import ./model
import ./picking { walks_home }
import ./puzzle { deal, numbered }
import ./rosettes

test "doing as Gran says fills the basket for sure, with afternoons to spare" {
  set_time_limit(120s)
  level = levels[each(0..levels.size)]
  var game = Game(level, deal(level, each(1, 2)))
  for _ in 0..game.puzzle.par {
    game.watch(gran.suggest(level.village, game.notebook) else panic("Gran is stuck"))
  }

  expect game.diary.size <= level.afternoons - 3
  sure = walks_home(level).first_where(walk => walk.is_sure(level, game.notebook.hidings))
  game.pick(sure else panic("no walk is sure"))
  expect game.picking is some(picking) and picking.was_sure and picking.handfuls >= level.basket
  expect not game.can_watch()
}

test "asking Gran costs no rosette when she can't think of anything" {
  var game = Game(dawdle, numbered(dawdle, 1) else panic("it isn't fair"))
  game.watch(Plan(dawdle.village, place("School"), []))
  game.watch(Plan(dawdle.village, place("Barn"), lanes(["Home–Oak"])))
  game.watch(Plan(dawdle.village, place("School"), lanes(["Barn–Oak", "Pond–School"])))
  expect game.findings.hidings_left == 1
  expect game.ask_gran() is none

  var walk = Walk(place("School"))
  for lane in lanes(["Barn–School", "Barn–Oak", "Home–Oak"]) { walk.step(dawdle, lane) }
  game.pick(walk)
  expect rosettes.won(game) == [:full, :sure, :swift]
}

test "a recent puzzle isn't dealt again" {
  first = deal(levels[0], 7)
  expect deal(levels[0], 7) == first and deal(levels[0], 7, except: [first.number]) != first
}

test "there's no puzzle beyond the last hiding" { expect numbered(levels[0], 72) is none }

test "a chance is rounded to the nearest percent, but never to a certainty" {
  findings = Findings { limits: [], hidings_left: 1000, with_berries: [0, 1, 224, 226, 999, 1000] }
  expect List.filled_by(6, lane => findings.percent_chance(lane)) == [0, 1, 22, 23, 99, 100]
}

// Sends her home in the game and in the model, and compares the forecast and the notebook.
fn watch_in_both(edit game: Game, edit possible: List<Hiding>, secret: Hiding, plan: Plan) {
  for start, ways in forecasts(plan, game.notebook.hidings) {
    counts = model.ways(game.level, start, plan.closed, possible)
    expect Map.of(ways, way => (way.route, way.hidings)) == counts
  }

  game.watch(plan)
  routes = model.routes_home(game.level, plan.start, plan.closed)
  route = model.her_choice(routes, secret)
  possible.retain(hiding => model.her_choice(routes, hiding) == route)
  expect game.diary.last()?.route == route and game.notebook.hidings == possible

  for id, lane in game.level.village.lanes {
    handfuls = possible.map(hiding => lane.minutes - hiding[id])
    expect game.findings.limits[id].fewest_handfuls(lane) == handfuls.min()
    expect game.findings.limits[id].most_handfuls(lane) == handfuls.max()
    expect game.findings.with_berries[id] == handfuls.count(found => found > 0)
  }
}

// A gate that can't be closed stays open.
fn plan_from(level: Level, start: Int, gates: [u8]) -> Plan {
  var plan = Plan(level.village, start % level.places.size, [])
  for gate in gates {
    plan.swing_gate(Int(gate) % level.village.lanes.size) catch _ { continue }
  }

  plan
}

test "any afternoons leave just the hidings that the model would" (
  number: u8,
  tries: [(u8, [u8; 3]); 3],
) {
  level = levels[0]
  var possible = model.hidings(level)
  secret = copy possible[number % 72]
  var game = Game(level, Puzzle { number: number % 72, par: 0 })
  for (start, gates) in tries {
    watch_in_both(edit game, edit possible, secret, plan_from(level, start, gates))
  }
}

// These have a few seeds, since hundreds of games in Long Tarrying would take minutes.
test "so do whole games of random afternoons in the larger villages" {
  set_time_limit(120s)
  level = levels[each(1, 2)]
  var rng = random.new(each(0..6)), possible = model.hidings(level)
  number = rng.below(possible.size)
  secret = copy possible[number]
  var game = Game(level, Puzzle { number, par: 0 })
  while game.can_watch() {
    gates = List.filled_by(3, _ => u8(rng.below(256)))
    watch_in_both(edit game, edit possible, secret, plan_from(level, rng.below(256), gates))
  }
}

test "Gran's number of afternoons is when the model first knows enough" {
  set_time_limit(120s)
  (index, number) = each((0, 1), (0, 71), (1, 26), (1, 43), (1, 45), (2, 19234), (2, 57586))
  level = levels[index]
  walks = model.picking_walks(level)
  var possible = model.hidings(level)
  secret = copy possible[number]
  var game = Game(level, numbered(level, number) else panic("it isn't fair"))
  while not model.knows_enough(level, walks, possible) {
    plan = gran.suggest(level.village, game.notebook) else panic("Gran is stuck")
    watch_in_both(edit game, edit possible, secret, plan)
  }

  expect game.diary.size == game.puzzle.par
}
