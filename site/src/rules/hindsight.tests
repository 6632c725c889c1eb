import random
import ./dawdle { dawdle, hiding_with, lanes, place }
import ./game { Game }
import ./hidings { all_hidings }
import ./levels { levels }
import ./model
import ./picking { Walk }
import ./puzzle { Puzzle }

fn plan_of(start: Str, gates: [Str]) -> Plan { Plan(dawdle.village, place(start), lanes(gates)) }

fn on_the_first_afternoon(start: Str, gates: [Str]) -> Hindsight {
  compare_with_gran(plan_of(start, gates), Notebook(dawdle.village.lanes.size, all_hidings(dawdle)))
}

test "her plan comes with the most hidings that it and mine could have left" {
  hers = plan_of("School", ["Barn–Oak", "Pond–School"])
  expect on_the_first_afternoon("School", [])
    == :different(Comparison { plan: hers, hers: 26, mine: 47, hidings: 72 })
}

test "she'd have done the same only with my start and just my gates, in any order" {
  expect on_the_first_afternoon("School", ["Barn–Oak", "Pond–School"]) == :the_same
  expect on_the_first_afternoon("School", ["Pond–School", "Barn–Oak"]) == :the_same
  expect on_the_first_afternoon("Church", ["Barn–Oak", "Pond–School"]) is :different(_)
  expect on_the_first_afternoon("School", ["Barn–Oak"]) is :different(_)
  expect on_the_first_afternoon("School", ["Barn–Oak", "Pond–School", "Home–Oak"]) is :different(_)
}

test "she'd have thought of nothing with one hiding left" {
  notebook = Notebook(dawdle.village.lanes.size, [hiding_with([("Barn–Oak", 3), ("Home–Mill", 2)])])
  expect compare_with_gran(plan_of("School", []), notebook) == :no_idea
}

test "it's her help only if she names a plan before the picking" {
  var game = Game(dawdle, Puzzle { number: 1, par: 3 })
  game.watch(plan_of("School", ["Pond–School", "Barn–Oak"]))
  game.watch(plan_of("School", []))
  game.watch(plan_of("Barn", ["Home–Oak"]))
  game.watch(plan_of("Pond", []))
  expect game.ask_gran_about(0) == :the_same and game.ask_gran_about(3) == :no_idea
  expect not game.was_helped

  is_finished = each(false, true)
  var walk = Walk(place("Oak"))
  walk.step(dawdle, lanes(["Home–Oak"])[0])
  if is_finished { game.pick(walk) }
  expect game.ask_gran_about(1) is :different(_) and game.was_helped == not is_finished
}

test "after a whole game, each page has what Ask Gran said then, and the model's figures" {
  set_time_limit(120s)
  (index, seed) = each((0, 0), (0, 1), (0, 2), (0, 3), (1, 0), (1, 1), (2, 0))
  level = levels[index]
  var rng = random.new(seed), possible = model.hidings(level), expected = List<Hindsight>()
  number = rng.below(possible.size)
  secret = copy possible[number]
  var game = Game(level, Puzzle { number, par: 0 })
  while game.can_watch() {
    gates = rng.sample(level.village.lane_ids(), rng.below(4))
    mine = Plan(level.village, rng.below(level.places.size), gates) catch _ { continue }
    expected.push(match game.ask_gran() {
      none => :no_idea
      some(hers) if hers.start == mine.start and hers.closed.sorted() == gates.sorted() => :the_same
      some(hers) => :different(Comparison {
        plan: hers,
        hers: model.most_left(level, hers.start, hers.closed, possible),
        mine: model.most_left(level, mine.start, mine.closed, possible),
        hidings: possible.size,
      })
    })

    game.watch(mine)
    routes = model.routes_home(level, mine.start, mine.closed)
    possible.retain(felt => model.her_choice(routes, felt) == model.her_choice(routes, secret))
  }

  for day, answer in expected { expect game.ask_gran_about(day) == answer }
}
