import ./gran
import ./levels { levels }
import ./picking { walks_home }
import ./puzzle { deal, numbered }
import ./village { Minutes, PlaceId }

test "doing as Gran says fills the basket for sure, with afternoons to spare" {
  set_time_limit(120s)
  level = levels[each(0..levels.size)]
  var game = Game(level, deal(level, each(1, 2)))
  for _ in 0..game.puzzle.par {
    game.watch(gran.suggest(level.village, game.notebook) else panic("Gran is stuck"))
  }

  expect game.diary.size <= level.afternoons - 3
  sure = walks_home(level).first_where(walk => walk.is_sure(level, game.notebook.hidings))
  game.pick(sure else panic("no walk is sure"))
  expect game.picking is some(picking) and picking.was_sure and picking.handfuls >= level.basket
  expect not game.can_watch()
}

test "a recent puzzle isn't dealt again" {
  first = deal(levels[0], 7)
  expect deal(levels[0], 7) == first and deal(levels[0], 7, except: [first.number]) != first
}

test "there's no puzzle beyond the last hiding" { expect numbered(levels[0], 72) is none }

test "a chance is rounded to the nearest percent, but never to a certainty" {
  findings = Findings { limits: [], hidings_left: 1000, with_berries: [0, 1, 224, 226, 999, 1000] }
  expect List.filled_by(6, lane => findings.percent_chance(lane)) == [0, 1, 22, 23, 99, 100]
}

// A slow model, which shares no code with the game's search. It lists every route that passes no
// place twice, and takes the one that feels shortest, and then the first by its places' names.
fn model_route(plan: Plan, felt: [Minutes]) -> Route {
  level = levels[0]
  var unfinished: List<(List<PlaceId>, Route)> = [([plan.start], [])]
  var finished = List<(Int, List<Text>, Route)>()
  while unfinished.pop() is some((places, route)) {
    at = places[places.size - 1]
    if at == level.village.home {
      finished.push(
        (route.sum(id => felt[id]), places.map(place => "{level.place_name(place)}"), route)
      )
      continue
    }

    for id, lane in level.village.lanes {
      for (from, to) in [(lane.from, lane.to), (lane.to, lane.from)] {
        if from == at and not places.has(to) and not plan.closed.has(id) {
          unfinished.push((places + [to], route + [id]))
        }
      }
    }
  }

  finished.min()?.2 else panic("she's cut off")
}

test "any afternoons leave just the hidings that the model would" (
  number: u8,
  tries: [(u8, [u8; 3]); 3],
) {
  level = levels[0]
  var possible = all_hidings(level)
  secret = copy possible[number % 72]
  var game = Game(level, Puzzle { number: number % 72, par: 0 })
  for (start, gates) in tries {
    var plan = Plan(level.village, start % 7, [])
    for gate in gates {
      plan.swing_gate(gate % 12) catch _ { continue }
    }

    game.watch(plan)

    route = model_route(plan, secret)
    possible.retain(hiding => model_route(plan, hiding) == route)
    expect game.diary.last()?.route == route and game.notebook.hidings == possible
  }
}
