// A slow model of the game, written from README.md. It shares only the levels' data with the game.
import ./levels { Level }
import ./village { LaneId, Minutes, PlaceId, Route }

// In order of the first patch's lane, then the second's, and so on. That order numbers the puzzles.
pub fn hidings(level: Level) -> List<List<Minutes>> {
  lanes = level.village.lanes
  var found = List<List<Minutes>>()
  for count in 0..lanes.size.pow(level.patches.size) {
    var felt: List<Int> = lanes.map(lane => lane.minutes), chosen = Set<Int>(), rest = count
    for patch in level.patches.reversed() {
      id = rest % lanes.size
      rest /= lanes.size
      felt[id] -= patch
      if not lanes[id].is_road { _ = chosen.add(id) }
    }

    if chosen.size == level.patches.size and felt.all(minutes => minutes >= 1) {
      found.push(felt.map(minutes => Minutes(minutes)))
    }
  }

  found
}

pub data Ramble { places: List<PlaceId>, route: Route }

// Each way to go one lane further.
fn Ramble.onward(self, level: Level) -> List<Ramble> {
  var found = List<Ramble>()
  for id, lane in level.village.lanes {
    for (from, to) in [(lane.from, lane.to), (lane.to, lane.from)] {
      if @places.last() == from {
        found.push(Ramble { places: @places + [to], route: @route + [id] })
      }
    }
  }

  found
}

// Every open route home that passes no place twice, in the alphabetical order of its places.
pub fn routes_home(level: Level, start: PlaceId, closed: [LaneId]) -> List<Route> {
  var unfinished: List<Ramble> = [Ramble { places: [start], route: [] }], finished = List<Ramble>()
  while unfinished.pop() is some(ramble) {
    if Set.of(ramble.places).size < ramble.places.size { continue }
    if ramble.route.any(id => closed.has(id)) { continue }
    if ramble.places.last() == level.village.home {
      finished.push(ramble)
    } else {
      unfinished += ramble.onward(level)
    }
  }

  finished
    .sorted_by(ramble => ramble.places.map(place => "{level.place_name(place)}"))
    .map(ramble => ramble.route)
}

// The first of the routes that feel shortest.
pub fn her_choice(routes: [Route], felt: [Minutes]) -> Route {
  routes.min_by(route => route.sum(id => felt[id])) else panic("she's cut off")
}

// How many of the hidings would send her each way.
pub fn ways(
  level: Level,
  start: PlaceId,
  closed: [LaneId],
  possible: [List<Minutes>],
) -> Map<Route, Int> {
  routes = routes_home(level, start, closed)
  var counts = Map<Route, Int>()
  for felt in possible { counts.get_or_insert(her_choice(routes, felt), 0) += 1 }
  counts
}

// The most hidings that an afternoon could leave, whichever of them is the true one.
pub fn most_left(level: Level, start: PlaceId, closed: [LaneId], possible: [List<Minutes>]) -> Int {
  ways(level, start, closed, possible).values().max() else panic("no hiding is possible")
}

// The game finds these by walking backward from home, so this goes forward from every place.
pub fn picking_walks(level: Level) -> List<Ramble> {
  var unfinished = List.filled_by(level.places.size, start => Ramble { places: [start], route: [] })
  var finished = List<Ramble>()
  while unfinished.pop() is some(ramble) {
    if Set.of(ramble.route).size < ramble.route.size { continue }
    if ramble.route.sum(id => level.village.lanes[id].minutes) > level.picking_minutes { continue }
    unfinished += ramble.onward(level)
    if ramble.route.size > 0 and ramble.places.last() == level.village.home {
      finished.push(ramble)
    }
  }

  finished
}

pub fn harvest(level: Level, felt: [Minutes], route: [LaneId]) -> Int {
  route.sum(id => level.village.lanes[id].minutes - felt[id])
}

pub fn knows_enough(level: Level, walks: [Ramble], possible: [List<Minutes>]) -> Bool {
  walks.any(walk => possible.all(felt => harvest(level, felt, walk.route) >= level.basket))
}

// A hunch gives a lane for some of the patches. A hiding fits if it has them all just there.
pub fn fitting(
  level: Level,
  possible: [List<Minutes>],
  guess: Map<Int, LaneId>,
) -> List<List<Minutes>> {
  possible.filter(felt => guess.all((patch, id) => harvest(level, felt, [id]) == patch))
}

// A patch's list has each lane's name and number of hidings: most first, then by name.
pub fn patch_list(
  level: Level,
  possible: [List<Minutes>],
  guess: Map<Int, LaneId>,
  patch: Int,
) -> List<(Text, Int)> {
  var rows = List<(Text, Int)>()
  for id in 0..level.village.lanes.size {
    var moved = copy guess
    moved[patch] = id
    count = fitting(level, possible, moved).size
    if count > 0 or guess.get(patch) == id { rows.push((level.lane_name(id), count)) }
  }

  rows.sorted().sorted_by(row => -row.1)
}

// A way settles a hunch if all of that way's hidings fit, or none do.
pub fn settling(
  level: Level,
  start: PlaceId,
  closed: [LaneId],
  possible: [List<Minutes>],
  guess: Map<Int, LaneId>,
) -> Text {
  routes = routes_home(level, start, closed)
  var answers = Map<Route, Set<Bool>>()
  for felt in possible {
    does_fit = fitting(level, [felt], guess).size == 1
    _ = answers.get_or_insert(her_choice(routes, felt), Set<Bool>()).add(does_fit)
  }

  if answers.all((_, given) => given.size == 1) { return "will" }
  if answers.any((_, given) => given.size == 1) { "might" } else { "can't" }
}
