// The player's own walk with the basket, and what it gathers.
import ./hidings { handfuls_on }
import ./levels { Level }
import ./notebook { Notebook }
import ./picking_rules { always_fills, handfuls_along, joins, joins_in_order, minutes_along }
import ./village { LaneId, Minutes, PlaceId, Route, Village, length_of }

pub type Misstep = not_from_here | walked_already | too_far

// `places` has the start, and then where each lane of the route leads.
pub type Walk { pub readonly places: List<PlaceId>, pub readonly route: Route }
  claim @places.size == @route.size + 1

  // No lane is walked twice, so no patch is picked twice.
  claim every later in 0..@route.size {
    every earlier in 0..later { @route[earlier] != @route[later] }
  }

// The walk keeps to this level's lanes and time, though it may not be home yet.
pub spec fn is_allowed(level: Level, walk: Walk) -> Bool {
  joins_in_order(level.village, walk.places, walk.route)
    and minutes_along(level.village, walk.route) <= level.picking_minutes
}

// A walk that may end a game.
pub spec fn gets_home_in_time(level: Level, walk: Walk) -> Bool {
  is_allowed(level, walk) and walk.route.size > 0 and walk.places.last() == level.village.home
}

pub fn Walk.new(start: PlaceId) -> Walk {
  claim result.places == [start] and result.route.is_empty()

  Walk { places: [start], route: [] }
}

pub fn Walk.start(self) -> PlaceId { @places[0] }

pub fn Walk.end(self) -> PlaceId { @places[@route.size] }

pub fn Walk.minutes(self, village: Village) -> Int {
  claim result == minutes_along(village, @route)

  length_of(@route, village.minutes())
}

pub fn Walk.is_home(self, village: Village) -> Bool {
  not @route.is_empty() and @end() == village.home
}

// A walk doesn't know which level it was drawn in, so this goes over all of it again.
pub fn Walk.can_be_picked(self, level: Level) -> Bool {
  claim result == gets_home_in_time(level, self)

  for at, id in @route {
    lane = level.village.lanes.get(id) else return false
    if not lane.touches(@places[at]) or lane.other_end(@places[at]) != @places[at + 1] {
      return false
    }
  }

  @is_home(level.village) and @minutes(level.village) <= level.picking_minutes
}

pub fn Walk.misstep(self, level: Level, id: LaneId) -> Misstep? {
  lane = level.village.lanes[id]
  if @route.has(id) { return :walked_already }
  if not lane.touches(@end()) { return :not_from_here }
  if @minutes(level.village) + lane.minutes > level.picking_minutes { return :too_far }
  none
}

pub fn Walk.step(edit self, level: Level, lane: LaneId) {
  claim if fails { identical(self, old self) } else { @route == old @route + [lane] }
  claim if succeeds { @minutes(level.village) <= level.picking_minutes }
  claim if succeeds { @places == old @places + [@end()] }
  claim if is_allowed(level, old self) { is_allowed(level, self) }

  // A step is refused only if it has to be, and the reason that's given is true.
  claim if fails :walked_already { @route.has(lane) }
  claim if fails :not_from_here {
    every next: PlaceId { not joins(level.village, lane, @end(), next) }
  }

  claim if fails :too_far {
    minutes_along(level.village, @route + [lane]) > level.picking_minutes
  }

  if @misstep(level, lane) is some(misstep) { fail misstep }
  next = level.village.lanes[lane].other_end(@end())
  @places.push(next)
  @route.push(lane)
}

pub fn Walk.step_back(edit self) {
  spec kept = max(old @route.size - 1, 0)
  claim @route == (old @route)[..kept] and @places == (old @places)[..kept + 1]
  claim every level: Level {
    if is_allowed(level, old self) { is_allowed(level, self) }
  }

  if @route.pop() is not none { _ = @places.pop() }
}

fn Walk.reversed(self) -> Walk {
  Walk { places: @places.reversed(), route: @route.reversed() }
}

pub fn Walk.harvest(self, village: Village, hiding: [Minutes]) -> Int {
  claim result == handfuls_along(village, hiding, @route)

  @route.sum(lane => handfuls_on(village, hiding, lane))
}

// The least and the most that a walk may gather, and in how many hidings it fills the basket.
pub data Prospect { least: Int, most: Int, fills: Size }

pub fn Walk.prospect(self, level: Level, notebook: Notebook) -> Prospect {
  require not notebook.hidings.is_empty()
  claim every hiding in notebook.hidings {
    result.least <= @harvest(level.village, hiding) <= result.most
  }

  claim any hiding in notebook.hidings {
    handfuls_along(level.village, hiding, @route) == result.least
  }

  claim any hiding in notebook.hidings {
    handfuls_along(level.village, hiding, @route) == result.most
  }

  claim result.fills == notebook.hidings.count(
    hiding => handfuls_along(level.village, hiding, @route) >= level.basket
  )

  harvests = notebook.hidings.map(hiding => @harvest(level.village, hiding))
  Prospect {
    least: harvests.min() else never,
    most: harvests.max() else never,
    fills: harvests.count(harvest => harvest >= level.basket),
  }
}

// Whether the walk fills the basket in every one of these hidings.
pub fn Walk.is_sure(self, level: Level, hidings: [List<Minutes>]) -> Bool {
  claim result == always_fills(level, hidings, @route)

  hidings.all(hiding => @harvest(level.village, hiding) >= level.basket)
}

// Every walk that gets home in time, with the shortest first.
pub fn walks_home(level: Level) -> List<Walk> {
  claim every walk in result { gets_home_in_time(level, walk) }
  claim every walk: Walk {
    if gets_home_in_time(level, walk) { result.has(walk) }
  }

  claim every later in 0..result.size {
    every earlier in 0..later {
      minutes_along(level.village, result[earlier].route)
        <= minutes_along(level.village, result[later].route)
    }
  }

  var walks = List<Walk>()
  add_longer_walks(edit walks, level, Walk(level.village.home))

  // Each walk home is some walk from home, turned round.
  prove every walk: Walk {
    if gets_home_in_time(level, walk) {
      goes_further(level, walk.reversed(), Walk(level.village.home))
        and walks.has(walk.reversed())
        and walk.reversed().reversed() == walk
    }
  }

  walks.map(walk => walk.reversed()).sorted_by(walk => walk.minutes(level.village))
}

fn add_longer_walks(edit walks: List<Walk>, level: Level, walk: Walk) {
  proved require is_allowed(level, walk)
  claim every listed in old walks { walks.has(listed) }
  claim every listed in walks { (old walks).has(listed) or goes_further(level, listed, walk) }
  claim every longer: Walk {
    if goes_further(level, longer, walk) { walks.has(longer) }
  }

  for lane in 0..level.village.lanes.size {
    invariant every listed in old walks { walks.has(listed) }
    invariant every listed in walks { (old walks).has(listed) or goes_further(level, listed, walk) }
    invariant every other: Walk {
      if goes_further(level, other, walk) and other.route[walk.route.size] < lane {
        walks.has(other)
      }
    }

    var longer = walk
    longer.step(level, lane) catch _ { continue }
    add_longer_walks(edit walks, level, longer)
    walks.push(longer)
  }
}

// `longer` is an allowed walk that begins with all of `walk`, and has at least one more lane.
spec fn goes_further(level: Level, longer: Walk, walk: Walk) -> Bool {
  is_allowed(level, longer)
    and longer.route.size > walk.route.size
    and longer.route[..walk.route.size] == walk.route
    and longer.places[..walk.places.size] == walk.places
}
