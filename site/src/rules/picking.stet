// The player's own walk with the basket, and what it gathers.
import ./hidings { handfuls_on }
import ./levels { Level }
import ./notebook { Notebook }
import ./village { LaneId, Minutes, PlaceId, Route, Village, length_of }

pub type Misstep = not_from_here | walked_already | too_far

// `places` has the start, and then where each lane of the route leads.
pub type Walk { pub readonly places: List<PlaceId>, pub readonly route: Route }
  claim @places.size == @route.size + 1

  // No lane is walked twice, so no patch is picked twice.
  claim every later in 0..@route.size {
    every earlier in 0..later { @route[earlier] != @route[later] }
  }

pub fn Walk.new(start: PlaceId) -> Walk { Walk { places: [start], route: [] } }

pub fn Walk.start(self) -> PlaceId { @places[0] }

pub fn Walk.end(self) -> PlaceId { @places[@route.size] }

pub fn Walk.minutes(self, village: Village) -> Int { length_of(@route, village.minutes()) }

pub fn Walk.is_home(self, village: Village) -> Bool {
  not @route.is_empty() and @end() == village.home
}

pub fn Walk.misstep(self, level: Level, id: LaneId) -> Misstep? {
  lane = level.village.lanes[id]
  if @route.has(id) { return :walked_already }
  if not lane.touches(@end()) { return :not_from_here }
  if @minutes(level.village) + lane.minutes > level.picking_minutes { return :too_far }
  none
}

pub fn Walk.step(edit self, level: Level, lane: LaneId) {
  claim if fails { identical(self, old self) } else { @route == old @route + [lane] }
  claim if succeeds { @minutes(level.village) <= level.picking_minutes }

  if @misstep(level, lane) is some(misstep) { fail misstep }
  next = level.village.lanes[lane].other_end(@end())
  @places.push(next)
  @route.push(lane)
}

pub fn Walk.step_back(edit self) {
  if @route.pop() is not none { _ = @places.pop() }
}

fn Walk.reversed(self) -> Walk {
  Walk { places: @places.reversed(), route: @route.reversed() }
}

pub fn Walk.harvest(self, village: Village, hiding: [Minutes]) -> Int {
  @route.sum(lane => handfuls_on(village, hiding, lane))
}

// The least and the most that a walk may gather, and in how many hidings it fills the basket.
pub data Prospect { least: Int, most: Int, fills: Size }

pub fn Walk.prospect(self, level: Level, notebook: Notebook) -> Prospect {
  require not notebook.hidings.is_empty()
  claim every hiding in notebook.hidings {
    result.least <= @harvest(level.village, hiding) <= result.most
  }

  harvests = notebook.hidings.map(hiding => @harvest(level.village, hiding))
  Prospect {
    least: harvests.min() else never,
    most: harvests.max() else never,
    fills: harvests.count(harvest => harvest >= level.basket),
  }
}

// Whether the walk fills the basket in every one of these hidings.
pub fn Walk.is_sure(self, level: Level, hidings: [List<Minutes>]) -> Bool {
  hidings.all(hiding => @harvest(level.village, hiding) >= level.basket)
}

// Every walk that gets home in time, with the shortest first.
pub fn walks_home(level: Level) -> List<Walk> {
  var walks = List<Walk>()
  add_longer_walks(edit walks, level, Walk(level.village.home))
  walks.map(walk => walk.reversed()).sorted_by(walk => walk.minutes(level.village))
}

fn add_longer_walks(edit walks: List<Walk>, level: Level, walk: Walk) {
  for lane in 0..level.village.lanes.size {
    var longer = walk
    longer.step(level, lane) catch _ { continue }
    add_longer_walks(edit walks, level, longer)
    walks.push(longer)
  }
}
