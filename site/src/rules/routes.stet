// How Tansy finds her way home.
import ./choice { felt_length, has_way_home, is_exit, is_her_choice, is_preferred, leads_home }
import ./distances { Distances, are_shortest, distances_home, is_downhill }
import ./village { LaneId, Minutes, PlaceId, Route, Village }

// A village as she sees it on one afternoon, with how far each place feels from home.
pub type Survey {
  pub readonly village: read Village,
  pub readonly felt: [Minutes],
  pub readonly closed: [LaneId],
  distances: Distances,
}
  claim are_shortest(@village, @felt, @closed, @distances)

pub fn Survey.new(village: Village, felt: [Minutes], closed: [LaneId]) -> Survey {
  require felt.size == village.lanes.size
  claim result.village == village and result.felt == felt and result.closed == closed

  Survey { village, felt, closed, distances: distances_home(village, felt, closed) }
}

// The way that she walks from `start`, or none if the gates have cut it off.
pub fn Survey.route_from(self, start: PlaceId) -> Route? {
  require start < @village.place_count
  claim (result is not none) == has_way_home(@village, @closed, start)
  claim if result is some(route) { is_her_choice(@village, @felt, @closed, start, route) }
  claim if result is some(route) { takes_best_exits(self, start, route) }

  prove every other: Route {
    if leads_home(@village, @closed, start, other) { @distances[start] is not none }
  } by {
    is_no_shorter(self, start, other)
  }

  if @distances[start] is none { return none }
  route = @walk_downhill(start)
  prove every other: Route {
    if leads_home(@village, @closed, start, other) { is_preferred(@felt, route, other) }
  } by {
    beats(self, start, route, other)
  }

  route
}

fn Survey.walk_downhill(self, start: PlaceId) -> Route {
  proved require start < @distances.size and @distances[start] is not none
  claim leads_home(@village, @closed, start, result) and takes_best_exits(self, start, result)
  claim @distances[start] is some(known) and felt_length(@felt, result) == known
  claim terminates
  decreases @distances[start] else 0

  if start == @village.home { return [] }
  lane = @best_exit(start)
  [lane] + @walk_downhill(@village.lanes[lane].other_end(start))
}

// The first of the lanes that begin a cheapest route from here, which is how she breaks ties.
// `Exits` has the same for all places at once, and says why both are needed.
fn Survey.best_exit(self, place: PlaceId) -> LaneId {
  proved require place < @distances.size and place != @village.home
  proved require @distances[place] is not none
  claim is_best_exit(self, place, result)
  claim never panics

  for id, lane in @village.lanes {
    if not lane.touches(place) or @closed.has(id) { continue }
    rest = @distances[lane.other_end(place)] else continue
    if @distances[place] is some(known) and known - rest == @felt[id] { return id }
  }

  panic("a place with a distance has a lane that gives it")
}

// The lane by which she leaves each place. With these, routes from every place can be tried against
// one survey for little more than the cost of finding one.
//
// It chooses her lane a second time, for speed. A forecast wants every place's, and one pass over
// the lanes gives them all. The notebook wants only those along one route, and crosses out a fifth
// slower if it finds the rest too. Both ways are proved to give the lane that `is_best_exit` does.
pub type Exits { pub readonly survey: read Survey, lanes: List<LaneId?> }
  claim @lanes.size == @survey.village.place_count
  claim every place, exit in @lanes {
    every lane: LaneId { (exit == lane) == is_best_exit(@survey, place, lane) }
  }

pub fn Exits.new(survey: Survey) -> Exits {
  claim result.survey == survey

  var lanes = List<LaneId?>.filled(survey.village.place_count, none)
  for id, lane in survey.village.lanes {
    invariant every place, exit in lanes {
      match exit {
        some(best) => best < id and is_best_exit(survey, place, best)
        none => every earlier in 0..id {
          not is_downhill(
            survey.village, survey.felt, survey.closed, survey.distances, place, earlier,
          )
        }
      }
    }

    if survey.closed.has(id) { continue }
    from = survey.distances[lane.from] else continue
    to = survey.distances[lane.to] else continue
    if from - to == survey.felt[id] and lanes[lane.from] is none { lanes[lane.from] = id }
    if to - from == survey.felt[id] and lanes[lane.to] is none { lanes[lane.to] = id }
  }

  Exits { survey, lanes }
}

// Whether this is the way that she walks from `start`.
pub fn Exits.lead_along(self, start: PlaceId, route: [LaneId]) -> Bool {
  require start < @survey.village.place_count
  claim result == takes_best_exits(@survey, start, route)
  claim if result {
    is_her_choice(@survey.village, @survey.felt, @survey.closed, start, route)
  }

  proof if takes_best_exits(@survey, start, route) {
    best_exits_are_her_choice(@survey, start, route)
  }

  var place = start
  for at, lane in route {
    invariant takes_best_exits(@survey, start, route)
      == takes_best_exits(@survey, place, route[at..])

    if @lanes[place] != lane { return false }
    place = @survey.village.lanes[lane].other_end(place)
  }

  place == @survey.village.home
}

spec fn is_best_exit(survey: Survey, place: PlaceId, lane: Int) -> Bool {
  Survey { village, felt, closed, distances } = survey
  is_downhill(village, felt, closed, distances, place, lane) and every earlier in 0..lane {
    not is_downhill(village, felt, closed, distances, place, earlier)
  }
}

pub spec fn takes_best_exits(survey: Survey, start: PlaceId, route: [LaneId]) -> Bool {
  lane = route.first() else return start == survey.village.home
  is_best_exit(survey, start, lane)
    and takes_best_exits(survey, survey.village.lanes[lane].other_end(start), route[1..])
}

// A route that takes the best exit from each place is her choice.
proof fn best_exits_are_her_choice(survey: Survey, start: PlaceId, route: [LaneId]) {
  require start < survey.village.place_count and takes_best_exits(survey, start, route)
  claim is_her_choice(survey.village, survey.felt, survey.closed, start, route)

  goes_downhill(survey, start, route)
  prove every other: Route {
    if leads_home(survey.village, survey.closed, start, other) {
      is_preferred(survey.felt, route, other)
    }
  } by {
    beats(survey, start, route, other)
  }
}

proof fn goes_downhill(survey: Survey, start: PlaceId, route: [LaneId]) {
  require start < survey.distances.size and takes_best_exits(survey, start, route)
  claim leads_home(survey.village, survey.closed, start, route)
  claim survey.distances[start] is some(known) and felt_length(survey.felt, route) == known

  if route.first() is some(lane) {
    goes_downhill(survey, survey.village.lanes[lane].other_end(start), route[1..])
  }
}

// No route home is shorter than its start's distance, since no lane is a shortcut.
proof fn is_no_shorter(survey: Survey, start: PlaceId, route: [LaneId]) {
  claim if leads_home(survey.village, survey.closed, start, route) {
    survey.distances[start] is some(known) and known <= felt_length(survey.felt, route)
  }

  if route.size > 0 and leads_home(survey.village, survey.closed, start, route) {
    is_no_shorter(survey, survey.village.lanes[route[0]].other_end(start), route[1..])
  }
}

// Another route that's as short goes downhill too, so it can't part from hers by an earlier lane.
proof fn beats(survey: Survey, start: PlaceId, route: [LaneId], other: [LaneId]) {
  require start < survey.distances.size and takes_best_exits(survey, start, route)
  require survey.distances[start] is some(known) and felt_length(survey.felt, route) == known
  claim if leads_home(survey.village, survey.closed, start, other) {
    is_preferred(survey.felt, route, other)
  }

  is_no_shorter(survey, start, other)
  if route.size > 0 and other.size > 0 and leads_home(survey.village, survey.closed, start, other) {
    next = survey.village.lanes[other[0]].other_end(start)
    if route[0] == other[0] { beats(survey, next, route[1..], other[1..]) }
  }
}
