// What it means to take the cheapest open route home. Nothing here runs: routes.stet is proved
// against it.
import ./village { LaneId, Minutes, PlaceId, Route, Village }

// The lane leaves this place, and its gate isn't closed.
pub spec fn is_exit(village: Village, closed: [LaneId], place: PlaceId, lane: Int) -> Bool {
  0 <= lane < village.lanes.size and not closed.has(lane) and village.lanes[lane].touches(place)
}

// The route goes from `start` to home by open lanes. It may wander, and even repeat itself.
pub spec fn leads_home(
  village: Village,
  closed: [LaneId],
  start: PlaceId,
  route: [LaneId],
) -> Bool {
  lane = route.first() else return start == village.home
  is_exit(village, closed, start, lane)
    and leads_home(village, closed, village.lanes[lane].other_end(start), route[1..])
}

pub spec fn has_way_home(village: Village, closed: [LaneId], start: PlaceId) -> Bool {
  any route: Route { leads_home(village, closed, start, route) }
}

pub spec fn felt_length(felt: [Minutes], route: [LaneId]) -> Int {
  lane = route.first() else return 0
  (felt.get(lane) else 0) + felt_length(felt, route[1..])
}

// Where the routes part, the first takes the lane with the lower number.
pub spec fn wins_tie(route: [LaneId], other: [LaneId]) -> Bool {
  lane = route.first() else return true
  other_lane = other.first() else return false
  lane < other_lane or (lane == other_lane and wins_tie(route[1..], other[1..]))
}

pub spec fn is_preferred(felt: [Minutes], route: [LaneId], other: [LaneId]) -> Bool {
  felt_length(felt, route) < felt_length(felt, other)
    or (felt_length(felt, route) == felt_length(felt, other) and wins_tie(route, other))
}

// No open route feels shorter than this one, and it wins the tie with any that feels as short.
pub spec fn is_her_choice(
  village: Village,
  felt: [Minutes],
  closed: [LaneId],
  start: PlaceId,
  route: [LaneId],
) -> Bool {
  leads_home(village, closed, start, route) and every other: Route {
    if leads_home(village, closed, start, other) { is_preferred(felt, route, other) }
  }
}

// The tie-break leaves her no freedom: only one route is ever her choice.
pub proof fn has_one_choice(
  village: Village,
  felt: [Minutes],
  closed: [LaneId],
  start: PlaceId,
  route: Route,
  other: Route,
) {
  require is_her_choice(village, felt, closed, start, route)
  require is_her_choice(village, felt, closed, start, other)
  require route.size <= Size.max_items() and other.size <= Size.max_items()
  claim route == other

  // Each is preferred to the other, so they feel the same and each wins the tie.
  prove is_preferred(felt, route, other) and is_preferred(felt, other, route)

  only_one_wins(route, other)
}

proof fn only_one_wins(route: [LaneId], other: [LaneId]) {
  claim if wins_tie(route, other) and wins_tie(other, route) { route == other }

  if route.size > 0 and other.size > 0 { only_one_wins(route[1..], other[1..]) }
}
