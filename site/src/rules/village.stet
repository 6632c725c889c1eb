// A village is a set of places joined by lanes. Both are known by their position in its lists.

pub type PlaceId = Size
pub type LaneId = Size

// How long a lane is, or how long it feels. Either is a positive whole number.
pub type Minutes = Int where it >= 1

// Brambles grow in hedges. A road has none, so it feels just as long as it is.
pub data Lane { from: PlaceId, to: PlaceId, minutes: Minutes, is_road: Bool = false }

pub data Village { place_count: Size, home: PlaceId, lanes: List<Lane> }
  where home < place_count and lanes.all(lane => lane.from < lane.to and lane.to < place_count)

pub fn Lane.touches(self, place: PlaceId) -> Bool { @from == place or @to == place }

pub fn Lane.other_end(self, place: PlaceId) -> PlaceId {
  if place == @from { @to } else { @from }
}

pub fn Village.lane_ids(self) -> List<LaneId> { List.filled_by(@lanes.size, id => Size(id)) }

pub fn Village.lane_between(self, one: PlaceId, other: PlaceId) -> LaneId? {
  @lanes.find_where(lane => lane.touches(one) and lane.other_end(one) == other)
}

// How long each lane really is, which is how it would feel with no berries.
pub fn Village.minutes(self) -> List<Minutes> { @lanes.map(lane => lane.minutes) }

// A route is the lanes that are walked, in order.
pub type Route = List<LaneId>

pub fn length_of(route: [LaneId], lengths: [Minutes]) -> Int { route.sum(lane => lengths[lane]) }

// The places that a route passes, with both of its ends.
pub fn Village.places_along(self, start: PlaceId, route: [LaneId]) -> List<PlaceId> {
  var places: List<PlaceId> = [start], at = start
  for lane in route {
    at = @lanes[lane].other_end(at)
    places.push(at)
  }

  places
}
