// What a picking walk may do, and what it gathers. Nothing here runs, and it shares no code with
// picking.stet, which is proved against it.
import ./levels { Level }
import ./village { LaneId, Minutes, PlaceId, Village }

pub spec fn joins(village: Village, id: LaneId, one: PlaceId, other: PlaceId) -> Bool {
  village.lanes.get(id) is some(lane)
    and ((lane.from == one and lane.to == other) or (lane.from == other and lane.to == one))
}

// The walk starts on the map, and each of its lanes leads from one of its places to the next.
pub spec fn joins_in_order(village: Village, places: [PlaceId], route: [LaneId]) -> Bool {
  places.size == route.size + 1
    and places[0] < village.place_count
    and every at in 0..route.size { joins(village, route[at], places[at], places[at + 1]) }
}

pub spec fn minutes_along(village: Village, route: [LaneId]) -> Int {
  route.sum(id => village.lanes.get(id)?.minutes else 0)
}

// Each handful takes a minute off how its lane feels.
pub spec fn handfuls_along(village: Village, hiding: [Minutes], route: [LaneId]) -> Int {
  route.sum(id => (village.lanes.get(id)?.minutes else 0) - (hiding.get(id) else 0))
}

pub spec fn always_fills(level: Level, hidings: [List<Minutes>], route: [LaneId]) -> Bool {
  every hiding in hidings { handfuls_along(level.village, hiding, route) >= level.basket }
}
