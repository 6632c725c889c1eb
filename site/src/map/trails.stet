// Routes that are drawn along the lanes.
import ../rules/detour { quickest_route }
import ../rules/forecast { Way }
import ../rules/game { Afternoon }
import ../rules/levels { Level }
import ../rules/village { LaneId, PlaceId }
import ./geometry { curve, curve_from }

// Dots mark each lane that she might take, and are larger where that's likelier.
pub view Footprints(level: Level, ways: [Way]) {
  for id in 0..level.village.lanes.size {
    hidings = ways.sum(way => if way.route.has(id) { way.hidings } else { 0 })
    if hidings == 0 { continue }
    <path
      class="footprints"
      data-lane={level.lane_name(id)}
      d={curve(level, id).path()}
      stroke-width={3.0 + 6.0 * F64(hidings) / F64(ways.sum(way => way.hidings))}
    />
  }
}

// A route, as far as it has been walked.
pub view Trail(level: Level, start: PlaceId, route: [LaneId], lanes_walked: F64) {
  live places = level.village.places_along(start, route)

  for at, id in route key at {
    share = min(lanes_walked - F64(at), 1.0)
    if share <= 0.0 { continue }
    <path
      class="trail"
      data-lane={level.lane_name(id)}
      d={curve_from(level, id, @places[at]).path()}
      pathLength="1"
      stroke-dasharray="{share} 2"
    />
  }
}

// The player's own walk.
pub view PickingTrail(level: Level, route: [LaneId]) {
  for id in route {
    <path class="picking" data-lane={level.lane_name(id)} d={curve(level, id).path()}/>
  }
}

// A walk that would have filled the basket. It's thin enough to run along the player's own.
pub view BetterWalk(level: Level, route: [LaneId]) {
  for id in route {
    <path class="better-walk" data-lane={level.lane_name(id)} d={curve(level, id).path()}/>
  }
}

// The way that she'd have gone with no berries, apart from the lanes that she took anyway.
pub view PassedUp(level: Level, afternoon: Afternoon) {
  for id in quickest_route(afternoon) {
    if afternoon.route.has(id) { continue }
    <path class="passed-up" data-lane={level.lane_name(id)} d={curve(level, id).path()}/>
  }
}

pub type SampledLine = dots | passed | better

// A short length of one of these lines, for the map's key.
pub view LineSample(line: SampledLine) {
  <path class="sample {line.name}" d="M -26 0 h 54"/>
}
