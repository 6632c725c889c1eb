// The map, with whatever the game has to show on it.
import ../detour { narrowed_lanes, quickest_route }
import ../play
import ../village { LaneId, PlaceId, Route }
import ./brambles { Brambles }
import ./geometry { height, point_along, width }
import ./markers { LaneMarker, PlaceMarker }
import ./scenery { Scenery }
import ./tansy { Tansy }
import ./trails { Footprints, PassedUp, Trail }

// What the present stage puts on the map.
data Scene {
  start: PlaceId,
  closed: List<LaneId> = [],
  route: Route = [],
  narrowed: List<LaneId> = [],
}

live is_walking = play.stage == :walking

live scene = match play.afternoon {
  some(afternoon) => Scene {
    start: afternoon.plan.start,
    closed: afternoon.plan.closed,
    route: afternoon.route,
    narrowed: if @is_walking { [] } else { narrowed_lanes(afternoon) },
  }
  none => Scene { start: play.plan.start, closed: play.plan.closed }
}

live lanes_walked = if @is_walking { play.lanes_walked } else { F64(@scene.route.size) }

pub view VillageMap() {
  <svg
    class="map"
    viewBox="0 0 {width} {height}"
    role="group"
    aria-label="Map of {play.level.name}"
  >
    <Scenery level={play.level}/>
    for id, lane in play.level.village.lanes key id {
      <Brambles
        level={play.level}
        lane={id}
        handfuls={play.findings.limits[id].fewest_handfuls(lane)}
      />
    }
    <Routes/>
    <Markers/>
    <Tansy
      at={point_along(play.level, @scene.start, @scene.route, @lanes_walked)}
      is_walking={@is_walking}
    />
  </svg>
}

view Routes() {
  if play.stage == :planning { <Footprints level={play.level} ways={play.ways}/> }
  if play.afternoon is some(afternoon) and not @is_walking {
    <PassedUp level={play.level} quickest={quickest_route(afternoon)} taken={afternoon.route}/>
  }
  <Trail level={play.level} start={@scene.start} route={@scene.route} lanes_walked={@lanes_walked}/>
}

view Markers() {
  for id, limits in play.findings.limits key id {
    <LaneMarker
      level={play.level}
      id={id}
      limits={limits}
      percent_chance={play.findings.percent_chance(id)}
      is_pressed={@scene.closed.has(id)}
      is_closed={@scene.closed.has(id)}
      is_narrowed={@scene.narrowed.has(id)}
      on.press={play.choose_lane(id)}
    />
  }
  for id in 0..play.level.places.size {
    <PlaceMarker
      level={play.level}
      id={id}
      is_start={id == @scene.start}
      on.press={play.choose_place(id)}
    />
  }
}
