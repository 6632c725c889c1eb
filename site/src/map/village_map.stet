// The map, with whatever the game has to show on it.
import ../play
import ./geometry { Point, curve, height, position, width }
import ./markers { LaneMarker, PlaceMarker }
import ./scenery { Scenery }
import ./tansy { Tansy }

// She waits to one side of a place, so that she doesn't hide it.
const doorstep = Point { x: -36.0, y: 16.0 }

pub view VillageMap() {
  <svg
    class="map"
    viewBox="0 0 {width} {height}"
    role="group"
    aria-label="Map of {play.level.name}"
  >
    <Scenery level={play.level}/>
    <Footprints/>
    for id, limits in play.findings.limits key id {
      <LaneMarker
        level={play.level}
        id={id}
        limits={limits}
        is_pressed={play.plan.closed.has(id)}
        is_closed={play.plan.closed.has(id)}
        on.press={play.choose_lane(id)}
      />
    }
    for id in 0..play.level.places.size {
      <PlaceMarker
        level={play.level}
        id={id}
        is_start={id == play.plan.start}
        on.press={play.choose_place(id)}
      />
    }
    <Tansy at={position(play.level, play.plan.start) + doorstep} is_walking={false}/>
  </svg>
}

// Dots mark each lane that she might take, and are larger where that's likelier.
view Footprints() {
  for id in 0..play.level.village.lanes.size {
    hidings = play.ways.sum(way => if way.route.has(id) { way.hidings } else { 0 })
    if hidings == 0 { continue }
    <path
      class="footprints"
      data-lane={play.level.lane_name(id)}
      d={curve(play.level, id).path()}
      stroke-width={3.0 + 6.0 * F64(hidings) / F64(play.findings.hidings_left)}
    />
  }
}
