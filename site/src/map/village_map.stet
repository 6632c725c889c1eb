// The map, with whatever the game has to show on it.
import ../outing
import ../pencil
import ../play
import ../rules/detour { narrowed_lanes }
import ../rules/village { LaneId, PlaceId, Route }
import ../shown
import ./basket { BasketDrawing }
import ./brambles { Brambles }
import ./geometry { doorstep_of, height, point_along, width }
import ./markers { Fork, LaneMarker, PlaceMarker }
import ./measures { phone_name_lift, phone_scale }
import ./pencil_marks { Hatching, PencilledPatch }
import ./scenery { Scenery }
import ./tansy { Tansy }
import ./trails { BetterWalk, Footprints, PassedUp, PickingTrail, Trail }

// What the present stage marks on the lanes and places.
data Marks {
  start: PlaceId? = none,
  closed: List<LaneId> = [],
  picked: Route = [],
  narrowed: List<LaneId> = [],
}

live is_walking = play.stage == :walking
live is_picking = play.stage == :picking

// The walk that was taken, or else the one that's being drawn.
live walk = if play.game.picking is some(picking) { some(picking.walk) } else { outing.walk }

live marks = if shown.afternoon is some(afternoon) {
  narrowed: List<LaneId> = if @is_walking { [] } else { narrowed_lanes(afternoon) }
  Marks { start: afternoon.plan.start, closed: afternoon.plan.closed, narrowed }
} else if play.stage == :planning {
  Marks { start: play.plan.start, closed: play.plan.closed }
} else {
  Marks { start: @walk?.start(), picked: @walk?.route else [] }
}

pub view VillageMap() {
  <svg
    class="map"
    viewBox="0 0 {width} {height}"
    style.--phone-scale={phone_scale}
    style.--phone-name-lift={phone_name_lift}
    role="group"
    aria-label="Map of {play.level.name}"
  >
    <Scenery level={play.level}/>
    for mark in pencil.hunch.pencilled key mark.patch {
      <Hatching level={play.level} lane={mark.lane}/>
    }
    <Routes/>
    <KnownBerries/>
    <Markers/>
    for mark in pencil.hunch.pencilled key mark.patch {
      <PencilledPatch level={play.level} mark={mark}/>
    }
    <Walker/>
  </svg>
}

view Routes() {
  if shown.afternoon is some(afternoon) {
    if not @is_walking {
      <PassedUp level={play.level} afternoon={afternoon}/>
    }
    <Trail
      level={play.level}
      start={afternoon.plan.start}
      route={afternoon.route}
      lanes_walked={play.lanes_walked}
    />
  } else if play.stage == :planning {
    <Footprints level={play.level} ways={play.ways}/>
  } else {
    <PickingTrail level={play.level} route={@marks.picked}/>
    <BetterWalk level={play.level} route={outing.better_walk?.route else []}/>
  }
}

// Once the secret is out, the berries show on the diary's old pages too.
view KnownBerries() {
  live known = play.game.picking?.revealed(play.level.village) else shown.findings

  for id, lane in play.level.village.lanes key id {
    <Brambles level={play.level} lane={id} handfuls={@known.limits[id].fewest_handfuls(lane)}/>
  }
}

view Markers() {
  for id, limits in shown.findings.limits key id {
    <LaneMarker
      level={play.level}
      id={id}
      limits={limits}
      percent_chance={shown.findings.percent_chance(id)}
      is_pressed={@marks.closed.has(id) or @marks.picked.has(id)}
      is_closed={@marks.closed.has(id)}
      is_narrowed={@marks.narrowed.has(id)}
      on.press={if @is_picking { outing.choose_lane(id) } else { play.choose_lane(id) }}
    />
  }
  for id in 0..play.level.places.size {
    <PlaceMarker
      level={play.level}
      id={id}
      is_start={@marks.start == id}
      fork={fork_at(id)}
      on.press={if @is_picking { outing.choose_place(id) } else { play.choose_place(id) }}
    />
  }
}

fn fork_at(place: PlaceId) -> Fork? {
  if play.stage != :planning or play.ways_from[place].size < 2 { return none }
  Fork { ways: play.ways_from[place].size, settling: pencil.trial_from.get(place)?.settling }
}

// That's Tansy in the afternoons, and the player's basket on picking day.
view Walker() {
  if shown.afternoon is some(afternoon) {
    <Tansy
      at={point_along(play.level, afternoon.plan.start, afternoon.route, play.lanes_walked)}
      is_walking={@is_walking}
    />
  } else if play.stage == :planning {
    <Tansy at={doorstep_of(play.level, play.plan.start)} is_walking={false}/>
  } else if @walk is some(walk) {
    <g
      class="carried"
      transform="{doorstep_of(play.level, walk.end()).translation()} translate(-4 -18) scale(0.46)"
    >
      <BasketDrawing size={0} certain={0} possible={0}/>
    </g>
  }
}
