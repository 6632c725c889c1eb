// The player's hunch, in pencil, so that it can't be taken for berries.
import ../rules/hunch { Pencilled }
import ../rules/levels { Level }
import ../rules/village { LaneId }
import ./geometry { Point, curve, position, width }
import ./measures { name_room, pencil_tag, phone_scale, place_room, sign_room }

pub view Hatching(level: Level, lane: LaneId) {
  <path class="hatching" data-lane={level.lane_name(lane)} d={curve(level, lane).path()}/>
}

// A short length of it, for the map's key.
pub view HatchingSample() {
  <path class="hatching-sample" d="M -32 0 h 66"/>
}

pub view PencilledPatch(level: Level, mark: Pencilled) {
  <g
    class="pencilled"
    role="img"
    aria-label="{mark.patch} pencilled on {level.lane_name(mark.lane)}"
    transform={curve(level, mark.lane).at(0.5).translation()}
  >
    <g class="beside-sign">
      <g transform={tag_offset(level, mark.lane).translation()}><PencilTag patch={mark.patch}/></g>
    </g>
  </g>
}

pub view PencilTag(patch: Int) {
  <rect
    class="pencil-tag"
    x={pencil_tag.x}
    y={pencil_tag.y}
    width={pencil_tag.width}
    height={pencil_tag.height}
    rx="3"
  />
  <text y="6">"{patch}?"</text>
}

// Above the milestone, or to either side. The pips are below it.
const tag_offsets = [
  Point { x: 0.0, y: -28.0 },
  Point { x: -31.0, y: -3.0 },
  Point { x: 31.0, y: -3.0 },
]

// Above is best, since it leaves the gate clear. If that's taken, it goes where it has most room.
// The room is measured as on a phone, where the map is most crowded.
fn tag_offset(level: Level, id: LaneId) -> Point {
  sign = curve(level, id).at(0.5)
  if room_at(level, id, sign + tag_offsets[0] * phone_scale) > 0.0 { return tag_offsets[0] }
  tag_offsets.max_by(offset => room_at(level, id, sign + offset * phone_scale)) else never
}

// How far a tag would be from the map's sides, any place or name, and any other lane's sign.
fn room_at(level: Level, id: LaneId, middle: Point) -> F64 {
  tag = pencil_tag.scaled(phone_scale).moved(middle)
  var room = min(tag.x, width - tag.right())
  for place in 0..level.places.size {
    room = min(room, tag.gap_to(place_room.moved(position(level, place))))
    room = min(room, tag.gap_to(name_room.moved(position(level, place))))
  }

  for other in 0..level.village.lanes.size {
    if other == id { continue }
    room = min(room, tag.gap_to(sign_room.moved(curve(level, other).at(0.5))))
  }

  room
}
