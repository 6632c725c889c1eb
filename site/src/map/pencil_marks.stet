// The player's hunch, in pencil, so that it can't be taken for berries.
import ../rules/hunch { Pencilled }
import ../rules/levels { Level }
import ../rules/village { LaneId }
import ./geometry { Point, curve, position, width }

pub view Hatching(level: Level, lane: LaneId) {
  <path class="hatching" data-lane={level.lane_name(lane)} d={curve(level, lane).path()}/>
}

pub view PencilledPatch(level: Level, mark: Pencilled) {
  <g
    class="pencilled"
    role="img"
    aria-label="{mark.patch} pencilled on {level.lane_name(mark.lane)}"
    transform={curve(level, mark.lane).at(0.5).translation()}
  >
    <g class="beside-sign">
      <g transform={tag_offset(level, mark.lane).translation()}><PencilTag patch={mark.patch}/></g>
    </g>
  </g>
}

pub view PencilTag(patch: Int) {
  <rect class="pencil-tag" x="-14" y="-11" width="28" height="22" rx="3"/>
  <text y="6">"{patch}?"</text>
}

// Above the milestone, or to either side. The pips are below it.
const tag_offsets = [
  Point { x: 0.0, y: -28.0 },
  Point { x: -31.0, y: -3.0 },
  Point { x: 31.0, y: -3.0 },
]

// The map is most crowded on a phone, where the style sheets enlarge its signs by this much.
const phone_scale = 1.45
const tag_half_size = Point { x: 14.0, y: 11.0 } * phone_scale

// Above is best, since it leaves the gate clear. If that's taken, it goes where it has most room.
fn tag_offset(level: Level, id: LaneId) -> Point {
  sign = curve(level, id).at(0.5)
  if room_at(level, id, sign + tag_offsets[0] * phone_scale) > 0.0 { return tag_offsets[0] }
  tag_offsets.max_by(offset => room_at(level, id, sign + offset * phone_scale)) else never
}

// How far a tag would be from the map's sides, any place or name, and any other lane's sign.
fn room_at(level: Level, id: LaneId, tag: Point) -> F64 {
  var room = min(tag.x, width - tag.x) - tag_half_size.x
  for place in 0..level.places.size {
    from_place = tag - position(level, place)
    room = min(room, gap(from_place, drop: 0.0, half_width: 38.0, half_height: 45.0))
    room = min(room, gap(from_place, drop: 33.0, half_width: 65.0, half_height: 16.0))
  }

  for other in 0..level.village.lanes.size {
    if other == id { continue }
    from_sign = tag - curve(level, other).at(0.5)
    room = min(room, gap(from_sign, drop: 10.0, half_width: 45.0, half_height: 31.0))
  }

  room
}

// How far a tag at `tag` is from a box whose middle is `drop` below the origin.
fn gap(tag: Point, drop: F64, half_width: F64, half_height: F64) -> F64 {
  across = tag.x.abs() - half_width - tag_half_size.x
  down = (tag.y - drop).abs() - half_height - tag_half_size.y
  max(across, down)
}
