// Works out the scenery from the lanes: a field in each gap between them, and woods outside.
import random
import ../rules/levels { Level }
import ../rules/village { LaneId, PlaceId }
import ./geometry { Point, curve, curve_from, height, position, width }

pub data Field { outline: Text, corners: List<Point> }

// A lane, in the direction that leaves `from`.
data Side { lane: LaneId, from: PlaceId }

pub fn fields(level: Level) -> List<Field> {
  var found = List<Field>(), traced = List<Side>()
  for id, lane in level.village.lanes {
    for from in [lane.from, lane.to] {
      first = Side { lane: id, from }
      if traced.has(first) { continue }
      sides = trace_round(level, first)
      traced += sides

      // The one outline that goes counterclockwise is the edge of the whole village.
      field = field_within(level, sides)
      if is_clockwise(field.corners) { found.push(field) }
    }
  }

  found
}

// Taking the sharpest right turn at each place leads round one field.
fn trace_round(level: Level, first: Side) -> List<Side> {
  var sides: List<Side> = [first], side = turn_right(level, first)
  while side != first {
    sides.push(side)
    side = turn_right(level, side)
  }

  sides
}

fn turn_right(level: Level, side: Side) -> Side {
  lanes = level.village.lanes
  corner = lanes[side.lane].other_end(side.from)
  exits = level.village.lane_ids()
    .filter(id => lanes[id].touches(corner))
    .sorted_by(id => bearing(level, corner, lanes[id].other_end(corner)))
  arrival = exits.find(side.lane) else never
  Side { lane: exits[(arrival + exits.size - 1) % exits.size], from: corner }
}

// In thousandths of a radian.
fn bearing(level: Level, from: PlaceId, to: PlaceId) -> Int {
  gap = position(level, to) - position(level, from)
  (gap.y.atan2(gap.x) * 1000.0).to_int_clamped(-4000, 4000)
}

fn field_within(level: Level, sides: [Side]) -> Field {
  corners = sides.map(side => position(level, side.from))
  strokes = sides.map(side => curve_from(level, side.lane, side.from).stroke())
  Field { outline: "M {corners[0].text()} {strokes.join(" ")} Z", corners }
}

fn is_clockwise(corners: [Point]) -> Bool {
  var area = 0.0
  for at, corner in corners {
    next = corners[(at + 1) % corners.size]
    area += corner.x * next.y - next.x * corner.y
  }

  area > 0.0
}

pub fn Field.middle(self) -> Point {
  var total = Point { x: 0.0, y: 0.0 }
  for corner in @corners { total = total + corner }
  total / F64(@corners.size)
}

// A line from inside the field to the far right crosses its edge an odd number of times.
fn Field.has(self, point: Point) -> Bool {
  var is_inside = false
  for at, a in @corners {
    b = @corners[(at + 1) % @corners.size]
    if (a.y > point.y) == (b.y > point.y) { continue }
    if point.x < a.x + (b.x - a.x) * (point.y - a.y) / (b.y - a.y) { is_inside = not is_inside }
  }

  is_inside
}

pub data Tree { at: Point, size: F64, shade: Int }

// They're in order from the back to the front, and the same on every visit.
pub fn trees(level: Level) -> List<Tree> {
  farmland = fields(level)
  var rng = random.new(level.places.size), found = List<Tree>()
  for _ in 0..900 {
    at = Point { x: rng.float() * width, y: rng.float() * (height + 20.0) }
    if farmland.any(field => field.has(at)) or is_in_the_way(level, at) { continue }
    if found.any(tree => tree.at.distance_to(at) < 30.0) { continue }
    found.push(Tree { at, size: 0.8 + 0.45 * rng.float(), shade: rng.below(5) })
  }

  found.sorted_by(tree => tree.at.y.to_int_clamped(0, 1000))
}

fn is_in_the_way(level: Level, point: Point) -> Bool {
  for id in 0..level.village.lanes.size {
    lane = curve(level, id)
    if point.distance_to(lane.from) < 84.0 or point.distance_to(lane.to) < 84.0 { return true }
    for step in 1..8 {
      if point.distance_to(lane.at(F64(step) / 8.0)) < 56.0 { return true }
    }
  }

  false
}
