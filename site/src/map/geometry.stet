// Where things are on the map, in the units of its SVG.
import ../rules/levels { Level }
import ../rules/village { LaneId, PlaceId }

pub const width = 900.0
pub const height = 690.0

pub data Point { x: F64, y: F64 }
pub Point is vector

pub fn Point.distance_to(self, other: Point) -> F64 {
  gap = other - self
  (gap.x * gap.x + gap.y * gap.y).sqrt()
}

pub fn Point.text(self) -> Text { "{@x.to_fixed(1)} {@y.to_fixed(1)}" }

pub fn Point.translation(self) -> Text { "translate({@text()})" }

pub fn position(level: Level, place: PlaceId) -> Point {
  Point { x: level.places[place].x, y: level.places[place].y }
}

// `x` and `y` are its top left corner.
pub data Rect { x: F64, y: F64, width: F64, height: F64 }

pub fn Rect.right(self) -> F64 { @x + @width }

pub fn Rect.bottom(self) -> F64 { @y + @height }

pub fn Rect.moved(self, step: Point) -> Rect { Rect { ..self, x: @x + step.x, y: @y + step.y } }

// It grows away from the origin, as it would in a style sheet.
pub fn Rect.scaled(self, scale: F64) -> Rect {
  Rect { x: @x * scale, y: @y * scale, width: @width * scale, height: @height * scale }
}

// How far apart they are, across or down, whichever is more. It's negative if they overlap.
pub fn Rect.gap_to(self, other: Rect) -> F64 {
  across = max(other.x - @right(), @x - other.right())
  down = max(other.y - @bottom(), @y - other.bottom())
  max(across, down)
}

// A cubic Bézier curve.
pub data Curve { from: Point, first_pull: Point, second_pull: Point, to: Point }

// How far each lane strays to the side, near each end, as a share of its length.
const sways = [(0.13, -0.1), (-0.08, -0.1), (-0.14, 0.12), (0.1, 0.06), (0.12, -0.14)]

pub fn curve(level: Level, id: LaneId) -> Curve {
  lane = level.village.lanes[id]
  (from, to) = (position(level, lane.from), position(level, lane.to))
  along = to - from
  aside = Point { x: -along.y, y: along.x } * (if lane.is_road { 0.4 } else { 1.0 })
  (first, second) = sways[id % sways.size]
  Curve {
    from,
    first_pull: from + along / 3.0 + aside * first,
    second_pull: to - along / 3.0 + aside * second,
    to,
  }
}

// The lane's curve, as it's walked from one of its ends.
pub fn curve_from(level: Level, id: LaneId, start: PlaceId) -> Curve {
  forward = curve(level, id)
  if start == level.village.lanes[id].from { return forward }
  Curve {
    from: forward.to,
    first_pull: forward.second_pull,
    second_pull: forward.first_pull,
    to: forward.from,
  }
}

// The point that's `share` of the way along, from 0 to 1.
pub fn Curve.at(self, share: F64) -> Point {
  rest = 1.0 - share
  @from * (rest * rest * rest)
    + @first_pull * (3.0 * rest * rest * share)
    + @second_pull * (3.0 * rest * share * share)
    + @to * (share * share * share)
}

// The same, moved this far to one side of the curve.
pub fn Curve.beside(self, share: F64, distance: F64) -> Point {
  (here, ahead) = (@at(share), @at(share + 0.01))
  here + Point { x: here.y - ahead.y, y: ahead.x - here.x } * (distance / here.distance_to(ahead))
}

// The command that draws the curve, for a path that has reached its start.
pub fn Curve.stroke(self) -> Text { "C {@first_pull.text()} {@second_pull.text()} {@to.text()}" }

pub fn Curve.path(self) -> Text { "M {@from.text()} {@stroke()}" }

// She waits to one side of a place, so that she doesn't hide it.
const doorstep = Point { x: -41.0, y: 16.0 }

pub fn doorstep_of(level: Level, place: PlaceId) -> Point { position(level, place) + doorstep }

// Where she is when she has walked this many of a route's lanes.
pub fn point_along(level: Level, start: PlaceId, route: [LaneId], lanes_walked: F64) -> Point {
  require not route.is_empty()

  walked = lanes_walked.clamp(0.0, F64(route.size))
  at = walked.floor().to_int_clamped(0, route.size - 1)
  from = level.village.places_along(start, route)[at]

  // She drifts between the doorstep and the lane at each end of the walk.
  from_either_end = min(walked, F64(route.size) - walked)
  curve_from(level, route[at], from).at(walked - F64(at))
    + doorstep * max(1.0 - 3.0 * from_either_end, 0.0)
}
