import ./village { Lane, length_of }

//   1 --- 2       The lanes are numbered 0-1, 0-2, 0-3, 1-2, 2-3.
//   |   / |
//   0 --- 3       Home is 3.
const square = Village {
  place_count: 4,
  home: 3,
  lanes: [
    Lane { from: 0, to: 1, minutes: 2 },
    Lane { from: 0, to: 2, minutes: 5 },
    Lane { from: 0, to: 3, minutes: 7 },
    Lane { from: 1, to: 2, minutes: 4 },
    Lane { from: 2, to: 3, minutes: 3 },
  ],
}

test "she goes round by lanes that feel shorter" {
  expect Survey(square, [2, 5, 7, 4, 3], []).route_from(0) == [2]
  expect Survey(square, [2, 5, 7, 1, 3], []).route_from(0) == [0, 3, 4]
}

test "she goes round a closed gate" {
  expect Survey(square, square.minutes(), [2]).route_from(0) == [1, 4]
  expect Survey(square, square.minutes(), [2, 1]).route_from(0) == [0, 3, 4]
}

test "a tie goes to the lane with the lower number, even if that route has more lanes" {
  expect Survey(square, [2, 4, 7, 2, 3], []).route_from(0) == [0, 3, 4]
  expect Survey(square, [2, 4, 7, 3, 3], []).route_from(0) == [1, 4]
}

test "there's no route from a place that's cut off, and an empty one from home" {
  expect Survey(square, square.minutes(), [2, 4]).route_from(0) is none
  expect Survey(square, square.minutes(), [2, 4]).route_from(3) == []
}

// Every open route home that passes no place twice.
fn simple_routes(closed: [LaneId], at: PlaceId, passed: [PlaceId]) -> List<Route> {
  if at == square.home { return [[]] }
  var routes = List<Route>()
  for id, lane in square.lanes {
    if closed.has(id) or not lane.touches(at) or passed.has(lane.other_end(at)) { continue }
    for rest in simple_routes(closed, lane.other_end(at), passed + [at]) {
      routes.push([id] + rest)
    }
  }

  routes
}

type Short = Int where 1 <= it <= 4
type SquareLane = Int where 0 <= it < 5

test "her route is the best of them all" (lengths: [Short; 5], gates: [SquareLane; 2]) {
  felt: List<Minutes> = lengths.map(length => length)
  closed: List<LaneId> = gates.map(lane => lane)
  start = each(0..4)
  best = simple_routes(closed, start, []).min_by(route => (length_of(route, felt), route))
  expect Survey(square, felt, closed).route_from(start) == best
}
