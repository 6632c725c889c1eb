// How far each place feels from home.
import ./choice { is_exit }
import ./village { Lane, LaneId, Minutes, PlaceId, Village }

// There's one for each place, which is none where there's no way home.
pub type Distances = List<Int?>

// This is Bellman and Ford's method: take shortcuts until there are none left.
pub fn distances_home(village: Village, felt: [Minutes], closed: [LaneId]) -> Distances {
  proved require felt.size == village.lanes.size
  claim are_shortest(village, felt, closed, result)
  claim terminates

  // Each gate is looked up once, and not on every pass, since a forecast does this for each hiding.
  is_closed = closed_flags(village.lanes.size, closed)
  var distances = List<Int?>.filled(village.place_count, none)
  distances[village.home] = 0
  loop {
    invariant are_earned(village, felt, closed, distances)
    decreases (unreached(distances), total(distances))

    spec before = distances
    var is_settled = true
    for id, lane in village.lanes {
      invariant are_earned(village, felt, closed, distances)
      invariant if is_settled { distances == before } else { has_improved(before, distances) }
      invariant if is_settled {
        every done in 0..id {
          closed.has(done) or is_lane_settled(village.lanes[done], felt[done], distances)
        }
      }

      if is_closed[id] { continue }
      if shorten(edit distances, lane.from, lane.to, felt[id]) { is_settled = false }
      if shorten(edit distances, lane.to, lane.from, felt[id]) { is_settled = false }
    }

    if is_settled { return distances }
  }
}

fn closed_flags(lane_count: Size, closed: [LaneId]) -> List<Bool> {
  claim result.size == lane_count
  claim every id in 0..lane_count { result[id] == closed.has(id) }
  claim terminates

  var flags = List.filled(lane_count, false)
  for id in 0..lane_count { flags[id] = closed.has(id) }
  flags
}

// Returns whether going by way of `next` was a shortcut from `place`.
fn shorten(edit distances: Distances, place: PlaceId, next: PlaceId, length: Minutes) -> Bool {
  rest = distances[next] else return false
  if distances[place] is some(known) and known <= length + rest { return false }
  distances[place] = length + rest
  true
}

pub spec fn are_shortest(
  village: Village,
  felt: [Minutes],
  closed: [LaneId],
  distances: [Int?],
) -> Bool {
  are_earned(village, felt, closed, distances) and every id in 0..felt.size {
    closed.has(id) or is_lane_settled(village.lanes[id], felt[id], distances)
  }
}

// No distance is made up: each comes from a neighbor's, and so in the end from home's.
spec fn are_earned(village: Village, felt: [Minutes], closed: [LaneId], distances: [Int?]) -> Bool {
  felt.size == village.lanes.size
    and distances.size == village.place_count
    and distances[village.home] == some(0)
    and every place in 0..distances.size {
      if distances[place] is some(known) {
        known >= 0
          and (place == village.home or any lane in 0..felt.size {
            is_downhill(village, felt, closed, distances, place, lane)
          })
      }
    }
}

// The lane is open, and going home by it is no further than this place's distance.
pub spec fn is_downhill(
  village: Village,
  felt: [Minutes],
  closed: [LaneId],
  distances: [Int?],
  place: PlaceId,
  lane: Int,
) -> Bool {
  felt.size == village.lanes.size
    and distances.size == village.place_count
    and is_exit(village, closed, place, lane)
    and distances[place] is some(known)
    and distances[village.lanes[lane].other_end(place)] is some(rest)
    and felt[lane] + rest <= known
}

spec fn is_lane_settled(lane: Lane, length: Int, distances: [Int?]) -> Bool {
  is_no_shortcut(distances, lane.from, lane.to, length)
    and is_no_shortcut(distances, lane.to, lane.from, length)
}

spec fn is_no_shortcut(distances: [Int?], place: PlaceId, next: PlaceId, length: Int) -> Bool {
  rest = distances[next] else return true
  distances[place] is some(known) and known <= length + rest
}

spec fn unreached(distances: [Int?]) -> Int { distances.count(distance => distance is none) }

spec fn total(distances: [Int?]) -> Int { distances.sum(distance => distance else 0) }

// Each shortcut reaches a new place or brings one nearer, so they can't go on for ever.
spec fn has_improved(before: [Int?], after: [Int?]) -> Bool {
  unreached(after) < unreached(before)
    or (unreached(after) == unreached(before) and total(after) < total(before))
}
