// What can be known from watching. The notebook is never told where the berries are. It starts with
// every hiding, and crosses out each one that would have sent her another way.
import ./hidings { Hiding, handfuls_on }
import ./plan { Plan }
import ./village { Lane, LaneId, Minutes, Village }

// The shortest and the longest that a lane may feel.
pub data Limits { low: Minutes, high: Minutes }

// The same limits, as handfuls of berries. The shorter that a lane feels, the more it has.
pub fn Limits.fewest_handfuls(self, lane: Lane) -> Int { lane.minutes - @high }

pub fn Limits.most_handfuls(self, lane: Lane) -> Int { lane.minutes - @low }

// The handfuls that are shown allow for just the felt lengths that the limits do.
pub proof fn handfuls_match(limits: Limits, lane: Lane, felt: Minutes) {
  claim (limits.low <= felt <= limits.high)
    == (limits.fewest_handfuls(lane) <= lane.minutes - felt <= limits.most_handfuls(lane))
}

pub spec fn are_within(felt: [Minutes], limits: [Limits]) -> Bool {
  felt.size == limits.size
    and every lane in 0..felt.size { limits[lane].low <= felt[lane] <= limits[lane].high }
}

pub type Notebook { pub readonly lane_count: Size, pub readonly hidings: List<Hiding> }
  claim every hiding in @hidings { hiding.size == @lane_count }

pub fn Notebook.new(lane_count: Size, take hidings: List<Hiding>) -> Notebook {
  proved require every hiding in hidings { hiding.size == lane_count }

  Notebook { lane_count, hidings }
}

pub fn Notebook.record(edit self, plan: Plan, route: [LaneId]) {
  require plan.village.lanes.size == @lane_count
  claim @lane_count == old @lane_count
  claim @hidings == (old @hidings).filter(hiding => plan.route(hiding) == route)
  claim @hidings == (old @hidings).filter(hiding => plan.sends_her_along(hiding, route))

  @hidings.retain(hiding => plan.route(hiding) == route)
}

pub spec fn count_with_berries(village: Village, hidings: [Hiding], lane: LaneId) -> Int {
  hidings.count(hiding => (hiding.get(lane) else 0) < (village.lanes.get(lane)?.minutes else 0))
}

// For each lane, how many of the hidings have berries on it.
pub fn Notebook.with_berries(self, village: Village) -> List<Size> {
  claim result.size == village.lanes.size
  claim every lane in 0..result.size { result[lane] == count_with_berries(village, @hidings, lane) }

  village.lane_ids().map(lane => @hidings.count(hiding => handfuls_on(village, hiding, lane) > 0))
}

pub fn Notebook.limits(self) -> List<Limits> {
  require not @hidings.is_empty()
  claim every hiding in @hidings { are_within(hiding, result) }

  // They're no wider than they have to be.
  claim every lane in 0..@lane_count {
    (any hiding in @hidings { hiding[lane] == result[lane].low })
      and (any hiding in @hidings { hiding[lane] == result[lane].high })
  }

  List.filled_by(@lane_count, lane => @limits_of(lane))
}

fn Notebook.limits_of(self, lane: LaneId) -> Limits {
  require not @hidings.is_empty() and lane < @lane_count
  claim every hiding in @hidings { result.low <= hiding[lane] <= result.high }
  claim any hiding in @hidings { hiding[lane] == result.low }
  claim any hiding in @hidings { hiding[lane] == result.high }

  lengths = @hidings.map(hiding => hiding[lane])
  Limits { low: lengths.min() else never, high: lengths.max() else never }
}
