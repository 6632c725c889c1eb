// What one afternoon showed, in terms that a person can check against the signposts.
import ./game { Afternoon }
import ./village { LaneId, Route, length_of }

pub type Detour = direct | as_quick | longer(minutes: Int)

// The way that she'd have gone if there were no berries at all.
pub fn quickest_route(afternoon: Afternoon) -> Route {
  afternoon.plan.route(afternoon.plan.village.minutes())
}

pub fn detour(afternoon: Afternoon) -> Detour {
  quickest = quickest_route(afternoon)
  if afternoon.route == quickest { return :direct }
  minutes = afternoon.plan.village.minutes()
  extra = length_of(afternoon.route, minutes) - length_of(quickest, minutes)
  if extra == 0 { :as_quick } else { :longer(extra) }
}

pub fn narrowed_lanes(afternoon: Afternoon) -> List<LaneId> {
  afternoon.plan.village.lane_ids()
    .filter(lane => afternoon.before.limits[lane] != afternoon.after.limits[lane])
}
