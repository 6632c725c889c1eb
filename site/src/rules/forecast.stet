// Which ways she might go, as far as the notebook knows.
import ./hidings { Hiding }
import ./plan { Plan }
import ./village { Route }

// A route, and how many of the hidings would send her along it.
pub data Way { route: Route, hidings: Int }

// The likeliest way comes first.
pub fn forecast(plan: Plan, hidings: [Hiding]) -> List<Way> {
  var ways = List<Way>()
  for hiding in hidings { tally(edit ways, plan.route(hiding)) }
  ways.sorted_by(way => -way.hidings)
}

pub fn tally(edit ways: List<Way>, take route: Route) {
  if ways.find_where(way => way.route == route) is some(at) {
    ways[at].hidings += 1
  } else {
    ways.push(Way { route, hidings: 1 })
  }
}
