// Which ways she might go, as far as the notebook knows.
import ./choice { has_one_choice, is_her_choice }
import ./hidings { Hiding }
import ./plan { Plan }
import ./routes { Exits, Survey }
import ./village { LaneId, PlaceId, Route }

// A route, and how many of the hidings would send her along it.
pub data Way { route: Route, hidings: Int }

// With the plan's gates, how many of the hidings would send her from `start` along the route.
pub spec fn count_along(plan: Plan, start: PlaceId, hidings: [Hiding], route: [LaneId]) -> Int {
  hidings.count(hiding => is_her_choice(plan.village, hiding, plan.closed, start, route))
}

// Each way that she might go is listed once, with its true count, and no other way is.
pub spec fn are_counted(ways: [Way], plan: Plan, start: PlaceId, hidings: [Hiding]) -> Bool {
  (every hiding in hidings {
    any way in ways {
      is_her_choice(plan.village, hiding, plan.closed, start, way.route)
    }
  })
    and (every way in ways {
      0 < way.hidings and way.hidings == count_along(plan, start, hidings, way.route)
    })
    and every later in 0..ways.size {
      every earlier in 0..later { ways[earlier].route != ways[later].route }
    }
}

// The ways from each place, with the plan's gates. The likeliest way comes first.
pub fn forecasts(plan: Plan, hidings: [Hiding]) -> List<List<Way>> {
  claim result.size == plan.village.place_count
  claim every start, ways in result { are_counted(ways, plan, start, hidings) }
  claim every ways in result {
    every at in 1..ways.size { ways[at - 1].hidings >= ways[at].hidings }
  }

  var ways_from = List.filled(plan.village.place_count, List<Way>())
  for hiding in hidings {
    survey = Survey(plan.village, hiding, plan.closed)
    exits = Exits(survey)
    for start in 0..plan.village.place_count { count_her_way(edit ways_from[start], exits, start) }
  }

  ways_from.map(ways => ways.sorted_by(way => -way.hidings))
}

// Her way is nearly always listed already, and then it needn't be built.
fn count_her_way(edit ways: List<Way>, exits: Exits, start: PlaceId) {
  if ways.find_where(way => exits.lead_along(start, way.route)) is some(at) {
    ways[at].hidings += 1
  } else {
    route = exits.survey.route_from(start) else panic("a plan cuts no place off")
    ways.push(Way { route, hidings: 1 })
  }
}

pub fn tally(edit ways: List<Way>, take route: Route) {
  if ways.find_where(way => way.route == route) is some(at) {
    ways[at].hidings += 1
  } else {
    ways.push(Way { route, hidings: 1 })
  }
}
