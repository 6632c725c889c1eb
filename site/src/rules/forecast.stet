// Which ways she might go, as far as the notebook knows.
import ./choice { has_one_choice }
import ./hidings { Hiding }
import ./plan { Plan }
import ./village { Route }

// A route, and how many of the hidings would send her along it.
pub data Way { route: Route, hidings: Int }

// Each way that she might go is listed once, with its true count, and no other way is.
pub spec fn are_counted(ways: [Way], plan: Plan, hidings: [Hiding]) -> Bool {
  (every hiding in hidings {
    any way in ways { plan.sends_her_along(hiding, way.route) }
  })
    and (every way in ways {
      0 < way.hidings
        and way.hidings == hidings.count(hiding => plan.sends_her_along(hiding, way.route))
    })
    and every later in 0..ways.size {
      every earlier in 0..later { ways[earlier].route != ways[later].route }
    }
}

// The likeliest way comes first.
pub fn forecast(plan: Plan, hidings: [Hiding]) -> List<Way> {
  claim are_counted(result, plan, hidings)
  claim every at in 1..result.size { result[at - 1].hidings >= result[at].hidings }

  var ways = List<Way>()
  for at, hiding in hidings {
    // The ways so far are the forecast for the hidings so far.
    invariant are_counted(ways, plan, hidings[..at])

    route = plan.route(hiding)
    proof unlisted_is_new(ways, plan, hidings[..at], route)
    tally(edit ways, route)
  }

  ways.sorted_by(way => -way.hidings)
}

pub fn tally(edit ways: List<Way>, take route: Route) {
  if ways.find_where(way => way.route == route) is some(at) {
    ways[at].hidings += 1
  } else {
    ways.push(Way { route, hidings: 1 })
  }
}

// Each hiding has only one route, and that's listed, so none of them has a route that isn't.
proof fn unlisted_is_new(ways: [Way], plan: Plan, hidings: [Hiding], route: Route) {
  require are_counted(ways, plan, hidings) and route.size <= Size.max_items()
  claim ways.any(way => way.route == route)
    or hidings.count(hiding => plan.sends_her_along(hiding, route)) == 0

  prove every hiding in hidings {
    every way in ways {
      if plan.sends_her_along(hiding, way.route) and plan.sends_her_along(hiding, route) {
        way.route == route
      }
    }
  } by {
    has_one_choice(plan.village, hiding, plan.closed, plan.start, way.route, route)
  }
}
