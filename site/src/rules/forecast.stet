// Which ways she might go, as far as the notebook knows.
import ./choice { has_one_choice }
import ./hidings { Hiding }
import ./plan { Plan }
import ./village { Route }

// A route, and how many of the hidings would send her along it.
pub data Way { route: Route, hidings: Int }

// Each way that she might go is listed once, with its true count, and no other way is.
pub spec fn are_counted(ways: [Way], plan: Plan, hidings: [Hiding]) -> Bool {
  (every hiding in hidings {
    any way in ways { plan.sends_her_along(hiding, way.route) }
  })
    and (every way in ways {
      0 < way.hidings
        and way.hidings == hidings.count(hiding => plan.sends_her_along(hiding, way.route))
    })
    and every later in 0..ways.size {
      every earlier in 0..later { ways[earlier].route != ways[later].route }
    }
}

// The likeliest way comes first.
pub fn forecast(plan: Plan, hidings: [Hiding]) -> List<Way> {
  claim are_counted(result, plan, hidings)
  claim every at in 1..result.size { result[at - 1].hidings >= result[at].hidings }

  var ways = List<Way>()
  for at, hiding in hidings {
    invariant are_counted(ways, plan, hidings[..at])

    route = plan.route(hiding)
    prove if not ways.any(way => way.route == route) {
      hidings[..at].count(earlier => plan.sends_her_along(earlier, route)) == 0
    } by {
      prove every earlier in hidings[..at] { not plan.sends_her_along(earlier, route) } by {
        prove every way in ways {
          if plan.sends_her_along(earlier, way.route) and plan.sends_her_along(earlier, route) {
            way.route == route
          }
        } by {
          has_one_choice(plan.village, earlier, plan.closed, plan.start, way.route, route)
        }
      }
    }

    tally(edit ways, route)
  }

  ways.sorted_by(way => -way.hidings)
}

pub fn tally(edit ways: List<Way>, take route: Route) {
  if ways.find_where(way => way.route == route) is some(at) {
    ways[at].hidings += 1
  } else {
    ways.push(Way { route, hidings: 1 })
  }
}
