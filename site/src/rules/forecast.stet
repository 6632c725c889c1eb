// Which ways she might go, as far as the notebook knows.
import ./choice { has_one_choice, is_her_choice }
import ./hidings { Hiding }
import ./plan { Plan }
import ./routes { Exits, Survey }
import ./village { LaneId, PlaceId, Route }

// A route, and how many of the hidings would send her along it.
pub data Way { route: Route, hidings: Int }

// With the plan's gates, how many of the hidings would send her from `start` along the route.
pub spec fn count_along(plan: Plan, start: PlaceId, hidings: [Hiding], route: [LaneId]) -> Int {
  hidings.count(hiding => is_her_choice(plan.village, hiding, plan.closed, start, route))
}

// Each way that she might go is listed once, with its true count, and no other way is.
pub spec fn are_counted(ways: [Way], plan: Plan, start: PlaceId, hidings: [Hiding]) -> Bool {
  (every hiding in hidings {
    any way in ways {
      is_her_choice(plan.village, hiding, plan.closed, start, way.route)
    }
  })
    and (every way in ways {
      0 < way.hidings and way.hidings == count_along(plan, start, hidings, way.route)
    })
    and every later in 0..ways.size {
      every earlier in 0..later { ways[earlier].route != ways[later].route }
    }
}

// The ways from each place, with the plan's gates. The likeliest way comes first.
pub fn forecasts(plan: Plan, hidings: [Hiding]) -> List<List<Way>> {
  claim result.size == plan.village.place_count
  claim every start, ways in result { are_counted(ways, plan, start, hidings) }
  claim every ways in result {
    every at in 1..ways.size { ways[at - 1].hidings >= ways[at].hidings }
  }

  var ways_from = List.filled(plan.village.place_count, List<Way>())
  for at, hiding in hidings {
    // The ways so far are the forecasts for the hidings so far.
    invariant ways_from.size == plan.village.place_count
    invariant every start, ways in ways_from { are_counted(ways, plan, start, hidings[..at]) }

    survey = Survey(plan.village, hiding, plan.closed)
    exits = Exits(survey)
    for start in 0..plan.village.place_count {
      invariant every place in 0..start {
        are_counted(ways_from[place], plan, place, hidings[..at + 1])
      }

      spec before = ways_from[start]
      count_her_way(edit ways_from[start], exits, start)
      proof stays_counted(before, ways_from[start], plan, start, hidings, at)
    }
  }

  ways_from.map(ways => ways.sorted_by(way => -way.hidings))
}

// Her way is nearly always listed already, and then it needn't be built.
fn count_her_way(edit ways: List<Way>, exits: Exits, start: PlaceId) {
  spec survey = exits.survey
  claim any route: Route {
    is_her_choice(survey.village, survey.felt, survey.closed, start, route)
      and is_tallied(old ways, ways, route)
  }

  if ways.find_where(way => exits.lead_along(start, way.route)) is some(at) {
    ways[at].hidings += 1
  } else {
    route = exits.survey.route_from(start) else panic("a plan cuts no place off")
    ways.push(Way { route, hidings: 1 })
  }
}

// The route's count has gone up by one, or else it's new, and nothing else has changed.
spec fn is_tallied(before: [Way], after: [Way], route: [LaneId]) -> Bool {
  if before.any(way => way.route == route) {
    after.size == before.size and any at in 0..before.size {
      before[at].route == route and every other, way in before {
        after[other].route == way.route
          and after[other].hidings == way.hidings + (if other == at { 1 } else { 0 })
      }
    }
  } else {
    after.size == before.size + 1
      and after[..before.size] == before
      and after[before.size].route == route
      and after[before.size].hidings == 1
  }
}

proof fn stays_counted(
  before: [Way],
  after: [Way],
  plan: Plan,
  start: PlaceId,
  hidings: [Hiding],
  at: Size,
) {
  require at < hidings.size and are_counted(before, plan, start, hidings[..at])
  require any route: Route {
    is_her_choice(plan.village, hidings[at], plan.closed, start, route)
      and is_tallied(before, after, route)
  }

  claim are_counted(after, plan, start, hidings[..at + 1])

  prove every route: Route {
    if is_her_choice(plan.village, hidings[at], plan.closed, start, route)
        and is_tallied(before, after, route) {
      are_counted(after, plan, start, hidings[..at + 1])
    }
  } by {
    unlisted_is_new(before, plan, start, hidings[..at], route)
    prove every way in before {
      if is_her_choice(plan.village, hidings[at], plan.closed, start, route)
          and is_her_choice(plan.village, hidings[at], plan.closed, start, way.route) {
        way.route == route
      }
    } by {
      has_one_choice(plan.village, hidings[at], plan.closed, start, way.route, route)
    }
  }
}

// Each hiding has only one route, and that's listed, so none of them has a route that isn't.
pub proof fn unlisted_is_new(
  ways: [Way],
  plan: Plan,
  start: PlaceId,
  hidings: [Hiding],
  route: Route,
) {
  require are_counted(ways, plan, start, hidings) and route.size <= Size.max_items()
  claim ways.any(way => way.route == route) or count_along(plan, start, hidings, route) == 0

  prove every hiding in hidings {
    every way in ways {
      if is_her_choice(plan.village, hiding, plan.closed, start, way.route)
          and is_her_choice(plan.village, hiding, plan.closed, start, route) {
        way.route == route
      }
    }
  } by {
    has_one_choice(plan.village, hiding, plan.closed, start, way.route, route)
  }
}
