// What Gran would have set up in place of one of the player's afternoons.
import ./forecast { count_along, forecasts, unlisted_is_new }
import ./gran
import ./hidings { Hiding }
import ./notebook { Notebook }
import ./plan { Plan }
import ./village { LaneId, Route }

// `hers` and `mine` are the most hidings that each plan could have left, out of `hidings`.
pub data Comparison { plan: Plan, hers: Int, mine: Int, hidings: Size }

pub type Hindsight = no_idea | the_same | different(Comparison)

// They have one start and the same gates, in whatever order those were closed.
spec fn are_alike(plan: Plan, other: Plan) -> Bool {
  plan.start == other.start
    and every lane: LaneId { plan.closed.has(lane) == other.closed.has(lane) }
}

// Some way home would leave just this many of the hidings, and none would leave more.
spec fn is_most_left(count: Int, plan: Plan, hidings: [Hiding]) -> Bool {
  (any route: Route { count_along(plan, plan.start, hidings, route) == count })
    and every route: Route { count_along(plan, plan.start, hidings, route) <= count }
}

// It tells the truth about Gran's advice and the player's plan, when these hidings were left.
pub spec fn compares(answer: Hindsight, advice: Plan?, mine: Plan, hidings: [Hiding]) -> Bool {
  hers = advice else return answer == :no_idea
  if are_alike(hers, mine) { return answer == :the_same }
  answer is :different(found)
    and found.plan == hers
    and found.hidings == hidings.size
    and is_most_left(found.hers, hers, hidings)
    and is_most_left(found.mine, mine, hidings)
}

// `before` is the notebook as it stood before she was sent home by `mine`.
pub fn compare_with_gran(mine: Plan, before: Notebook) -> Hindsight {
  claim compares(result, gran.suggest(mine.village, before), mine, before.hidings)

  hers = gran.suggest(mine.village, before) else return :no_idea
  has_my_gates = hers.closed.all(lane => mine.closed.has(lane))
    and mine.closed.all(lane => hers.closed.has(lane))
  if hers.start == mine.start and has_my_gates { return :the_same }
  :different(Comparison {
    plan: hers,
    hers: most_left(hers, before.hidings),
    mine: most_left(mine, before.hidings),
    hidings: before.hidings.size,
  })
}

fn most_left(plan: Plan, hidings: [Hiding]) -> Int {
  require not hidings.is_empty()
  claim is_most_left(result, plan, hidings)

  ways = copy forecasts(plan, hidings)[plan.start]

  // The likeliest way is first, and a way that isn't listed has no hidings.
  prove every route: Route {
    count_along(plan, plan.start, hidings, route) <= ways[0].hidings
  } by {
    unlisted_is_new(ways, plan, plan.start, hidings, route)
  }

  ways[0].hidings
}
