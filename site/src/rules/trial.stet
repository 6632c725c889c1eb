// Whether an afternoon would settle a hunch.
import ./choice { is_her_choice }
import ./forecast { Way, are_counted, count_along, forecasts }
import ./game { Game }
import ./hidings { Hiding }
import ./hunch { Hunch, fits }
import ./notebook { Notebook }
import ./plan { Plan }
import ./standing { standing_now }
import ./village { LaneId, PlaceId }

pub table Settling | word: Str {
  will             | "will"
  might            | "might"
  cannot           | "can't"
}

// An afternoon from one place. `fitting` says how many of each way's hidings fit the hunch.
pub data Trial { settling: Settling, fitting: List<Int> }

// All of the hidings that would send her along the route fit the hunch, or none do.
spec fn settles(
  plan: Plan,
  start: PlaceId,
  hidings: [Hiding],
  hunch: Hunch,
  route: [LaneId],
) -> Bool {
  sent = hidings.filter(hiding => is_her_choice(plan.village, hiding, plan.closed, start, route))
  (every hiding in sent { fits(plan.village, hiding, hunch) })
    or every hiding in sent { not fits(plan.village, hiding, hunch) }
}

spec fn is_true_trial(
  trial: Trial,
  ways: [Way],
  plan: Plan,
  start: PlaceId,
  hidings: [Hiding],
  hunch: Hunch,
) -> Bool {
  supposed = hidings.filter(hiding => fits(plan.village, hiding, hunch))
  trial.fitting.size == ways.size
    and (every at, way in ways {
      trial.fitting[at] == count_along(plan, start, supposed, way.route)
    })
    and (trial.settling == :will)
      == (every way in ways { settles(plan, start, hidings, hunch, way.route) })
    and (trial.settling != :cannot)
      == (ways.is_empty() or any way in ways { settles(plan, start, hidings, hunch, way.route) })
}

// The trial from each place. `ways_from` is the forecast for this plan and notebook, which the page
// has already, so only the few hidings that fit the hunch are surveyed again.
pub fn trials(plan: Plan, notebook: Notebook, ways_from: [List<Way>], hunch: Hunch) -> List<Trial> {
  require ways_from.size == plan.village.place_count
  claim result.size == ways_from.size
  claim every start, ways in ways_from {
    if are_counted(ways, plan, start, notebook.hidings) {
      is_true_trial(result[start], ways, plan, start, notebook.hidings, hunch)
    }
  }

  fitting_from = forecasts(plan, hunch.supposed_in(plan.village, notebook).hidings)
  List.filled_by(ways_from.size, start => trial_of(ways_from[start], fitting_from[start]))
}

fn trial_of(ways: [Way], fitting_ways: [Way]) -> Trial {
  fitting = ways.map(way => hidings_along(fitting_ways, way.route))
  settled = ways.count(way => is_all_or_none(hidings_along(fitting_ways, way.route), way.hidings))
  Trial {
    settling: if settled == ways.size { :will } else if settled > 0 { :might } else { :cannot },
    fitting,
  }
}

fn hidings_along(ways: [Way], route: [LaneId]) -> Int {
  ways.first_where(way => way.route == route)?.hidings else 0
}

fn is_all_or_none(some_of: Int, whole: Int) -> Bool { some_of == 0 or some_of == whole }

// Wherever the berries are, an afternoon that will settle a hunch does, and one that can't doesn't.
pub proof fn keeps_its_word(game: Game, plan: Plan, hunch: Hunch) {
  require game.can_watch() and plan.village == game.level.village

  spec ways_from = forecasts(plan, game.notebook.hidings)
  spec promised = trials(plan, game.notebook, ways_from, hunch)[plan.start].settling
  claim if promised == :will {
    standing_now(after_watching(game, plan), hunch) is not :open(_, _)
  }

  claim if promised == :cannot {
    standing_now(after_watching(game, plan), hunch) is :open(_, _)
  }
}

fn after_watching(take game: Game, plan: Plan) -> Game {
  game.watch(plan)
  game
}
