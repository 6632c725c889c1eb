// Whether an afternoon would settle a hunch.
import ./choice { is_her_choice }
import ./forecast { Way, are_counted, count_along, forecasts, unlisted_is_new }
import ./game { Afternoon, Game, still_possible }
import ./hidings { Hiding, all_hidings }
import ./hunch { Hunch, fits }
import ./notebook { Notebook }
import ./plan { Plan }
import ./standing { is_undecided }
import ./village { LaneId, PlaceId, Route }

pub table Settling | word: Str {
  will             | "will"
  might            | "might"
  cannot           | "can't"
}

// An afternoon from one place. `fitting` says how many of each way's hidings fit the hunch.
pub data Trial { settling: Settling, fitting: List<Int> }

// All of the hidings that would send her along the route fit the hunch, or none do.
spec fn settles(
  plan: Plan,
  start: PlaceId,
  hidings: [Hiding],
  hunch: Hunch,
  route: [LaneId],
) -> Bool {
  sent = hidings.filter(hiding => is_her_choice(plan.village, hiding, plan.closed, start, route))
  (every hiding in sent { fits(plan.village, hiding, hunch) })
    or every hiding in sent { not fits(plan.village, hiding, hunch) }
}

spec fn is_true_trial(
  trial: Trial,
  ways: [Way],
  plan: Plan,
  start: PlaceId,
  hidings: [Hiding],
  hunch: Hunch,
) -> Bool {
  supposed = hidings.filter(hiding => fits(plan.village, hiding, hunch))
  trial.fitting.size == ways.size
    and (every at, way in ways {
      trial.fitting[at] == count_along(plan, start, supposed, way.route)
    })
    and (trial.settling == :will)
      == (every way in ways { settles(plan, start, hidings, hunch, way.route) })
    and (trial.settling != :cannot)
      == (ways.is_empty() or any way in ways { settles(plan, start, hidings, hunch, way.route) })
}

// The trial from each place. `ways_from` is the forecast for this plan and notebook, which the page
// has already, so only the few hidings that fit the hunch are surveyed again.
pub fn trials(plan: Plan, notebook: Notebook, ways_from: [List<Way>], hunch: Hunch) -> List<Trial> {
  require ways_from.size == plan.village.place_count
  claim result.size == ways_from.size
  claim every start, ways in ways_from {
    if are_counted(ways, plan, start, notebook.hidings) {
      is_true_trial(result[start], ways, plan, start, notebook.hidings, hunch)
    }
  }

  fitting_from = forecasts(plan, hunch.supposed_in(plan.village, notebook).hidings)
  prove every start, ways in ways_from {
    if are_counted(ways, plan, start, notebook.hidings) {
      is_true_trial(trial_of(ways, fitting_from[start]), ways, plan, start, notebook.hidings, hunch)
    }
  } by {
    if are_counted(ways, plan, start, notebook.hidings) {
      counts_tell(ways, fitting_from[start], plan, start, notebook.hidings, hunch)
    }
  }

  List.filled_by(ways_from.size, start => trial_of(ways_from[start], fitting_from[start]))
}

fn trial_of(ways: [Way], fitting_ways: [Way]) -> Trial {
  fitting = ways.map(way => hidings_along(fitting_ways, way.route))
  settled = ways.count(way => is_all_or_none(hidings_along(fitting_ways, way.route), way.hidings))
  Trial {
    settling: if settled == ways.size { :will } else if settled > 0 { :might } else { :cannot },
    fitting,
  }
}

fn hidings_along(ways: [Way], route: [LaneId]) -> Int {
  ways.first_where(way => way.route == route)?.hidings else 0
}

fn is_all_or_none(some_of: Int, whole: Int) -> Bool { some_of == 0 or some_of == whole }

// The two forecasts' counts are enough to tell which ways settle the hunch.
proof fn counts_tell(
  ways: [Way],
  fitting_ways: [Way],
  plan: Plan,
  start: PlaceId,
  hidings: [Hiding],
  hunch: Hunch,
) {
  spec supposed = hidings.filter(hiding => fits(plan.village, hiding, hunch))

  require are_counted(ways, plan, start, hidings)
    and are_counted(fitting_ways, plan, start, supposed)

  claim is_true_trial(trial_of(ways, fitting_ways), ways, plan, start, hidings, hunch)

  prove every way in ways {
    hidings_along(fitting_ways, way.route) == count_along(plan, start, supposed, way.route)
      and is_all_or_none(hidings_along(fitting_ways, way.route), way.hidings)
        == settles(plan, start, hidings, hunch, way.route)
  } by {
    unlisted_is_new(fitting_ways, plan, start, supposed, way.route)
    settles_by_count(plan, start, hidings, hunch, way.route)
  }
}

proof fn settles_by_count(
  plan: Plan,
  start: PlaceId,
  hidings: [Hiding],
  hunch: Hunch,
  route: Route,
) {
  spec supposed = hidings.filter(hiding => fits(plan.village, hiding, hunch))
  spec fitting = count_along(plan, start, supposed, route)
  claim settles(plan, start, hidings, hunch, route)
    == (fitting == 0 or fitting == count_along(plan, start, hidings, route))
}

// Wherever the berries are, an afternoon that will settle a hunch does, and one that can't doesn't.
// The conditions are what Game.watch, forecasts and trials claim, and standing_now claims that a
// hunch is open just while it's undecided.
pub proof fn keeps_its_word(
  before: Game,
  spent: Afternoon,
  after: Game,
  ways: [Way],
  trial: Trial,
  hunch: Hunch,
) {
  spec plan = spent.plan

  require identical(after.level, before.level) and after.diary == before.diary + [spent]
  require are_counted(ways, plan, plan.start, before.notebook.hidings)
  require is_true_trial(trial, ways, plan, plan.start, before.notebook.hidings, hunch)

  claim if trial.settling == :will {
    not is_undecided(plan.village, after.notebook.hidings, hunch)
  }

  claim if trial.settling == :cannot { is_undecided(plan.village, after.notebook.hidings, hunch) }

  // What's left is the hidings of the way that she went, which was one of those that were listed.
  prove after.diary[..before.diary.size] == before.diary
  prove still_possible(all_hidings(after.level), after.diary[..after.diary.size - 1])
    == before.notebook.hidings
  prove after.notebook.hidings
    == before.notebook.hidings.filter(hiding => plan.sends_her_along(hiding, spent.route))
  prove after.notebook.hidings == before.notebook.hidings.filter(
    hiding => is_her_choice(plan.village, hiding, plan.closed, plan.start, spent.route)
  )
  unlisted_is_new(ways, plan, plan.start, before.notebook.hidings, spent.route)
  prove any way in ways { way.route == spent.route }

  // So the hunch is decided just when that way settles it.
  prove settles(plan, plan.start, before.notebook.hidings, hunch, spent.route)
    == not is_undecided(plan.village, after.notebook.hidings, hunch)
}
