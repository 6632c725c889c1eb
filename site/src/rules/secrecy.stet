// Tansy won't tell. Nothing here runs: it proves that two games in which she went the same ways
// have the same to say, wherever their berries are.
part of game

import ./forecast { forecasts }
import ./gran
import ./hunch { Hunch }
import ./picking { is_allowed }
import ./progress { progress }
import ./standing { standing_after }

// Each afternoon was set up alike, and she took the same lanes.
pub spec fn went_the_same_ways(diary: [Afternoon], other: [Afternoon]) -> Bool {
  diary.size == other.size and every day in 0..diary.size {
    diary[day].plan == other[day].plan and diary[day].route == other[day].route
  }
}

pub proof fn keeps_her_secret(one: Game, other: Game, plan: Plan, walk: Walk) {
  require identical(one.level, other.level) and went_the_same_ways(one.diary, other.diary)
  require plan.village == one.level.village and is_allowed(one.level, walk)
  claim one.notebook == other.notebook and one.findings == other.findings
  claim one.diary == other.diary
  claim forecasts(plan, one.notebook.hidings) == forecasts(plan, other.notebook.hidings)
  claim gran.suggest(one.level.village, one.notebook)
    == gran.suggest(other.level.village, other.notebook)
  claim walk.prospect(one.level, one.notebook) == walk.prospect(other.level, other.notebook)
  claim if one.picking is none and other.picking is none and one.was_helped == other.was_helped {
    every days in 0..=one.diary.size { progress(one, days) == progress(other, days) }
  }

  // The same ways leave the same hidings on each day, and those can be summed up in only one way.
  hidings = all_hidings(one.level)
  prove every day in 0..one.diary.size { one.diary[day] == other.diary[day] } by {
    has_one_summary(
      one.diary[day].before,
      other.diary[day].before,
      one.level.village,
      still_possible(hidings, one.diary[..day]),
    )
    has_one_summary(
      one.diary[day].after,
      other.diary[day].after,
      one.level.village,
      still_possible(hidings, one.diary[..day + 1]),
    )
  }
}

// Nor does the notebook tell a true hunch from a false one. The lists, the trials and the outlook
// for a hunch are all worked out from these notebooks, and never see the game.
pub proof fn keeps_it_from_a_hunch(one: Game, other: Game, hunch: Hunch, days: Size) {
  require identical(one.level, other.level) and went_the_same_ways(one.diary, other.diary)
  require days <= one.diary.size
  require every mark in hunch.pencilled { mark.lane < one.level.village.lanes.size }
  claim one.notebook_after(days).hidings == other.notebook_after(days).hidings
  claim standing_after(one, hunch, days) == standing_after(other, hunch, days)

  prove every day in 0..=one.diary.size {
    still_possible(all_hidings(one.level), one.diary[..day])
      == still_possible(all_hidings(other.level), other.diary[..day])
  } by {
    leaves_the_same(all_hidings(one.level), one.diary[..day], other.diary[..day])
  }
}

// Gran looks back at just the notebook that Ask Gran would have read on that afternoon, whatever
// has been learned since, and wherever the berries are. `earlier` is a game that has got only that
// far.
pub proof fn looks_back_truly(earlier: Game, later: Game, day: Size) {
  require identical(earlier.level, later.level) and day < later.diary.size
  require went_the_same_ways(earlier.diary, later.diary[..day])
  claim later.notebook_after(day) == earlier.notebook
  claim gran.suggest(later.level.village, later.notebook_after(day))
    == gran.suggest(earlier.level.village, earlier.notebook)

  leaves_the_same(all_hidings(later.level), earlier.diary, later.diary[..day])
}

proof fn leaves_the_same(hidings: [Hiding], diary: [Afternoon], other: [Afternoon]) {
  require went_the_same_ways(diary, other)
  claim still_possible(hidings, diary) == still_possible(hidings, other)

  if diary.size > 0 {
    leaves_the_same(hidings, diary[..diary.size - 1], other[..other.size - 1])
  }
}

proof fn has_one_summary(findings: Findings, other: Findings, village: Village, hidings: [Hiding]) {
  require sums_up(findings, village, hidings) and sums_up(other, village, hidings)
  claim findings == other
}
