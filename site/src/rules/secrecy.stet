// Tansy won't tell. Nothing here runs: it proves that two games in which she went the same ways
// have the same to say, wherever their berries are.
part of game

import ./forecast { forecast }
import ./gran
import ./picking { is_allowed }

// Each afternoon was set up alike, and she took the same lanes.
pub spec fn went_the_same_ways(diary: [Afternoon], other: [Afternoon]) -> Bool {
  diary.size == other.size and every day in 0..diary.size {
    diary[day].plan == other[day].plan and diary[day].route == other[day].route
  }
}

pub proof fn keeps_her_secret(one: Game, other: Game, plan: Plan, walk: Walk) {
  require identical(one.level, other.level) and went_the_same_ways(one.diary, other.diary)
  require plan.village == one.level.village and is_allowed(one.level, walk)
  claim one.notebook == other.notebook and one.findings == other.findings
  claim one.diary == other.diary
  claim forecast(plan, one.notebook.hidings) == forecast(plan, other.notebook.hidings)
  claim gran.suggest(one.level.village, one.notebook)
    == gran.suggest(other.level.village, other.notebook)
  claim walk.prospect(one.level, one.notebook) == walk.prospect(other.level, other.notebook)

  hidings = all_hidings(one.level)
  leave_the_same(hidings, one.diary, other.diary)
  has_one_summary(one.findings, other.findings, one.level.village, one.notebook.hidings)
  prove every day in 0..one.diary.size { one.diary[day] == other.diary[day] } by {
    leave_the_same(hidings, one.diary[..day], other.diary[..day])
    leave_the_same(hidings, one.diary[..day + 1], other.diary[..day + 1])
    has_one_summary(
      one.diary[day].before,
      other.diary[day].before,
      one.level.village,
      still_possible(hidings, one.diary[..day]),
    )
    has_one_summary(
      one.diary[day].after,
      other.diary[day].after,
      one.level.village,
      still_possible(hidings, one.diary[..day + 1]),
    )
  }
}

proof fn leave_the_same(hidings: [Hiding], diary: [Afternoon], other: [Afternoon]) {
  require went_the_same_ways(diary, other)
  claim still_possible(hidings, diary) == still_possible(hidings, other)

  if diary.size > 0 {
    leave_the_same(hidings, diary[..diary.size - 1], other[..other.size - 1])
  }
}

proof fn has_one_summary(findings: Findings, other: Findings, village: Village, hidings: [Hiding]) {
  require sums_up(findings, village, hidings) and sums_up(other, village, hidings)
  claim findings == other
}
