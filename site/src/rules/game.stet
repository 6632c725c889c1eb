// One game in one village. It keeps where the berries are to itself, until the picking.
import ./choice { is_her_choice }
import ./gran
import ./hidings { Hiding, all_hidings }
import ./hindsight { Hindsight, compare_with_gran, compares }
import ./levels { Level }
import ./notebook { Limits, Notebook, are_within, count_with_berries }
import ./picking { Walk, gets_home_in_time }
import ./picking_rules { always_fills, handfuls_along }
import ./plan { Plan }
import ./puzzle { Puzzle }
import ./village { LaneId, Route, Village }

part secrecy

// What the notebook says at one time.
pub data Findings { limits: List<Limits>, hidings_left: Size, with_berries: List<Size> }

// The share of the hidings that have berries on a lane. It's only 0 or 100 when that's certain.
pub fn Findings.percent_chance(self, lane: LaneId) -> Int {
  claim (result == 0) == (@with_berries[lane] == 0)
  claim (result == 100) == (@with_berries[lane] > 0 and @with_berries[lane] == @hidings_left)

  count = @with_berries[lane]
  if count == 0 { return 0 }
  if count == @hidings_left { return 100 }
  ((200 * count + @hidings_left) / (2 * @hidings_left)).clamp(1, 99)
}

pub data Afternoon { plan: Plan, route: Route, before: Findings, after: Findings }

// The picking ends the game, so here the secret comes out.
pub data Picking { walk: Walk, handfuls: Int, was_sure: Bool, secret: Hiding }

pub type Game {
  pub readonly level: Level,
  pub readonly puzzle: Puzzle,
  pub readonly notebook: Notebook,
  pub readonly findings: Findings,
  pub readonly diary: List<Afternoon> = [],
  pub readonly picking: Picking? = none,
  pub readonly was_helped: Bool = false,
  earlier_notebooks: List<Notebook> = [],  // There's one from before each afternoon.
  secret: Hiding,
}
  claim @notebook.lane_count == @level.village.lanes.size

  // The truth is never crossed out, and so the limits always include it.
  claim @notebook.hidings.has(@secret)
  claim are_within(@secret, @findings.limits) and @findings.limits == @notebook.limits()
  claim every afternoon in @diary { is_true_record(afternoon, @secret) }
  claim every afternoon in @diary { afternoon.plan.village == @level.village }

  // The berries are where the puzzle's number says, but all that's written follows from her walks.
  claim all_hidings(@level).get(@puzzle.number) == @secret
  claim @notebook.hidings == still_possible(all_hidings(@level), @diary)
  claim sums_up(@findings, @level.village, @notebook.hidings)
  claim every day, afternoon in @diary {
    sums_up(afternoon.before, @level.village, still_possible(all_hidings(@level), @diary[..day]))
      and sums_up(
        afternoon.after,
        @level.village,
        still_possible(all_hidings(@level), @diary[..day + 1]),
      )
  }

  claim @earlier_notebooks.size == @diary.size
  claim every day, earlier in @earlier_notebooks {
    earlier.hidings == still_possible(all_hidings(@level), @diary[..day])
      and earlier.hidings.has(@secret)
  }

  // The notebook never promises a basket that turns out short.
  claim if @picking is some(picking) {
    picking.secret == @secret and (picking.handfuls >= @level.basket or not picking.was_sure)
  }

  // The walk keeps to the rules, gathers just what its lanes hold, and is called sure if it was.
  claim if @picking is some(picking) {
    gets_home_in_time(@level, picking.walk)
      and picking.handfuls == handfuls_along(@level.village, @secret, picking.walk.route)
      and picking.was_sure == always_fills(@level, @notebook.hidings, picking.walk.route)
  }

  claim @diary.size <= max(@level.afternoons, 0)

  // The berries never move, and there's only one picking, after which nothing more is seen.
  claim every method {
    identical(@level, old @level) and @puzzle == old @puzzle and @secret == old @secret
  }

  claim every method {
    if old @picking is not none { @picking == old @picking and @diary == old @diary }
  }

spec fn is_true_record(afternoon: Afternoon, secret: Hiding) -> Bool {
  plan = afternoon.plan
  is_her_choice(plan.village, secret, plan.closed, plan.start, afternoon.route)
    and are_within(secret, afternoon.before.limits)
    and are_within(secret, afternoon.after.limits)
}

// The hidings that would have sent her just the ways that she went.
pub spec fn still_possible(hidings: [Hiding], diary: [Afternoon]) -> [Hiding] {
  last = diary.last() else return hidings
  still_possible(hidings, diary[..diary.size - 1])
    .filter(hiding => last.plan.sends_her_along(hiding, last.route))
}

// Each figure is exactly the one that these hidings give.
pub spec fn sums_up(findings: Findings, village: Village, hidings: [Hiding]) -> Bool {
  findings.hidings_left == hidings.size
    and findings.limits.size == village.lanes.size
    and findings.with_berries.size == village.lanes.size
    and (every hiding in hidings { are_within(hiding, findings.limits) })
    and every lane in 0..village.lanes.size {
      findings.with_berries[lane] == count_with_berries(village, hidings, lane)
        and (any hiding in hidings { hiding[lane] == findings.limits[lane].low })
        and (any hiding in hidings { hiding[lane] == findings.limits[lane].high })
    }
}

pub fn Game.new(level: Level, puzzle: Puzzle) -> Game {
  claim identical(result.level, level) and result.puzzle == puzzle
  claim result.diary.is_empty() and result.picking is none and not result.was_helped

  notebook = Notebook(level.village.lanes.size, all_hidings(level))
  secret = copy notebook.hidings[puzzle.number]
  findings = findings_of(level.village, notebook)
  Game { level, puzzle, notebook, findings, secret }
}

fn findings_of(village: Village, notebook: Notebook) -> Findings {
  claim if notebook.lane_count == village.lanes.size { sums_up(result, village, notebook.hidings) }

  Findings {
    limits: notebook.limits(),
    hidings_left: notebook.hidings.size,
    with_berries: notebook.with_berries(village),
  }
}

pub fn Game.can_watch(self) -> Bool { @picking is none and @diary.size < @level.afternoons }

// The notebook as it stood after this many afternoons.
pub fn Game.notebook_after(self, days: Size) -> read Notebook {
  require days <= @diary.size
  claim result.hidings == still_possible(all_hidings(@level), @diary[..days])

  if days == @diary.size { @notebook } else { @earlier_notebooks[days] }
}

// What the notebook said after this many afternoons.
pub fn Game.findings_after(self, days: Size) -> read Findings {
  require days <= @diary.size
  claim sums_up(result, @level.village, @notebook_after(days).hidings)

  if days == @diary.size { @findings } else { @diary[days].before }
}

// Spends an afternoon seeing which way she goes.
pub fn Game.watch(edit self, plan: Plan) {
  require @can_watch() and plan.village == @level.village
  claim @diary == old @diary + [@diary[@diary.size - 1]] and @diary[@diary.size - 1].plan == plan
  claim @picking is none and @was_helped == old @was_helped

  route = plan.route(@secret)
  before = copy @findings
  @earlier_notebooks.push(@notebook)
  @notebook.record(plan, route)
  @findings = findings_of(@level.village, @notebook)
  @diary.push(Afternoon { plan, route, before, after: @findings })
}

// It's none if she can't think of anything, and then asking costs nothing.
pub fn Game.ask_gran(edit self) -> Plan? {
  claim result == gran.suggest(@level.village, @notebook)
  claim identical(self, Game { ..old self, was_helped: old @was_helped or result is not none })

  advice = try gran.suggest(@level.village, @notebook)
  @take_help()
  advice
}

// What she'd have set up on a past afternoon. That may still be good advice for the next one, so
// until the picking, it counts as her help if she names a plan.
pub fn Game.ask_gran_about(edit self, day: Size) -> Hindsight {
  require day < @diary.size
  spec before = (old self).notebook_after(day)
  spec mine = old @diary[day].plan
  claim compares(result, gran.suggest(old @level.village, before), mine, before.hidings)

  spec is_help = old @picking is none and result is :different(_)
  claim identical(self, Game { ..old self, was_helped: old @was_helped or is_help })

  // A finished game's result is safe.
  claim if old @picking is not none { identical(self, old self) }

  answer = compare_with_gran(@diary[day].plan, @notebook_after(day))
  if @picking is none and answer is :different(_) { @take_help() }
  answer
}

// Notes that the player has had Gran's advice. package.stet keeps the page from calling this.
pub fn Game.take_help(edit self) {
  claim identical(self, Game { ..old self, was_helped: true })

  @was_helped = true
}

pub fn Game.pick(edit self, walk: Walk) {
  require @picking is none and walk.can_be_picked(@level)
  claim @picking?.walk == walk and @diary == old @diary and @was_helped == old @was_helped

  @picking = Picking {
    walk,
    handfuls: walk.harvest(@level.village, @secret),
    was_sure: walk.is_sure(@level, @notebook.hidings),
    secret: @secret,
  }
}

// What there is to know once the secret is out.
pub fn Picking.revealed(self, village: Village) -> Findings {
  claim if @secret.size == village.lanes.size { sums_up(result, village, [@secret]) }

  findings_of(village, @notebook())
}

pub fn Picking.notebook(self) -> Notebook { Notebook(@secret.size, [@secret]) }
