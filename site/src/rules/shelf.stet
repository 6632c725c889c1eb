// Games as they're kept in the browser. Only the player's moves are saved, and they're played again
// through the rules, so a damaged save can't put a false route or limit in the notebook. The best
// results are taken on trust.
import json { Json }
import ./game { Game }
import ./levels { Level, levels }
import ./picking { Walk }
import ./plan { Plan }
import ./puzzle
import ./village { LaneId, PlaceId }

const games_kept_a_village = 10

pub data SavedPlan { start: PlaceId, closed: List<LaneId> }
pub data SavedWalk { start: PlaceId, route: List<LaneId> }

pub data SavedGame {
  village: Text,
  puzzle: Size,
  plans: List<SavedPlan> = [],
  was_helped: Bool = false,
  walk: SavedWalk? = none,
}

// The game that was opened or played last comes first. `best` is the most rosettes won in each
// village.
pub data Shelf { games: List<SavedGame> = [], best: Map<Text, Int> = Map() }

pub SavedPlan is Json
pub SavedWalk is Json
pub SavedGame is Json
pub Shelf is Json

pub fn saved_form(game: Game) -> SavedGame {
  SavedGame {
    village: game.level.name,
    puzzle: game.puzzle.number,
    plans: game.diary.map(afternoon => SavedPlan {
      start: afternoon.plan.start,
      closed: afternoon.plan.closed,
    }),
    was_helped: game.was_helped,
    walk: game.picking.map(picking => SavedWalk {
      start: picking.walk.start(),
      route: picking.walk.route,
    }),
  }
}

// Two tabs may have different versions of one game. This says which stands, and a picking is final.
pub fn SavedGame.is_further_than(self, other: SavedGame) -> Bool {
  if other.walk is not none { return false }
  @walk is not none or (@plans.size, @was_helped) > (other.plans.size, other.was_helped)
}

pub fn SavedGame.is_begun(self) -> Bool {
  not @plans.is_empty() or @was_helped or @walk is not none
}

// A full village drops the oldest of the games that are worth least.
fn SavedGame.worth(self) -> Int {
  if not @is_begun() { 0 } else if @walk is not none { 1 } else { 2 }
}

spec fn is_untouched(saved: SavedGame) -> Bool {
  saved.plans.is_empty() and not saved.was_helped and saved.walk is none
}

// It's another game in the same village, and so one that could make room.
spec fn is_rival(other: SavedGame, saved: SavedGame) -> Bool {
  other.village == saved.village and other.puzzle != saved.puzzle
}

fn Shelf.version_of(self, saved: SavedGame) -> SavedGame? {
  @games.first_where(other => other.village == saved.village and other.puzzle == saved.puzzle)
}

pub fn Shelf.put(edit self, saved: SavedGame, rosettes_won: Int) {
  spec before = (old self).version_of(saved)

  // A save never undoes a picking, and never gives afternoons back to a game that's under way.
  claim if before is some(earlier) and restore(earlier) is not none {
    @version_of(saved) is some(now)
      and if earlier.walk is not none {
        now == earlier
      } else {
        now.walk is not none or now.plans.size >= earlier.plans.size
      }
  }

  // A new game is saved, and so is each afternoon, and the picking. A damaged save gives way.
  claim @version_of(saved) == saved
    or before is some(earlier)
      and restore(earlier) is not none
      and (earlier.walk is not none
        or (saved.walk is none and saved.plans.size <= earlier.plans.size))

  // Another game is only dropped from the same village, and only if that still has ten.
  claim every other in old @games {
    @games.has(other)
      or (other.village == saved.village
        and (other.puzzle == saved.puzzle
          or @games.count(left => left.village == saved.village) >= 10))
  }

  // A game that's begun never goes while one that isn't could, nor one that's under way while a
  // finished one could.
  claim every dropped in old @games {
    if is_rival(dropped, saved) and not is_untouched(dropped) and not @games.has(dropped) {
      every left in @games {
        if is_rival(left, saved) {
          not is_untouched(left) and (left.walk is none or dropped.walk is not none)
        }
      }
    }
  }

  // The game that's being opened or played is never the one to go, and becomes the latest.
  claim @games.first() == @version_of(saved) and not @games.is_empty()

  further = @further_version(saved)
  @games.retain(other => other.village != saved.village or other.puzzle != saved.puzzle)
  @make_room(saved.village)
  @games.insert(0, further else saved)
  if further is none {
    @best[saved.village] = max(@best.get(saved.village) else 0, rosettes_won)
  }
}

// Puts back a game that the player is leaving. Another tab may have dropped it, and then it only
// takes the place of one that would have gone sooner.
pub fn Shelf.put_back(edit self, saved: SavedGame, rosettes_won: Int) {
  claim if not is_untouched(saved) and saved.walk is none { @version_of(saved) is not none }
  claim every dropped in old @games {
    if is_rival(dropped, saved) and not is_untouched(dropped) and not @games.has(dropped) {
      not is_untouched(saved) and (saved.walk is none or dropped.walk is not none)
    }
  }

  dearer = @games.count(kept => kept.village == saved.village and kept.worth() > saved.worth())
  if dearer < games_kept_a_village { @put(saved, rosettes_won) }
}

// The kept version of this game, if that's the one that stands.
fn Shelf.further_version(self, saved: SavedGame) -> SavedGame? {
  kept = copy try @version_of(saved)
  if kept == saved or saved.is_further_than(kept) or restore(kept) is none { none } else { kept }
}

fn Shelf.make_room(edit self, village: Str) {
  if @games.count(kept => kept.village == village) < games_kept_a_village { return }
  least = @games.filter(kept => kept.village == village).map(kept => kept.worth()).min() else never
  oldest = @games.find_last_where(kept => kept.village == village and kept.worth() == least)
  _ = @games.remove(oldest else never)
}

pub fn Shelf.games_in(self, level: Level) -> List<SavedGame> {
  @games.filter(saved => saved.village == level.name)
}

pub fn Shelf.find(self, level: Level, number: Size) -> SavedGame? {
  @games_in(level).first_where(saved => saved.puzzle == number)
}

// It's none if the rules don't allow what was saved.
pub fn restore(saved: SavedGame) -> Game? {
  level = try levels.first_where(level => level.name == saved.village)
  var game = Game(level, try puzzle.numbered(level, saved.puzzle))
  for plan in saved.plans {
    if not game.can_watch() { return none }
    game.watch(try restore_plan(level, plan))
  }

  if saved.was_helped { game.take_help() }
  if saved.walk is some(walk) { game.pick(try restore_walk(level, walk)) }
  game
}

fn restore_plan(level: Level, saved: SavedPlan) -> Plan? {
  if saved.start == level.village.home or not is_on_map(level, saved.start, saved.closed) {
    return none
  }

  Plan(level.village, saved.start, saved.closed) catch _ { return none }
}

fn restore_walk(level: Level, saved: SavedWalk) -> Walk? {
  if not is_on_map(level, saved.start, saved.route) { return none }
  var walk = Walk(saved.start)
  for lane in saved.route {
    walk.step(level, lane) catch _ { return none }
  }

  if walk.is_home(level.village) { walk } else { none }
}

fn is_on_map(level: Level, place: PlaceId, lanes: [LaneId]) -> Bool {
  place < level.places.size and lanes.all(lane => lane < level.village.lanes.size)
}
