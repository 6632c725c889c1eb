// The picking walk, while the player is still drawing it.
import widgets/dialog
import ./notice
import ./play
import ./rules/picking { Walk, walks_home }
import ./rules/village { LaneId, PlaceId }
import ./words

pub var walk: Walk? = none

pub live prospect = @walk.map(walk => walk.prospect(play.level, play.game.notebook))
pub live is_home = @walk is some(walk) and walk.is_home(play.level.village)

pub live all_walks = walks_home(play.level)
pub live knows_enough = @all_walks.any(walk => walk.is_sure(play.level, play.game.notebook.hidings))

// After a basket that fell short, this is the shortest walk that would have filled it.
pub live better_walk: Walk? = match play.game.picking {
  some(picking) if picking.handfuls < play.level.basket =>
    @all_walks.first_where(walk => walk.is_sure(play.level, [picking.secret]))
  else => none
}

pub fn choose_place(place: PlaceId) {
  notice.clear()
  so_far = @walk else {
    @walk = Walk(place)
    return
  }

  if play.level.village.lane_between(so_far.end(), place) is some(lane) {
    choose_lane(lane)
  } else if so_far.route.is_empty() {
    @walk = Walk(place)
  } else if place != so_far.end() {
    notice.explain(words.misstep(play.level, so_far, :not_from_here))
  }
}

// Going back along the last lane takes that step back.
pub fn choose_lane(lane: LaneId) {
  notice.clear()
  var changed = @walk else {
    notice.explain("Choose a place to start from first.")
    return
  }

  if changed.route.last() == lane {
    changed.step_back()
  } else {
    changed.step(play.level, lane) catch misstep {
      notice.explain(words.misstep(play.level, changed, misstep))
    }
  }

  @walk = changed
}

pub fn step_back() {
  notice.clear()
  var changed = @walk else return
  if changed.route.is_empty() { return clear() }
  changed.step_back()
  @walk = changed
}

pub fn clear() { @walk = none }

pub action set_out() {
  skip if running

  chosen = copy (@walk else return)
  if not chosen.is_sure(play.level, play.game.notebook.hidings) {
    detail = "The notebook can't promise a full basket, and you only get one walk."
    if not await dialog.confirm(
      "Chance it?",
      detail: detail,
      accept: "Chance it",
      decline: "Not yet",
    ) {
      return
    }
  }

  // Another tab may have finished the game while the question was open.
  if play.stage == :picking { play.pick(chosen) }
}
