// The open game's hunch, and what follows from it.
import ./play
import ./rules/hunch { Hunch }
import ./rules/levels { Handfuls }
import ./rules/standing { Standing, standing_after, standing_now }
import ./rules/village { LaneId }

pub var hunch = Hunch()

pub live can_change = play.game.picking is none

// It follows the page that's shown, and is none if nothing is pencilled.
pub live standing: Standing? = if @hunch.is_empty() {
  none
} else if play.days_shown is some(days) {
  standing_after(play.game, @hunch, days)
} else {
  standing_now(play.game, @hunch)
}

pub fn press(patch: Handfuls, lane: LaneId) { change_to(@hunch.toggled(patch, lane)) }

pub fn rub_out_all() { change_to(Hunch()) }

fn change_to(take changed: Hunch) {
  if @can_change { @hunch = changed }
}

pub fn take_up(take saved: Hunch) { @hunch = saved }
