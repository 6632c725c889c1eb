// The open game's hunch, and what follows from it.
import ./outing
import ./play
import ./rules/hunch { Hunch }
import ./rules/levels { Handfuls }
import ./rules/picking { Prospect }
import ./rules/standing { Standing }
import ./rules/trial { Trial, trials }
import ./rules/village { LaneId }
import ./saves
import ./shown

pub var hunch = Hunch()

task begin_first_game { begin() }

pub live can_change = play.game.picking is none

// It follows the page that's shown, and is none if nothing is pencilled.
pub live standing: Standing? = if @hunch.is_empty() {
  none
} else {
  shown.page.standing(play.game, @hunch)
}

// There's one for each place, while the next afternoon is planned and the hunch is still open.
pub live trial_from: List<Trial> = if play.stage == :planning and @standing is some(:open(_, _)) {
  trials(play.plan, play.game.notebook, play.ways_from, @hunch)
} else {
  []
}

pub live trial: Trial? = @trial_from.get(play.plan.start)

live supposed = @hunch.supposed_in(play.level.village, play.game.notebook)

// What the walk that's being drawn gathers if the hunch is right. It's none if it can't be right.
pub live prospect: Prospect? = if @hunch.is_empty() or @supposed.hidings.is_empty() {
  none
} else {
  outing.walk.map(walk => walk.prospect(play.level, @supposed))
}

pub fn press(patch: Handfuls, lane: LaneId) { change_to(@hunch.toggled(patch, lane)) }

pub fn rub_out_all() { change_to(Hunch()) }

fn change_to(take changed: Hunch) {
  saves.look_again()  // This tab may have missed another's picking.
  if not @can_change { return }
  saves.keep_hunch(changed)
  @hunch = changed
}

pub fn begin() { @hunch = saves.kept_hunch() else Hunch() }

// The new one is already saved, by the tab that changed it.
pub fn replace_hunch(take latest: Hunch) { @hunch = latest }
