// The sentences that the page builds from the game.
import ./rules/detour { detour, narrowed_lanes, quickest_route }
import ./rules/game { Afternoon, Game, Picking }
import ./rules/hindsight { Comparison }
import ./rules/hunch { Hunch }
import ./rules/levels { Level }
import ./rules/picking { Misstep, Prospect, Walk }
import ./rules/plan { Plan, Refusal, most_gates }
import ./rules/progress { Progress }
import ./rules/standing { Standing }
import ./rules/village { LaneId, PlaceId }

pub fn handfuls(count: Int) -> Text { count.with_noun("handful", "handfuls") }

pub fn minutes(count: Int) -> Text { count.with_noun("minute", "minutes") }

pub fn hidings(count: Int) -> Text {
  if count == 1 { "1 hiding" } else { "{count.with_commas()} hidings" }
}

pub fn span(low: Int, high: Int) -> Text {
  if low == high { "{low}" } else { "{low}–{high}" }
}

// Such as "5, 4 and 3".
pub fn listed(items: [Text]) -> Text {
  last = items.last() else return ""
  if items.size == 1 { last } else { "{items[..items.size - 1].join(", ")} and {last}" }
}

pub fn route(level: Level, start: PlaceId, lanes: [LaneId]) -> Text {
  level.village.places_along(start, lanes).map(place => "{level.place_name(place)}").join(" → ")
}

pub fn refusal(level: Level, reason: Refusal) -> Text {
  match reason {
    :too_many_gates => "Only {most_gates} gates can be closed at once. Open one first."
    :cuts_off(place) => "That would cut the {level.place_name(place)} off from home."
  }
}

pub fn headline(afternoon: Afternoon) -> Text {
  match detour(afternoon) {
    :direct => "Straight home"
    :as_quick => "A different way"
    :longer(extra) => "A detour of {minutes(extra)}"
  }
}

pub fn reasoning(level: Level, afternoon: Afternoon) -> Text {
  quickest = route(level, afternoon.plan.start, quickest_route(afternoon))
  match detour(afternoon) {
    :direct => "That's the quickest way. No other had enough berries to tempt her."
    :as_quick =>
      "{quickest} is as quick and would have won the tie, so there are berries on her way."
    :longer(extra) => "{quickest} is quicker, so her way has at least {handfuls(extra)}."
  }
}

pub fn progress(afternoon: Afternoon) -> Text {
  (before, after) = (afternoon.before.hidings_left, afternoon.after.hidings_left)
  crossed_out = "That rules out {(before - after).with_commas()} of {before.with_commas()} hidings"
  narrowed = narrowed_lanes(afternoon).size
  if narrowed == 0 { return "{crossed_out}, though no lane's limits have moved." }
  "{crossed_out}, and narrows {narrowed.with_noun("lane", "lanes")}, ringed in gold."
}

pub fn grans_setup(level: Level, plan: Plan) -> Text {
  names = plan.closed.map(lane => level.lane_name(lane)).sorted()
  gates = if names.is_empty() { "no gates" } else { listed(names) }
  "Gran would have started Tansy at the {level.place_name(plan.start)}, and closed {gates}."
}

pub fn most_left(compared: Comparison) -> Text {
  hers = "{compared.hers.with_commas()} of {hidings(compared.hidings)}"
  "Her setup could have left at most {hers}, and yours {compared.mine.with_commas()}."
}

pub fn misstep(level: Level, walk: Walk, reason: Misstep) -> Text {
  match reason {
    :not_from_here => "Go on by a lane from where you've got to: {level.place_name(walk.end())}."
    :walked_already => "You've already picked along that lane."
    :too_far => "That would make the walk longer than {minutes(level.picking_minutes)}."
  }
}

pub fn prospect(level: Level, outlook: Prospect, hidings_left: Size) -> Text {
  if outlook.least >= level.basket { return "It's sure to fill the basket." }
  gathers = "It gathers {span(outlook.least, outlook.most)} handfuls, and you need {level.basket}."
  if outlook.fills == 0 { return gathers }
  "{gathers} It gets them in {outlook.fills.with_commas()} of {hidings_left.with_commas()} hidings."
}

pub fn hunch_prospect(outlook: Prospect) -> Text {
  (least, most) = (outlook.least, outlook.most)
  gathered = if least == most { handfuls(least) } else { "{span(least, most)} handfuls" }
  "If your hunch is right, it gathers {gathered}."
}

pub fn verdict(level: Level, picking: Picking) -> Str {
  if picking.was_sure { return "Jam for tea!" }
  if picking.handfuls >= level.basket { "A lucky basketful!" } else { "Tansy keeps her secret" }
}

pub fn haul(level: Level, picking: Picking) -> Text {
  spare = picking.handfuls - level.basket
  picked = "You picked {handfuls(picking.handfuls)}"
  if spare < 0 { return "{picked}, and needed {level.basket}." }
  if spare == 0 {
    "{picked}, which just fills the basket."
  } else {
    "{picked}, and ate the {spare} that wouldn't fit."
  }
}

pub fn pace(game: Game) -> Text {
  watched = game.diary.size.with_noun("afternoon", "afternoons")
  help = if game.was_helped { ", with Gran's help" } else { "" }
  "You watched for {watched}{help}. Gran alone needs {game.puzzle.par}."
}

pub fn game_progress(level: Level, reached: Progress) -> Text {
  match reached {
    :not_begun => "Not begun"
    :under_way(spent, left) => "{spent} of {level.afternoons} afternoons, {hidings(left)} left"
    :finished(0) => "Finished, with no rosettes"
    :finished(won) => "Finished, with {won.with_noun("rosette", "rosettes")}"
    :damaged => "This game's save is damaged"
  }
}

// Such as "the 3 on Barn–Oak and the 2 on Barn–School".
pub fn pencilled(level: Level, hunch: Hunch) -> Text {
  marks = hunch.pencilled.sorted_by(mark => -Int(mark.patch))
  listed(marks.map(mark => "the {mark.patch} on {level.lane_name(mark.lane)}"))
}

// Why a patch's list is empty.
pub fn nowhere_for(level: Level, others: Hunch) -> Text {
  "It has nowhere to lie, since no hiding that's left has {pencilled(level, others)}."
}

pub fn standing(stands: Standing) -> Text {
  match stands {
    :open(fitting, left) => "Your hunch fits {fitting.with_commas()} of {hidings(left)}."
    :certain => "Your hunch is certain."
    :ruled_out(afternoon) => "Your hunch was ruled out on afternoon {afternoon}."
    :ruled_out_by_picking => "Your hunch was ruled out by the picking."
  }
}
