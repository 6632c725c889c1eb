// The sentences that the page builds from the game. Fixed text, short labels and text with markup
// in it stay where they're shown.
import ./rules/detour { detour, narrowed_lanes, quickest_route }
import ./rules/forecast { Way }
import ./rules/game { Afternoon, Game, Picking }
import ./rules/hindsight { Comparison }
import ./rules/hunch { Hunch }
import ./rules/levels { Level }
import ./rules/picking { Misstep, Prospect, Walk }
import ./rules/plan { Plan, Refusal, most_gates }
import ./rules/progress { Progress }
import ./rules/standing { Standing }
import ./rules/trial { Settling }
import ./rules/village { LaneId, Minutes, PlaceId }

pub fn handfuls(count: Int) -> Text { count.with_noun("handful", "handfuls") }

pub fn minutes(count: Int) -> Text { count.with_noun("minute", "minutes") }

pub fn hidings(count: Int) -> Text {
  if count == 1 { "1 hiding" } else { "{count.with_commas()} hidings" }
}

// Such as "20 of 1,872 hidings".
fn share(part: Int, whole: Int) -> Text { "{part.with_commas()} of {whole.with_commas()} hidings" }

pub fn span(low: Int, high: Int) -> Text {
  if low == high { "{low}" } else { "{low}–{high}" }
}

// Such as "5, 4 and 3".
pub fn listed(items: [Text]) -> Text {
  last = items.last() else return ""
  if items.size == 1 { last } else { "{items[..items.size - 1].join(", ")} and {last}" }
}

pub fn route(level: Level, start: PlaceId, lanes: [LaneId]) -> Text {
  level.village.places_along(start, lanes).map(place => "{level.place_name(place)}").join(" → ")
}

fn gates(lane_names: [Text]) -> Text {
  if lane_names.is_empty() { "no gates" } else { listed(lane_names) }
}

// What a lane's sign says to a screen reader.
pub fn sign(length: Minutes, fewest: Int, most: Int) -> Text {
  berries = if most == 0 { "no berries" } else { "{span(fewest, most)} handfuls" }
  "{minutes(length)}, {berries}"
}

// What a place's mark says to a screen reader.
pub fn fork(ways: Size, settling: Settling?) -> Text {
  outlook = settling else return "{ways} ways"
  "{ways} ways, {outlook.word} settle your hunch"
}

// `fitting` is how many of the way's hidings fit the hunch, if there's one to settle.
pub fn way(level: Level, start: PlaceId, taken: Way, hidings_left: Size, fitting: Int?) -> Text {
  line = "{route(level, start, taken.route)}, in {share(taken.hidings, hidings_left)}"
  count = fitting else return line
  "{line}. Your hunch fits {count.with_commas()} of the {taken.hidings.with_commas()}."
}

pub fn refusal(level: Level, reason: Refusal) -> Text {
  match reason {
    :too_many_gates => "Only {most_gates} gates can be closed at once. Open one first."
    :cuts_off(place) => "That would cut the {level.place_name(place)} off from home."
  }
}

// `day` counts from 0, here and below.
pub fn afternoon_ahead(level: Level, day: Size) -> Text {
  "Afternoon {day + 1} of {level.afternoons}"
}

pub fn afternoon_past(afternoon: Afternoon, day: Size) -> Text {
  "Afternoon {day + 1}: {headline(afternoon).lower_ascii()}"
}

// The player's gates are in the order that they were closed.
pub fn diary_line(level: Level, afternoon: Afternoon) -> Text {
  closed = gates(afternoon.plan.closed.map(lane => level.lane_name(lane)))
  "{headline(afternoon)}, with {closed} closed"
}

fn headline(afternoon: Afternoon) -> Text {
  match detour(afternoon) {
    :direct => "Straight home"
    :as_quick => "A different way"
    :longer(extra) => "A detour of {minutes(extra)}"
  }
}

pub fn reasoning(level: Level, afternoon: Afternoon) -> Text {
  quickest = route(level, afternoon.plan.start, quickest_route(afternoon))
  match detour(afternoon) {
    :direct => "That's the quickest way. No other had enough berries to tempt her."
    :as_quick =>
      "{quickest} is as quick and would have won the tie, so there are berries on her way."
    :longer(extra) => "{quickest} is quicker, so her way has at least {handfuls(extra)}."
  }
}

pub fn what_was_learned(afternoon: Afternoon) -> Text {
  (before, after) = (afternoon.before.hidings_left, afternoon.after.hidings_left)
  crossed_out = "That rules out {share(before - after, before)}"
  narrowed = narrowed_lanes(afternoon).size
  if narrowed == 0 { return "{crossed_out}, though no lane's limits have moved." }
  "{crossed_out}, and narrows {narrowed.with_noun("lane", "lanes")}, ringed in gold."
}

// Her gates are in the order of the alphabet.
pub fn grans_setup(level: Level, plan: Plan) -> Text {
  closed = gates(plan.closed.map(lane => level.lane_name(lane)).sorted())
  "Gran would have started Tansy at the {level.place_name(plan.start)}, and closed {closed}."
}

pub fn most_left(compared: Comparison) -> Text {
  hers = share(compared.hers, compared.hidings)
  "Her setup could have left at most {hers}, and yours {compared.mine.with_commas()}."
}

pub fn misstep(level: Level, walk: Walk, reason: Misstep) -> Text {
  match reason {
    :not_from_here => "Go on by a lane from where you've got to: {level.place_name(walk.end())}."
    :walked_already => "You've already picked along that lane."
    :too_far => "That would make the walk longer than {minutes(level.picking_minutes)}."
  }
}

pub fn prospect(level: Level, outlook: Prospect, hidings_left: Size) -> Text {
  if outlook.least >= level.basket { return "It's sure to fill the basket." }
  gathers = "It gathers {span(outlook.least, outlook.most)} handfuls, and you need {level.basket}."
  if outlook.fills == 0 { return gathers }
  "{gathers} It gets them in {share(outlook.fills, hidings_left)}."
}

pub fn hunch_prospect(outlook: Prospect) -> Text {
  (least, most) = (outlook.least, outlook.most)
  gathered = if least == most { handfuls(least) } else { "{span(least, most)} handfuls" }
  "If your hunch is right, it gathers {gathered}."
}

pub fn verdict(level: Level, picking: Picking) -> Str {
  if picking.was_sure { return "Jam for tea!" }
  if picking.handfuls >= level.basket { "A lucky basketful!" } else { "Tansy keeps her secret" }
}

pub fn haul(level: Level, picking: Picking) -> Text {
  spare = picking.handfuls - level.basket
  picked = "You picked {handfuls(picking.handfuls)}"
  if spare < 0 { return "{picked}, and needed {level.basket}." }
  if spare == 0 {
    "{picked}, which just fills the basket."
  } else {
    "{picked}, and ate the {spare} that wouldn't fit."
  }
}

pub fn better_walk(level: Level, walk: Walk) -> Text {
  "{route(level, walk.start(), walk.route)} would have filled it."
}

pub fn hunch_verdict(stands: Standing) -> Str {
  if stands == :certain { "Your hunch was right." } else { "Your hunch was wrong." }
}

pub fn pace(game: Game) -> Text {
  watched = game.diary.size.with_noun("afternoon", "afternoons")
  help = if game.was_helped { ", with Gran's help" } else { "" }
  "You watched for {watched}{help}. Gran alone needs {game.puzzle.par}."
}

pub fn progress(level: Level, reached: Progress) -> Text {
  match reached {
    :not_begun => "Not begun"
    :under_way(spent, left) => "{spent} of {level.afternoons} afternoons, {hidings(left)} left"
    :finished(0) => "Finished, with no rosettes"
    :finished(won) => "Finished, with {won.with_noun("rosette", "rosettes")}"
    :damaged => "This game's save is damaged"
  }
}

// Such as "the 3 on Barn–Oak and the 2 on Barn–School".
pub fn pencilled(level: Level, hunch: Hunch) -> Text {
  marks = hunch.pencilled.sorted_by(mark => -Int(mark.patch))
  listed(marks.map(mark => "the {mark.patch} on {level.lane_name(mark.lane)}"))
}

// Why a patch's list is empty.
pub fn nowhere_for(level: Level, others: Hunch) -> Text {
  "It has nowhere to lie, since no hiding that's left has {pencilled(level, others)}."
}

pub fn standing(stands: Standing) -> Text {
  match stands {
    :open(fitting, left) => "Your hunch fits {share(fitting, left)}."
    :certain => "Your hunch is certain."
    :ruled_out(afternoon) => "Your hunch was ruled out on afternoon {afternoon}."
    :ruled_out_by_picking => "Your hunch was ruled out by the picking."
  }
}
