// The sentences that the page builds from the game.
import ./levels { Level }
import ./plan { Refusal, most_gates }
import ./village { LaneId, PlaceId }

pub fn handfuls(count: Int) -> Text { count.with_noun("handful", "handfuls") }

pub fn minutes(count: Int) -> Text { count.with_noun("minute", "minutes") }

pub fn span(low: Int, high: Int) -> Text {
  if low == high { "{low}" } else { "{low}–{high}" }
}

// Such as "5, 4 and 3".
pub fn listed(items: [Text]) -> Text {
  last = items.last() else return ""
  if items.size == 1 { last } else { "{items[..items.size - 1].join(", ")} and {last}" }
}

pub fn route(level: Level, start: PlaceId, lanes: [LaneId]) -> Text {
  level.village.places_along(start, lanes).map(place => "{level.place_name(place)}").join(" → ")
}

pub fn refusal(level: Level, reason: Refusal) -> Text {
  match reason {
    :too_many_gates => "Only {most_gates} gates can be closed at once. Open one first."
    :cuts_off(place) => "That would cut the {level.place_name(place)} off from home."
  }
}
