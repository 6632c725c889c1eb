// Names for the places and lanes of Little Dawdle, for tests that are worked out by hand.
import ./levels { levels }
import ./village { Minutes }

pub const dawdle = levels[0]

pub fn place(name: Str) -> Size {
  dawdle.places.find_where(found => found.landmark.label == name) else panic("no such place")
}

pub fn lane(name: Str) -> Size {
  for id in 0..dawdle.village.lanes.size {
    if dawdle.lane_name(id) == name { return id }
  }

  panic("no such lane")
}

pub fn lanes(names: [Str]) -> List<Size> { names.map(name => lane(name)) }

// The hiding that has these handfuls on these lanes.
pub fn hiding_with(patches: [(Str, Int)]) -> List<Minutes> {
  var felt = dawdle.village.minutes()
  for (name, handfuls) in patches { felt[lane(name)] -= handfuls }
  felt
}
