// The ways in which a level's berries could be hidden.
import ./levels { Handfuls, Level }
import ./village { LaneId, Minutes, Village }

// A hiding is known by how long it makes each lane feel.
pub type Hiding = List<Minutes>

pub fn handfuls_on(village: Village, hiding: [Minutes], lane: LaneId) -> Int {
  village.lanes[lane].minutes - hiding[lane]
}

pub fn all_hidings(level: Level) -> List<Hiding> {
  claim every hiding in result { hiding.size == level.village.lanes.size }

  var hidings: List<Hiding> = [level.village.minutes()]
  for patch in level.patches {
    hidings = hidings.flat_map(hiding => plantings(level.village, hiding, patch))
  }

  hidings
}

// A patch needs a hedge to itself, on a lane that will still feel at least a minute long.
fn plantings(village: Village, hiding: [Minutes], patch: Handfuls) -> List<Hiding> {
  claim every planted in result { planted.size == hiding.size }

  var found = List<Hiding>()
  for id, lane in village.lanes {
    if lane.is_road or hiding[id] != lane.minutes or lane.minutes <= patch { continue }
    var planted: Hiding = hiding
    planted[id] = lane.minutes - patch
    found.push(planted)
  }

  found
}
