// The page's state, and all that a player can do to it.
import ./forecast { forecast }
import ./game { Game }
import ./levels { Level, levels }
import ./plan { Plan }
import ./puzzle { deal }
import ./village { LaneId, PlaceId }
import ./words

pub var game = Game(levels[0], deal(levels[0], Random.below(1_000_000)))
pub var plan = first_plan(levels[0])

// Why the last thing that the player tried didn't happen.
pub var notice = ""

pub live level = @game.level
pub live findings = @game.findings
pub live ways = forecast(@plan, @game.notebook.hidings)

fn first_plan(level: Level) -> Plan {
  school = level.places.find_where(place => place.landmark == :school) else panic("no school")
  Plan(level.village, school, []) catch _ { panic("a village is all in one piece") }
}

pub fn choose_place(place: PlaceId) {
  @notice = ""
  if place == @level.village.home {
    @notice = "She has to start somewhere other than home."
    return
  }

  @plan.move_start(place)
}

pub fn choose_lane(lane: LaneId) {
  @notice = ""
  @plan.swing_gate(lane) catch refusal { @notice = words.refusal(@level, refusal) }
}

pub fn open_all_gates() {
  @notice = ""
  @plan.open_all_gates()
}
