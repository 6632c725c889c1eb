// Gran suggests an afternoon's plan. She reads only the notebook, as the player does, and looks for
// a plan that splits its hidings evenly between several ways home.
import random
import ./forecast { Way, forecasts }
import ./notebook { Notebook }
import ./plan { Plan, most_gates }
import ./village { LaneId, Village }

// These keep her quick. With few hidings left, she has time to try every set of gates.
const most_hidings = 40
const most_surveys = 4200

// It's none if nothing that she tried would teach anything. The same notebook gets the same advice.
pub fn suggest(village: Village, notebook: Notebook) -> Plan? {
  claim if result is some(plan) { plan.village == village }

  if notebook.hidings.size < 2 { return none }
  var rng = random.new(notebook.hidings.size)
  sample = rng.sample(notebook.hidings, min(most_hidings, notebook.hidings.size))

  var gate_sets = all_gate_sets(village.lanes.size)
  rng.shuffle(edit gate_sets)
  gate_sets.truncate(most_surveys / sample.size)
  gate_sets.sort_by(gates => gates.size)  // A simpler plan wins a tie.

  var best: Plan? = none, least_confusion = sample.size * sample.size
  for gates in gate_sets {
    var plan = Plan(village, village.home, gates) catch _ { continue }
    for start, ways in forecasts(plan, sample) {
      if confusion(ways) >= least_confusion { continue }
      least_confusion = confusion(ways)
      plan.move_start(start)
      best = plan
    }
  }

  best
}

// How many pairs of hidings would send her the same way, and so couldn't be told apart.
fn confusion(ways: [Way]) -> Int { ways.sum(way => way.hidings * way.hidings) }

fn all_gate_sets(lane_count: Size) -> List<List<LaneId>> {
  var sets: List<List<LaneId>> = [[]]
  for lane in 0..lane_count {
    sets += sets.filter(gates => gates.size < most_gates).map(gates => gates + [lane])
  }

  sets
}
