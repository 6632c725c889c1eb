// The notebook's limits for each hedged lane.
import fields
import extra/data_table
import ../play
import ../rules/game { Findings }
import ../rules/levels { Level }
import ../rules/village { LaneId }
import ../shown
import ../words

data LaneRow { name: Text, minutes: Int, low: Int, high: Int, fewest: Int, most: Int, chance: Int }
LaneRow is fields.Fields

fn row_for(level: Level, findings: Findings, id: LaneId) -> LaneRow {
  (lane, limits) = (level.village.lanes[id], findings.limits[id])
  LaneRow {
    name: level.lane_name(id),
    minutes: lane.minutes,
    low: limits.low,
    high: limits.high,
    fewest: limits.fewest_handfuls(lane),
    most: limits.most_handfuls(lane),
    chance: findings.percent_chance(id),
  }
}

pub view LaneTable() {
  live hedged = play.level.village.lane_ids().filter(id => not play.level.village.lanes[id].is_road)
  live rows = @hedged.map(id => row_for(play.level, shown.findings, id))
  live columns = [
    data_table.column("name", "Lane"),
    data_table.column("low", "Feels"),
    data_table.column("most", "Handfuls"),
    data_table.column("chance", "Chance"),
  ]
  live table = data_table.table(@rows, row => row.name, @columns, default_sort: "-chance")

  <data_table.Table table={@table} label="Limits on each lane" cards={false} class="limits">
    view cell(row, field) {
      match field {
        "name" => "{row.name}"
        "low" => "{words.span(row.low, row.high)} of {row.minutes}"
        "most" => "{words.span(row.fewest, row.most)}"
        else => "{row.chance}%"
      }
    }
  </data_table.Table>
  <p class="footnote">
    "A lane that feels 3–5 of 6 takes 6 minutes, and feels like 3 to 5. Its chance is the share of hidings that put berries on it. Roads have none."
  </p>
}
