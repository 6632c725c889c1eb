// The player's guess at where some of the patches lie. A game is never told of it.
import json { Json }
import ./hidings { Hiding, handfuls_on }
import ./levels { Handfuls, Level }
import ./notebook { Notebook }
import ./village { LaneId, Minutes, Village }

// No two patches are the same size, so a patch is known by its handfuls.
pub data Pencilled { patch: Handfuls, lane: LaneId }

pub Pencilled is Json

pub type Hunch { pub readonly pencilled: List<Pencilled> }
  // A patch is pencilled in one place at most.
  claim every one in @pencilled {
    every other in @pencilled { one.patch != other.patch or one == other }
  }

// The hiding has each pencilled patch just there.
pub spec fn fits(village: Village, hiding: [Minutes], hunch: Hunch) -> Bool {
  every mark in hunch.pencilled { lies_on(village, hiding, mark.patch, mark.lane) }
}

spec fn lies_on(village: Village, hiding: [Minutes], patch: Handfuls, lane: LaneId) -> Bool {
  (village.lanes.get(lane)?.minutes else 0) - (hiding.get(lane) else 0) == patch
}

pub fn Hunch.new() -> Hunch { Hunch { pencilled: [] } }

pub fn Hunch.is_empty(self) -> Bool { @pencilled.is_empty() }

pub fn Hunch.has(self, patch: Handfuls, lane: LaneId) -> Bool {
  @pencilled.has(Pencilled { patch, lane })
}

pub fn Hunch.without(self, patch: Handfuls) -> Hunch {
  claim result.pencilled == @pencilled.filter(mark => mark.patch != patch)

  Hunch { pencilled: @pencilled.filter(mark => mark.patch != patch) }
}

// Pencils the patch on this lane and nowhere else, or rubs it out if it's there already.
pub fn Hunch.toggled(self, patch: Handfuls, lane: LaneId) -> Hunch {
  claim result.has(patch, lane) == not @has(patch, lane)
  claim every mark in result.pencilled { mark.patch != patch or mark.lane == lane }
  claim result.without(patch) == @without(patch)

  others = @without(patch)
  if @has(patch, lane) { return others }
  Hunch { pencilled: others.pencilled + [Pencilled { patch, lane }] }
}

pub fn Hunch.is_true_of(self, village: Village, hiding: [Minutes]) -> Bool {
  claim result == fits(village, hiding, self)

  @pencilled.all(mark => handfuls_on(village, hiding, mark.lane) == mark.patch)
}

// The notebook as it would be if the hunch were known to be right.
pub fn Hunch.supposed_in(self, village: Village, notebook: Notebook) -> Notebook {
  claim result.hidings == notebook.hidings.filter(hiding => fits(village, hiding, self))

  Notebook(notebook.lane_count, notebook.hidings.filter(hiding => @is_true_of(village, hiding)))
}

// A lane where a patch could lie, and how many hidings put it there.
pub data Spot { lane: LaneId, hidings: Size }

spec fn count_on(village: Village, hidings: [Hiding], patch: Handfuls, lane: LaneId) -> Int {
  hidings.count(hiding => lies_on(village, hiding, patch, lane))
}

// Where the patch could lie if the other pencilled ones are right, and where it's pencilled. The
// likeliest lane comes first, and ties go by name.
pub fn Hunch.spots(self, level: Level, notebook: Notebook, patch: Handfuls) -> List<Spot> {
  spec counted = notebook.hidings.filter(hiding => fits(level.village, hiding, @without(patch)))
  claim every spot in result {
    spot.hidings == count_on(level.village, counted, patch, spot.lane)
  }

  claim every lane in 0..level.village.lanes.size {
    (any spot in result { spot.lane == lane })
      == (count_on(level.village, counted, patch, lane) > 0 or @has(patch, lane))
  }

  claim every at in 1..result.size { result[at - 1].hidings >= result[at].hidings }

  village = level.village
  supposed = @without(patch).supposed_in(village, notebook)
  all_spots = village.lane_ids().map(lane => Spot {
    lane,
    hidings: supposed.hidings.count(hiding => handfuls_on(village, hiding, lane) == patch),
  })

  all_spots
    .filter(spot => spot.hidings > 0 or @has(patch, spot.lane))
    .sorted_by(spot => (-Int(spot.hidings), level.lane_name(spot.lane)))
}
