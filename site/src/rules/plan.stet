// What the player sets up each afternoon: where Tansy starts, and which gates are closed.
import ./choice { has_one_choice, has_way_home, is_her_choice, leads_home }
import ./routes { Survey }
import ./village { LaneId, Minutes, PlaceId, Route, Village }

pub const most_gates = 3

pub type Refusal = too_many_gates | cuts_off(PlaceId)

pub spec fn is_connected(village: Village, closed: [LaneId]) -> Bool {
  every place in 0..village.place_count { has_way_home(village, closed, place) }
}

pub spec fn is_cut_off(village: Village, closed: [LaneId], place: PlaceId) -> Bool {
  place < village.place_count and not has_way_home(village, closed, place)
}

// No place at all is cut off, so she can be moved anywhere without opening a gate.
pub type Plan {
  pub readonly village: Village,
  pub readonly start: PlaceId,
  pub readonly closed: List<LaneId>,
}
  claim @start < @village.place_count
  claim @closed.size <= most_gates
  claim is_connected(@village, @closed)

pub fn Plan.new(village: Village, start: PlaceId, closed: [LaneId]) -> Plan {
  require start < village.place_count
  claim succeeds == (closed.size <= most_gates and is_connected(village, closed))
  claim if succeeds {
    result.village == village and result.start == start and result.closed == closed
  }

  claim if fails :too_many_gates { closed.size > most_gates }
  claim if fails :cuts_off(place) { is_cut_off(village, closed, place) }

  if closed.size > most_gates { fail Refusal.too_many_gates }
  if cut_off_place(village, closed) is some(place) { fail Refusal.cuts_off(place) }
  Plan { village: copy village, start, closed }
}

fn cut_off_place(village: Village, closed: [LaneId]) -> PlaceId? {
  claim (result is none) == is_connected(village, closed)
  claim if result is some(place) { is_cut_off(village, closed, place) }

  minutes = village.minutes()
  survey = Survey(village, minutes, closed)
  for place in 0..village.place_count {
    if survey.route_from(place) is none { return place }
  }

  none
}

pub fn Plan.move_start(edit self, place: PlaceId) {
  require place < @village.place_count
  claim @start == place and @village == old @village and @closed == old @closed

  @start = place
}

// Opens the lane's gate if it's closed, and otherwise closes it. A refusal changes nothing.
pub fn Plan.swing_gate(edit self, lane: LaneId) {
  spec before = old @closed
  spec wanted = if before.has(lane) {
    before.filter(other => other != lane)
  } else {
    before + [lane]
  }

  claim succeeds == (wanted.size <= most_gates and is_connected(old @village, wanted))
  claim if fails { identical(self, old self) } else { @closed.has(lane) != (old @closed).has(lane) }
  claim every other: LaneId { other == lane or @closed.has(other) == before.has(other) }
  claim @village == old @village and @start == old @start

  // The reason that's given for a refusal is true.
  claim if fails :too_many_gates { before.size == most_gates }
  claim if fails :cuts_off(place) { is_cut_off(@village, wanted, place) }

  // The player is never stuck with a gate that won't open.
  claim if before.has(lane) { succeeds }

  proof if before.has(lane) { stays_connected(@village, before, wanted) }
  closed = if @closed.has(lane) { @closed.filter(other => other != lane) } else { @closed + [lane] }
  self = Plan(@village, @start, closed)
}

pub fn Plan.open_all_gates(edit self) {
  claim @closed.is_empty() and @village == old @village and @start == old @start

  proof stays_connected(@village, @closed, [])
  @closed.clear()
}

pub spec fn Plan.sends_her_along(self, felt: [Minutes], route: [LaneId]) -> Bool {
  is_her_choice(@village, felt, @closed, @start, route)
}

// The way that she'd walk if the lanes felt like this.
pub fn Plan.route(self, felt: [Minutes]) -> Route {
  require felt.size == @village.lanes.size
  claim is_her_choice(@village, felt, @closed, @start, result)
  claim every other: Route { @sends_her_along(felt, other) == (other == result) }

  route = Survey(@village, felt, @closed).route_from(@start) else never
  prove every other: Route {
    if @sends_her_along(felt, other) { other == route }
  } by {
    has_one_choice(@village, felt, @closed, @start, route, other)
  }

  route
}

// Opening gates cuts nothing off, since each old way home is still open.
proof fn stays_connected(village: Village, closed: [LaneId], fewer: [LaneId]) {
  require is_connected(village, closed) and every lane in fewer { closed.has(lane) }
  claim is_connected(village, fewer)

  prove every place in 0..village.place_count {
    every route: Route {
      if leads_home(village, closed, place, route) { leads_home(village, fewer, place, route) }
    }
  } by {
    stays_open(village, closed, fewer, place, route)
  }
}

proof fn stays_open(
  village: Village,
  closed: [LaneId],
  fewer: [LaneId],
  start: PlaceId,
  route: [LaneId],
) {
  require leads_home(village, closed, start, route) and every lane in fewer { closed.has(lane) }
  claim leads_home(village, fewer, start, route)

  if route.first() is some(lane) {
    stays_open(village, closed, fewer, village.lanes[lane].other_end(start), route[1..])
  }
}
