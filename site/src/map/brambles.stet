// Blackberries, which show in a lane's hedges once they're known to be there.
import ../rules/levels { Level }
import ../rules/village { LaneId }
import ./geometry { curve }

// How far along the lane each handful hangs, and how far to the side. They keep clear of the sign.
const spots = [(0.33, 17.0), (0.68, -17.0), (0.3, -17.0), (0.71, 17.0), (0.5, 38.0)]

pub view Brambles(level: Level, lane: LaneId, handfuls: Int) {
  for i, (share, aside) in spots key i {
    if i >= handfuls { continue }
    <g transform={curve(level, lane).beside(share, aside).translation()} aria-hidden="true">
      <g class="handful" data-lane={level.lane_name(lane)}><Berry/></g>
    </g>
  }
}

const drupelets = [
  (-4.0, -4.0), (4.0, -4.0), (-5.0, 2.0), (5.0, 2.0), (-2.5, 7.0), (2.5, 7.0), (0.0, -5.0),
  (0.0, 1.0),
]

pub view Berry() {
  <path class="leaves" d="M 0 -7 q -9 -9 -13 -1 q 6 5 13 1 q 5 -10 12 -5 q -3 7 -12 5"/>
  <ellipse class="rim" cy="1" rx="10" ry="11"/>
  for i, (x, y) in drupelets key i {
    <circle class="drupelet" cx={x} cy={y} r="3.7"/>
    <circle class="shine" cx={x - 1.0} cy={y - 1.2} r="1"/>
  }
}
