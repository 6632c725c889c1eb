// What can be pressed on the map: a signpost with a gate on each lane, and each place.
import ../rules/levels { Landmark, Level }
import ../rules/notebook { Limits }
import ../rules/trial { Settling }
import ../rules/village { LaneId, PlaceId }
import ../words
import ./geometry { curve, position }
import ./landmarks
import ./measures { green_radius, milestone_radius, nameplate, pip_board, pip_spacing }

pub view LaneMarker(
  level: Level,
  id: LaneId,
  limits: Limits,
  percent_chance: Int,
  is_pressed: Bool,
  is_closed: Bool,
  is_narrowed: Bool,
  on.press,
) {
  live lane = level.village.lanes[id]
  live path = curve(level, id).path()
  live fewest = limits.fewest_handfuls(@lane)
  live most = limits.most_handfuls(@lane)

  // The signpost is the button, but a press anywhere along the lane counts.
  <g class="lane" role="presentation" class.closed={is_closed} on.click={on.press()}>
    <path class="reach" d={@path}/>
    if is_closed { <path class="shade" d={@path}/> }
    <g transform={curve(level, id).at(0.5).translation()}>
      <g
        class="sign"
        role="button"
        tabindex="0"
        aria-label={level.lane_name(id)}
        aria-description={words.sign(@lane.minutes, @fewest, @most)}
        aria-pressed={is_pressed}
        on.keydown.enter={on.press()}
        on.keydown.space.prevent={on.press()}
      >
        <rect class="pad" x="-37" y="-19" width="74" height="48"/>
        if is_narrowed { <circle class="narrowed" cy="6" r="30"/> }
        <Gate is_closed={is_closed}/>
        <Milestone minutes={@lane.minutes}/>
        if @most > 0 {
          <Pips fewest={@fewest} most={@most} percent_chance={percent_chance}/>
        }
      </g>
    </g>
  </g>
}

pub view Milestone(minutes: Int) {
  <circle class="milestone" r={milestone_radius}/>
  <text class="minutes" y="6">{minutes}</text>
}

pub view Gate(is_closed: Bool) {
  for side in [-1, 1] {
    <g transform="scale({side} 1) translate(-33 0)">
      <g class="gate" class.shut={is_closed}>
        <path class="outline" d="M 0 -10 h 33 M 0 0 h 33 M 0 10 h 33 M 0 -15 v 30 M 0 10 l 26 -20"/>
        <path class="bars" d="M 0 -10 h 33 M 0 0 h 33 M 0 10 h 33 M 0 -15 v 30 M 0 10 l 26 -20"/>
      </g>
    </g>
  }
}

// A full pip is a handful that's certainly there, and a hollow one is a handful that may be.
// The board blushes as berries get likelier.
pub view Pips(fewest: Int, most: Int, percent_chance: Int) {
  live board = pip_board(most)

  <rect
    class="pip-board"
    fill="hsl(328 88% {99.0 - 0.3 * F64(percent_chance)}%)"
    x={@board.x}
    y={@board.y}
    width={@board.width}
    height={@board.height}
    rx="8"
  />
  for pip in 0..most {
    <circle
      class="pip"
      class.certain={pip < fewest}
      cx={(F64(pip) - F64(most - 1) / 2.0) * pip_spacing}
      cy={@board.y + @board.height / 2.0}
      r="3.9"
    />
  }
}

// A place from which she could go more than one way, and whether that would settle an open hunch.
pub data Fork { ways: Size, settling: Settling? = none }

pub view ForkMark(fork: Fork) {
  if fork.settling is some(settling) {
    <rect class="fork-board {settling.name}" x="-22" y="-10" width="44" height="20" rx="5"/>
    <text class="fork-ways" x="-9" y="5.5">{fork.ways}</text>
    <g class="settling" transform="translate(11 0)"><SettlingSign settling={settling}/></g>
  } else {
    <rect class="fork-board" x="-14" y="-10" width="28" height="20" rx="5"/>
    <text class="fork-ways" y="5.5">{fork.ways}</text>
  }
}

view SettlingSign(settling: Settling) {
  match settling {
    :will => <path class="tick" d="M -6 0 l 4 5 l 8 -10"/>
    :might => <g class="half-moon"><circle r="6"/><path d="M 0 -6 a 6 6 0 0 0 0 12 Z"/></g>
    :cannot => <path class="cross" d="M -5 -5 l 10 10 M 5 -5 l -10 10"/>
  }
}

pub view PlaceMarker(level: Level, id: PlaceId, is_start: Bool, fork: Fork?, on.press) {
  live landmark = level.places[id].landmark
  live plate = nameplate(@landmark)

  <g
    class="place"
    transform={position(level, id).translation()}
    role="button"
    tabindex="0"
    aria-label={@landmark.label}
    aria-description={fork.map(found => words.fork(found.ways, found.settling))}
    aria-pressed={is_start}
    on.click={on.press()}
    on.keydown.enter={on.press()}
    on.keydown.space.prevent={on.press()}
  >
    <circle class="green" r={green_radius}/>
    <g transform="translate(0 13)"><landmarks.Drawing landmark={@landmark}/></g>
    <rect
      class="nameplate"
      x={@plate.x}
      y={@plate.y}
      width={@plate.width}
      height={@plate.height}
      rx="6"
    />
    <text class="name" y="34">{@landmark.label}</text>
    <g transform="translate(0 -32)">
      <rect class="pad fork-pad" x="-22" y="-10" width="44" height="20"/>
      if fork is some(found) { <g class="fork"><ForkMark fork={found}/></g> }
    </g>
  </g>
}
