// The sizes of the map's markers, in the units of its SVG. village_map.stet hands the style sheets
// those that they need.
import ../rules/levels { Landmark, levels }
import ./geometry { Rect }

// Each marker is measured from its own middle.
pub const green_radius = 38.0
pub const milestone_radius = 14.0
pub const pencil_tag = Rect { x: -14.0, y: -11.0, width: 28.0, height: 22.0 }
pub const pip_spacing = 11.0

pub fn pip_board(pips: Int) -> Rect {
  across = F64(pips) * pip_spacing + 6.0
  Rect { x: -across / 2.0, y: 12.0, width: across, height: 16.0 }
}

pub fn nameplate(landmark: Landmark) -> Rect {
  across = 9 * landmark.label.size + 18
  Rect { x: F64(-across / 2), y: 18.0, width: F64(across), height: 22.0 }
}

// The map is much smaller on a phone, so its signs, names and tags are enlarged by this much.
pub const phone_scale = 1.45

// That pushes a name away from its place, so it's moved back up by this much.
pub const phone_name_lift = 9.0

// The most room that a place, a name and a sign take on a phone.
pub const place_room = largest_place()
pub const name_room = largest_name()
pub const sign_room = largest_sign()

fn largest_place() -> Rect {
  reach = green_radius + 7.0  // A roof stands a little above its green.
  Rect { x: -green_radius, y: -reach, width: 2.0 * green_radius, height: 2.0 * reach }
}

fn largest_name() -> Rect {
  longest = Landmark.all.max_by(landmark => landmark.label.size) else never
  plate = nameplate(longest).scaled(phone_scale)
  Rect { ..plate, y: plate.y - phone_name_lift }
}

// It runs from the top of the milestone to the foot of the largest patch's pips.
fn largest_sign() -> Rect {
  board = pip_board(levels.flat_map(level => level.patches).max() else never)
  Rect { ..board, y: -milestone_radius, height: milestone_radius + board.bottom() }.scaled(
    phone_scale
  )
}
