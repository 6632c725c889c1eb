import test_tabs { css, open_tab }
import ../playing { barn_puzzle, draws, pencil_in }
import ../rules/levels { levels }
import ../screens { Pointer, small_phone }

with test_tabs

test "the map draws each pencilled patch with its size, and not as berries" {
  tab = open_tab(barn_puzzle)
  pencil_in(tab, ["3 on Barn–Oak", "2 on Mill–Pond", "3 on Home–Oak"])
  expect draws(tab, "hatching", ["Home–Oak", "Mill–Pond"])
  expect tab.texts(css("[aria-label='3 pencilled on Home–Oak']")) == ["3?"]
  expect tab.texts(css("[aria-label='2 pencilled on Mill–Pond']")) == ["2?"]
  expect tab.count(css(".handful, .map .pip.certain")) == 0
  tab.click("Rub out all")
  expect draws(tab, "hatching", []) and tab.count(css(".pencilled")) == 0
}

test "on a phone, no lane's pencil tag touches a name or a sign, or leaves the map" {
  set_time_limit(120s)
  village = each(1, 2, 3)
  level = levels[village - 1]
  tab = small_phone(each(Pointer.all)).open("/?village={village}")
  tab.click("Patches")
  var crowded = List<Text>()
  for id, lane in level.village.lanes {
    if lane.is_road { continue }
    tab.click("2 on {level.lane_name(id)}")
    (tag, map) = (tab.bounding_box(css(".map .pencil-tag")), tab.bounding_box(css(".map")))
    others = tab.bounding_boxes(css(".map :is(.nameplate, .milestone, .pip-board)"))
    if others.any(other => other.overlaps(tag)) { crowded.push(level.lane_name(id)) }
    expect map.x <= tag.x and tag.x + tag.width <= map.x + map.width and map.y <= tag.y
  }

  expect crowded == []
}

// For each lane in turn, whether its tag is above the milestone, to the left or to the right.
fn tag_sides(village: Size) -> Text {
  level = levels[village - 1]
  level.village.lane_ids()
    .map(id => {
      offset = tag_offset(level, id)
      if offset.x == 0.0 { "^" } else if offset.x < 0.0 { "<" } else { ">" }
    })
    .join("")
}

test tag_sides {
  1 => "^^^^^^^^^^^^"
  2 => "^<^^<^^<<^^^^<^^^^"
  3 => "^^^^<^^<^^^<>^<^^>^^^^^"
}
