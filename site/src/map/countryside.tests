import ../rules/levels { levels }

// By Euler's formula, this holds only if no two lanes cross.
test "there's a field for each loop of lanes" {
  level = levels[each(0..levels.size)]
  expect fields(level).size == level.village.lanes.size - level.places.size + 1
}
