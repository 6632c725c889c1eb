test "at each place, the lanes are numbered in the alphabetical order of where they lead" {
  level = levels[each(0..levels.size)]
  for place in 0..level.places.size {
    exits = level.village.lanes.filter(exit => exit.touches(place))
    names: List<Text> = exits.map(exit => "{level.place_name(exit.other_end(place))}")
    expect names.size >= 2 and names == names.sorted() and Set.of(names).size == names.size
  }
}

test "the patches differ in size, and together they're enough for the basket" {
  level = levels[each(0..levels.size)]
  expect Set.of(level.patches).size == level.patches.size
  expect level.patches.sum() >= level.basket
}

test "each village but the largest has a next one" {
  expect levels.map(level => level.next()?.name) == ["Amblewick", "Long Tarrying", none]
}
