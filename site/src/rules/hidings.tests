import ./levels { levels }
import ./model

// Each count is the lanes that the largest patch fits, times those left for the next, and so on.
test "every hiding is listed, and only once" {
  (level, count) = each((0, 9 * 8), (1, 12 * 13 * 12), (2, 15 * 16 * 16 * 15))
  hidings = all_hidings(levels[level])
  expect hidings.size == count and Set.of(hidings).size == count
}

test "a hiding has each patch once, and none on a road" {
  level = levels[each(0..levels.size)]
  lanes = level.village.lanes
  for hiding in all_hidings(level) {
    handfuls = List.filled_by(lanes.size, lane => handfuls_on(level.village, hiding, lane))
    expect handfuls.filter(found => found != 0).sorted() == level.patches.sorted()
    for id, lane in lanes { expect not lane.is_road or handfuls[id] == 0 }
  }
}

test "the hidings are the model's, in its order" {
  level = levels[each(0..levels.size)]
  expect all_hidings(level) == model.hidings(level)
}
