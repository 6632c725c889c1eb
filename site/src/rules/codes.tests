import ./hidings { all_hidings, handfuls_on }
import ./levels { levels }

test "codes that look alike don't mean berries that lie alike" {
  set_time_limit(120s)
  level = levels[each(0..levels.size)]
  patch = each(level.patches)
  is_backwards = each(false, true)

  var coded = List<(List<u8>, Size)>()
  for number, hiding in all_hidings(level) {
    var code: List<u8> = code_of(level, number).bytes
    if is_backwards { code.reverse() }
    lane =
      level.village.lane_ids().find_where(id => handfuls_on(level.village, hiding, id) == patch)
    coded.push((code, lane else panic("a hiding has every patch")))
  }

  coded.sort()
  var alike = 0
  for at in 1..coded.size {
    if coded[at].1 == coded[at - 1].1 { alike += 1 }
  }

  expect 4 * alike <= coded.size - 1
}
