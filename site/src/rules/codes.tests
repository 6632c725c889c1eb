import ./hidings { all_hidings, handfuls_on }
import ./levels { levels }

test "codes that look alike don't mean berries that lie alike" {
  set_time_limit(120s)
  level = levels[each(0..levels.size)]
  patch = each(level.patches)
  is_backwards = each(false, true)

  var coded = List<(List<u8>, Size)>()
  for number, hiding in all_hidings(level) {
    var code: List<u8> = code_of(level, number).bytes
    if is_backwards { code.reverse() }
    lane =
      level.village.lane_ids().find_where(id => handfuls_on(level.village, hiding, id) == patch)
    coded.push((code, lane else panic("a hiding has every patch")))
  }

  coded.sort()
  var alike = 0
  for at in 1..coded.size {
    if coded[at].1 == coded[at - 1].1 { alike += 1 }
  }

  expect 4 * alike <= coded.size - 1
}

// It covers the code of every hiding in a village.
fn fingerprint(village: Size) -> Text {
  level = levels[village - 1]
  codes = List.filled_by(all_hidings(level).size, number => code_of(level, number))
  codec.hex(sha256.sha256(codes.join(" "))).first_bytes(16)
}

// People have these codes in their links. If this fails, mend the change and not the test.
test fingerprint {
  1 => "8bd7ddfcc70b23ad"
  2 => "8b524e8c98396606"
  3 => "c861fe13c366e22e"
}

test "every hiding's code leads back to it" {
  level = levels[each(0..levels.size)]
  for number in 0..all_hidings(level).size {
    expect number_of(level, code_of(level, number)) == number
  }
}

test "a code has only one spelling" {
  expect number_of(levels[0], "b0668449") == 1
  expect number_of(levels[0], each("B0668449", "b066844", "b066844900", " b0668449", "")) is none
}
