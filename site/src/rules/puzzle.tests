// Links and saves that people already have know a puzzle by its number, and a place or a lane by
// its position. These tests record what those meant when the game came out. If one fails, the
// change would move someone's berries or lose their game, so mend the change and not the test.
import codec
import sha256
import ./hidings { handfuls_on }
import ./levels { levels }

fn berries(village: Size, number: Size) -> Text {
  level = levels[village - 1]
  hiding = copy all_hidings(level)[number]
  level.village.lane_ids()
    .filter(id => handfuls_on(level.village, hiding, id) != 0)
    .map(id => "{level.lane_name(id)} {handfuls_on(level.village, hiding, id)}")
    .join(", ")
}

test berries {
  1, 1     => "Barn–Oak 3, Barn–School 2"
  1, 71    => "Oak–Pond 2, Pond–School 3"
  2, 43    => "Barn–Forge 4, Dovecote–Well 3, Home–Mill 2"
  2, 1869  => "Home–Mill 2, Mill–Oak 3, Pond–Well 4"
  3, 1234  => "Barn–Hives 5, Church–Dovecote 3, Forge–Oak 2, Hives–Oak 4"
  3, 57586 => "Barn–Hives 2, Oak–Orchard 3, Oak–Pond 4, Pond–Well 5"
}

// It covers a village's places, its lanes, and the berries behind every one of its numbers.
fn fingerprint(village: Size) -> Text {
  level = levels[village - 1]
  places = level.places.map(place => "{place.landmark.label}")
  lanes = level.village.lanes.map(lane => "{lane.from} {lane.to} {lane.minutes}")
  hidings = all_hidings(level).map(hiding => hiding.map(minutes => "{minutes}").join(" "))
  codec.hex(sha256.sha256((places + lanes + hidings).join("\n"))).first_bytes(16)
}

test fingerprint {
  1 => "112a9be7a0f3506e"
  2 => "03137e2c8aa709e2"
  3 => "b4d4b5e0bb1085b8"
}

test "each village keeps its name, its afternoons, its basket and its time" {
  expect levels.map(level => (level.name, level.afternoons, level.basket, level.picking_minutes))
    == [("Little Dawdle", 7, 5, 22), ("Amblewick", 10, 9, 35), ("Long Tarrying", 12, 11, 40)]
}

// Gran's number of afternoons for puzzles that are `step` apart, with 0 for one that's turned down.
fn pars(village: Size, step: Size) -> Text {
  level = levels[village - 1]
  count = all_hidings(level).size / step
  List.filled_by(count, at => "{numbered(level, at * step)?.par else 0}").join("")
}

test "the same puzzles are fair, and Gran needs as long for each" {
  set_time_limit(120s)
  expect pars(1, 1) == "330403040040343034443040004300000403404003304304340003330334403000043404"
  expect pars(2, 26) == "035677047750547407445556654576564665364605475605650604647600450457454570"
  expect pars(3, 2400) == "099850037008990000000700"
}
