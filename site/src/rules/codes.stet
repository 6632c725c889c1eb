// What a puzzle is called in a link. The numbers run in order of where the berries are, so a code
// is a number that's been scrambled. Links last for good, so none of this may change.
import codec
import sha256
import ./levels { Level }

pub fn code_of(level: Level, number: Size) -> Text {
  var bytes = List<u8>()
  bytes.put_be32(scrambled(level, u32(number)))
  codec.hex(bytes)
}

// The number may be one that no hiding has.
pub fn number_of(level: Level, code: Str) -> Size? {
  // Only a puzzle's own code leads to it.
  claim if result is some(number) { code_of(level, number) == code }

  bytes = try codec.from_hex(code)
  number = scrambled(level, try bytes.be32(0))
  if code_of(level, number) == code { number } else { none }
}

// Each step undoes itself, and they read the same backwards, so scrambling twice unscrambles.
fn scrambled(level: Level, word: u32) -> u32 {
  var high = u16.wrap(word >> 16), low = u16.wrap(word)
  high ^= noise(level, low)
  low ^= noise(level, high)
  high ^= noise(level, low)
  (u32(high) << 16) | low
}

fn noise(level: Level, half: u16) -> u16 { sha256.sha256("{level.name} {half}").be16(0) else never }
