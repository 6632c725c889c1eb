// What a puzzle is called in a link.
import ./levels { Level }

pub fn code_of(_level: Level, number: Size) -> Text { "{number}" }
