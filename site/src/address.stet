// The page's address, which names a village and a puzzle, as in ?village=2&code=f75b068a.
import router
import ./notice
import ./play
import ./rules/codes { code_of, number_of }
import ./rules/levels { Level, levels }

// A link counts the villages from 1.
live village_number = play.level.position() + 1

pub fn linked_level() -> Level? { levels.get((try number_in_address("village")) - 1) }

// An old link has the puzzle's number, which counts only if there's no code.
pub fn linked_puzzle(level: Level) -> Size? {
  number_of(level, router.query("code") else return number_in_address("puzzle"))
}

fn number_in_address(name: Str) -> Size? { Size.of(try (try router.query(name)).to_int()) }

live code = code_of(play.level, play.game.puzzle.number)

// The open game's link, from the question mark on.
pub live link: Href = "?village={@village_number}&code={@code}"

live is_in_address = number_in_address("village") == @village_number
  and router.query("code") == @code
  and router.query("puzzle") is none

// The address is the way back to a game, and the way to pass it on. Every page test checks this.
tested claim @is_in_address

pub fn name_open_game() { router.replace(@link) }

task name_first_game {
  if @is_in_address { return }
  is_link = router.query("code") is not none or router.query("puzzle") is not none
  is_followed = linked_level() is some(level) and linked_puzzle(level) == play.game.puzzle.number
  if is_link and not is_followed {
    notice.explain("That link doesn't lead to a puzzle, so here's another.")
  }

  name_open_game()
}
