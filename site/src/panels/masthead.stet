// The title, and the choice of village.
import icons { Icon }
import ../library
import ../play
import ../rules/levels { levels }
import ../saves
import ./help { Help }
import ./your_games { YourGames }

pub view Masthead() {
  var shows_games = false
  var shows_help = false

  <header>
    <h1>"The Long Way Home"</h1>
    <div class="segmented" role="group" aria-label="Village">
      for level in levels key level.name {
        best = saves.shelf.best.get(level.name) else 0
        <button
          aria-label={level.name}
          aria-description="{best} of 3 rosettes won"
          aria-pressed={level.name == play.level.name}
          on.click={library.visit(level)}
        >
          {level.name}
          <span class="best">
            for rosette in 0..3 { <span class.earned={rosette < best}></span> }
          </span>
        </button>
      }
    </div>
    <div class="tools">
      <button class="ghost" aria-label="New puzzle" on.click={library.deal_again()}>
        <Icon name={icons.shuffle}/><span class="wide-only">"New puzzle"</span>
      </button>
      <button class="ghost" aria-label="Your games" on.click={@shows_games = true}>
        <Icon name={icons.library_big}/><span class="wide-only">"Your games"</span>
      </button>
      <button class="ghost" aria-label="How to play" on.click={@shows_help = true}>
        <Icon name={icons.circle_help}/><span class="wide-only">"How to play"</span>
      </button>
    </div>
  </header>
  if @shows_games { <YourGames on.close={@shows_games = false}/> }
  if @shows_help { <Help on.close={@shows_help = false}/> }
}
