// The games that this village keeps.
import icons { Icon }
import widgets/dialog
import ../library
import ../play
import ../playback
import ../rules/progress { progress }
import ../rules/shelf { SavedGame }
import ../shown
import ../words

pub view YourGames(on.close) {
  live open_progress = progress(play.game, shown.days_written)

  fn choose(saved: SavedGame) {
    library.reopen(saved)
    on.close()
  }

  <dialog.Dialog class="light your-games" aria-label="Your games" on.close={on.close()}>
    <h2 tabindex="-1" autofocus>"Your games in {play.level.name}"</h2>
    <ol class="games">
      <li>
        <button class="plain" aria-current="true" on.click={on.close()}>
          <span>{words.progress(play.level, @open_progress)}</span>
          " "
          <span class="badge primary">"Open now"</span>
        </button>
      </li>
      for saved in library.other_games key saved.puzzle {
        <li><KeptGame saved={saved} on.press={choose(saved)}/></li>
      }
    </ol>
    <footer><button class="primary" on.click={on.close()}>"Close"</button></footer>
  </dialog.Dialog>
}

view KeptGame(saved: SavedGame, on.press) {
  live known = playback.known_progress(saved)

  task find_out {
    restart on saved

    playback.work_out_progress(saved)
  }

  <button class="plain" disabled={@known == :damaged} on.click={on.press()}>
    if @known is some(known) {
      {words.progress(play.level, known)}
    } else {
      <span class="muted">"Reading the diary…"</span>
    }
    <Icon name={icons.chevron_right}/>
  </button>
}
