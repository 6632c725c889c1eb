// How the picking went.
import browser
import icons { Icon }
import widgets/toasts
import ../address
import ../library
import ../map/basket { Basket }
import ../outing
import ../pencil
import ../play
import ../rules/rosettes { Rosette }
import ../words

pub view Ending() {
  live won = rosettes.won(play.game)

  picking = play.game.picking else return

  <h2>{words.verdict(play.level, picking)}</h2>
  <div class="outlook">
    <Basket size={play.level.basket} certain={picking.handfuls} possible={0}/>
    <div class="report">
      <p>{words.haul(play.level, picking)}</p>
      if outing.better_walk is some(better) {
        <p>{words.better_walk(play.level, better)}</p>
      }
      if pencil.standing is some(standing) { <p>{words.hunch_verdict(standing)}</p> }
      <p class="muted">{words.pace(play.game)}</p>
    </div>
  </div>
  <ul class="rosettes" aria-label="Rosettes">
    for rosette in Rosette.all {
      <li class.won={@won.has(rosette)}>
        <Icon name={icons.award}/>
        if not @won.has(rosette) { <span class="sr-only">"Not won: "</span> }
        {rosette.label}
      </li>
    }
  </ul>
  <div class="actions">
    if play.level.next() is some(next) and not @won.is_empty() {
      <button class="primary" on.click={library.visit(next)}>"On to {next.name}"</button>
    } else {
      <button class="primary" on.click={library.deal_again()}>"Play again"</button>
    }
    <button on.click={await copy_link()}>"Challenge a friend"</button>
  </div>
}

fn copy_link() {
  folder = window.location.origin + window.location.pathname
  link = "{folder}{address.link}"
  if await Clipboard.write(link) {
    toasts.show("A link to this puzzle is copied.", kind: :success)
  } else {
    toasts.show("Send them this link: {link}", duration: 0s)
  }
}
