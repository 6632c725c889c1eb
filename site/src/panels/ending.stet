// How the picking went.
import icons { Icon }
import ../map/basket { Basket }
import ../outing
import ../play
import ../rosettes { Rosette }
import ../words

pub view Ending() {
  live won = rosettes.won(play.game)

  picking = play.game.picking else return

  <h2>{words.verdict(play.level, picking)}</h2>
  <div class="outlook">
    <Basket size={play.level.basket} certain={picking.handfuls} possible={0}/>
    <div class="report">
      <p>{words.haul(play.level, picking)}</p>
      if outing.better_walk is some(better) {
        <p>"{words.route(play.level, better.start(), better.route)} would have filled it."</p>
      }
      <p class="muted">{words.pace(play.game)}</p>
    </div>
  </div>
  <ul class="rosettes" aria-label="Rosettes">
    for rosette in Rosette.all {
      <li class.won={@won.has(rosette)}>
        <Icon name={icons.award}/>
        if not @won.has(rosette) { <span class="sr-only">"Not won: "</span> }
        {rosette.label}
      </li>
    }
  </ul>
}
