// Planning the one walk with the basket.
import ../map/basket { Basket }
import ../outing
import ../pencil
import ../play
import ../words

pub view PickingDay() {
  <h2>"Plan your picking walk"</h2>
  if outing.walk is some(walk) and outing.prospect is some(prospect) {
    <p class="route">{words.route(play.level, walk.start(), walk.route)}</p>
    <div class="outlook">
      <Basket size={play.level.basket} certain={prospect.least} possible={prospect.most}/>
      <div class="report">
        <p>
          <b>"{walk.minutes(play.level.village)} of {play.level.picking_minutes}"</b>
          " minutes"
          if not outing.is_home { ", and not home yet" }
        </p>
        <p>{words.prospect(play.level, prospect, play.game.findings.hidings_left)}</p>
        if pencil.prospect is some(supposed) { <p>{words.hunch_prospect(supposed)}</p> }
      </div>
    </div>
  } else {
    <div class="outlook">
      <Basket size={play.level.basket} certain={0} possible={0}/>
      <p>
        "Start anywhere, and press each place in turn. Be home in "
        <b>{words.minutes(play.level.picking_minutes)}</b>
        " with "
        <b>{words.handfuls(play.level.basket)}</b>
        ". Every gate is open, but you can't use a lane twice."
      </p>
    </div>
  }
  <div class="actions">
    <button class="primary" disabled={not outing.is_home} on.click={outing.set_out()}>
      "Set out"
    </button>
    <button disabled={outing.walk is none} on.click={outing.step_back()}>"Step back"</button>
    if play.game.can_watch() {
      <button class="ghost" on.click={play.plan_next_afternoon()}>"Keep watching"</button>
    }
  </div>
}

// This stands out once there's nothing better left to do.
pub view GoPicking() {
  <button
    class.primary={outing.knows_enough or not play.game.can_watch()}
    on.click={play.go_picking()}
  >
    if play.game.picking is none { "Go picking" } else { "Back to the basket" }
  </button>
}

pub view KnowsEnough() {
  <p class="good-news">"You know enough to fill the basket!"</p>
}
