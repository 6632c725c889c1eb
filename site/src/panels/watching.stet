// An afternoon as it happens, and as it's remembered.
import ../outing
import ../play
import ../words
import ./picking_day { GoPicking, KnowsEnough }

pub view Walking() {
  <h2>"Afternoon {play.game.diary.size} of {play.level.afternoons}"</h2>
  <p>"Off she goes…"</p>
  <div class="actions"><button autofocus on.click={play.arrive()}>"Skip to the end"</button></div>
}

pub view LookingBack(day: Size) {
  afternoon = play.afternoon else return

  <h2>"Afternoon {day + 1}: {words.headline(afternoon).lower_ascii()}"</h2>
  <div class="report">
    <p class="route">{words.route(play.level, afternoon.plan.start, afternoon.route)}</p>
    <p>{words.reasoning(play.level, afternoon)}</p>
    <p class="muted">{words.progress(afternoon)}</p>
  </div>
  if outing.knows_enough and play.game.picking is none { <KnowsEnough/> }
  <div class="actions">
    if play.game.can_watch() {
      <button class.primary={not outing.knows_enough} on.click={play.plan_next_afternoon()}>
        "Next afternoon"
      </button>
    }
    <GoPicking/>
  </div>
}
