// Setting up an afternoon.
import ../outing
import ../play
import ../rules/plan { most_gates }
import ../words
import ./picking_day { GoPicking, KnowsEnough }

pub view Planning() {
  <h2>"Afternoon {play.game.diary.size + 1} of {play.level.afternoons}"</h2>
  <p class="muted">"Choose a place for Tansy to start from, and lanes to close."</p>
  <p class="setup">
    <span>
      "From the "
      <b>{play.level.place_name(play.plan.start)}</b>
      ", with "
      <b>"{play.plan.closed.size} of {most_gates}"</b>
      " gates closed"
    </span>
    if not play.plan.closed.is_empty() {
      <button class="link" on.click={play.open_all_gates()}>"Open all"</button>
    }
  </p>
  if outing.knows_enough { <KnowsEnough/> } else { <Forecast/> }
  <div class="actions">
    <button
      class.primary={not outing.knows_enough}
      disabled={not play.can_send}
      on.click={play.send_her_home()}
    >
      "Send her home"
    </button>
    <GoPicking/>
    if not outing.knows_enough {
      <button
        class="ghost"
        data-tip="She'll set up a good afternoon, but it costs you the third rosette."
        on.click={play.ask_gran()}
      >
        "Ask Gran"
      </button>
    }
  </div>
}

view Forecast() {
  <div class="forecast">
    <div class="shares" aria-hidden="true">
      for i, way in play.ways key i {
        <span
          style.flex-grow={way.hidings}
          data-tip="{words.route(play.level, play.plan.start, way.route)}, in {way.hidings.with_commas()} of {play.findings.hidings_left.with_commas()} hidings"
        ></span>
      }
    </div>
    <p>
      if play.ways.size == 1 {
        "The notebook already knows which way she'd go. Try another start, or other gates."
      } else {
        "She could go {play.ways.size} ways. The more evenly they share this bar, the more you'll learn."
      }
    </p>
  </div>
}
