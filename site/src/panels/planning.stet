// Setting up an afternoon.
import widgets/dialog
import ../outing
import ../pencil
import ../play
import ../rules/forecast { Way }
import ../rules/plan { most_gates }
import ../shown
import ../words
import ./picking_day { GoPicking, KnowsEnough }

pub view Planning() {
  <h2>{words.afternoon_ahead(play.level, shown.days_written)}</h2>
  <p class="muted">"Choose a place for Tansy to start from, and lanes to close."</p>
  <p class="setup">
    <span>
      "From the "
      <b>{play.level.place_name(play.plan.start)}</b>
      ", with "
      <b>"{play.plan.closed.size} of {most_gates}"</b>
      " gates closed"
    </span>
    if not play.plan.closed.is_empty() {
      <button class="link" on.click={play.open_all_gates()}>"Open all"</button>
    }
  </p>
  if outing.knows_enough { <KnowsEnough/> }
  if not outing.knows_enough or pencil.trial is not none { <Forecast/> }
  <div class="actions">
    <button
      class.primary={not outing.knows_enough}
      disabled={not play.can_send}
      on.click={play.send_her_home()}
    >
      "Send her home"
    </button>
    <GoPicking/>
    if not outing.knows_enough {
      <button
        class="ghost"
        data-tip="She'll set up a good afternoon, but it costs you the third rosette."
        on.click={play.ask_gran()}
      >
        "Ask Gran"
      </button>
    }
  </div>
}

view Forecast() {
  var shows_ways = false

  <div class="forecast">
    <div class="shares" aria-hidden="true">
      for i, way in play.ways key i {
        <span style.flex-grow={way.hidings} data-tip={described(i, way)}></span>
      }
    </div>
    <p>
      if play.ways.size == 1 {
        "The notebook already knows "
        <button class="link" on.click={@shows_ways = true}>"which way"</button>
        if play.ways_from.any(ways => ways.size > 1) {
          " she'd go. Try another start, or other gates."
        } else {
          " she'd go, wherever she starts. Other gates are needed."
        }
      } else {
        "She could go "
        <button class="link" on.click={@shows_ways = true}>"{play.ways.size} ways"</button>
        ". The more evenly they share this bar, the more you'll learn."
      }
    </p>
  </div>
  if pencil.trial is some(trial) {
    <p class="trial">"This afternoon " <b>{trial.settling.word}</b> " settle your hunch."</p>
  }
  if @shows_ways { <Ways on.close={@shows_ways = false}/> }
}

// The bar's tooltips need a pointer, so this has them all for the keys and for a finger.
view Ways(on.close) {
  <dialog.Dialog class="light ways" aria-label="The ways that she might go" on.close={on.close()}>
    <h2 tabindex="-1" autofocus>"The ways that she might go"</h2>
    <ol>
      for i, way in play.ways key i { <li>{described(i, way)}</li> }
    </ol>
    <footer><button class="primary" on.click={on.close()}>"Close"</button></footer>
  </dialog.Dialog>
}

fn described(at: Size, way: Way) -> Text {
  fitting = pencil.trial.map(trial => trial.fitting[at])
  words.way(play.level, play.plan.start, way, shown.findings.hidings_left, fitting)
}
